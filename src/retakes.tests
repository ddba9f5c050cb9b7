import test_tabs { css }
import server/scenarios
import ./corrections
import ./cup { Actor, Cup }
import ./heat
import ./main { play }
import ./marking { SheetForm }
import ./rows { Grounds }
import ./standings

with scenarios

const lapse = SheetForm { mark: 90, missed_steps: ["Checks identity"] }

// Eve has given Ann 90 with the step missed, and Bo 60.
fn after_anns_lapse() -> Cup {
  cup = heat.at_stations()
  cup.mark(cup.eve, cup.ann, cup.injection, lapse.mark, lapse.missed_steps)
  cup.mark(cup.eve, cup.bo, cup.injection, 60)
  cup
}

fn places(cup: Cup) -> List<Text> {
  cup.chief.send(Server.standings.list(cup.id)).students.map(it => {
    "{it.place else 0} {it.student.name} {it.lines.sum(line => line.score.adjusted)}"
  })
}

fn strike_out(cup: Cup, examiner: Actor, sheet: SheetForm, grounds: Grounds?) {
  (turn, seen) = (cup.turn(cup.ann, cup.injection), examiner.seen_giving(sheet))
  examiner.client.send(Server.corrections.strike_out(turn, seen, "The dummy broke", grounds))
}

test "a missed step isn't struck out unless someone says why" {
  play(() => {
    cup = after_anns_lapse()
    (turn, seen) = (cup.turn(cup.ann, cup.injection), cup.eve.seen_giving(lapse))
    striking = Server.corrections.strike_out(turn, seen, "Retake")
    for client in [cup.eve.client, cup.chief] {
      reply = client.post_call(striking)
      _ = cup.sam.client.post_call(cup.marking(cup.ann, cup.injection, 80))
      expect places(cup) == ["1 bo 56", "2 ann 86"] and reply.status() == 400
    }
  })
}

test "an examiner chooses why, and only a retake keeps the step against the student"
    with test_tabs {
  play(() => {
    (cup, choice) = (after_anns_lapse(), each("Retake", "Wrong student"))
    tab = cup.open(cup.eve.client, "/marking/{cup.injection}/{cup.ann.id}")
    tab.click("Strike out this mark")
    tab.click("Wrong student")
    tab.click("Cancel")
    tab.click("Strike out this mark")
    expect not tab.is_checked("Retake") and not tab.is_checked("Wrong student")
    tab.type("Reason", "The dummy broke")
    tab.click("Strike out")
    expect places(cup) == ["1 bo 56", "2 ann 86"]

    tab.click(choice)
    tab.click("Strike out")
    cup.mark(cup.sam, cup.ann, cup.injection, 80)
    expect places(cup)
      == if choice == "Retake" { ["1 bo 56", "2 ann 90"] } else { ["1 ann 90", "2 bo 56"] }
    expect cup.open(cup.chief, "/standings").texts(css(".corrections li p")) == [
      "ann #1 at Injection: 90 (missed: Checks identity) → struck out as “{choice}” (The dummy broke)",
    ]
  })
}

test "a kept step stays, whatever is marked or struck out later" {
  play(() => {
    cup = after_anns_lapse()
    strike_out(cup, cup.eve, lapse, :retake)
    second = SheetForm { mark: 70, missed_steps: each<List<Text>>([], ["Checks identity"]) }
    cup.mark(cup.sam, cup.ann, cup.injection, second.mark, second.missed_steps)
    strike_out(cup, cup.sam, second, each(Grounds.wrong_student, Grounds.retake))
    cup.mark(cup.sam, cup.ann, cup.injection, 80)
    expect places(cup) == ["1 bo 56", "2 ann 90"]
  })
}
