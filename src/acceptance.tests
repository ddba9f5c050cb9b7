// A chief accepts a performance that lacks some of its marks.
import calls { ExportCall }
import tasks
import test_tabs { css, in_row }
import server/scenarios { kill, start, wait }
import ./corrections
import ./jury
import ./main { play }
import ./progress
import ./scene { Actor, Cup, column, seen_performance }
import ./turns { SheetForm }

with scenarios

fn accepting(cup: Cup, student: Actor) -> ExportCall<()> {
  turn = cup.turn(student, cup.injection)
  Server.corrections.accept(turn, seen_performance(cup.chief, turn), "Sam was called away")
}

// Ann has both of her marks, and Bo has Eve's 92.
fn without_sams_mark() -> Cup {
  (cup, _) = jury.at_stations()
  cup.mark(cup.eve, cup.ann, cup.injection, 90)
  cup.mark(cup.sam, cup.ann, cup.injection, 77)
  expect cup.chief.send(accepting(cup, cup.bo)) fails e and e.message.contains("no mark")
  cup.mark(cup.eve, cup.bo, cup.injection, 92)
  cup
}

test "only a chief accepts a performance, with a reason, and that completes it" with test_tabs {
  play(() => {
    cup = without_sams_mark()
    for person in [cup.eve, cup.bo, Actor("carl", :chief)] {
      expect person.client.send(accepting(cup, cup.bo)) fails e and e.kind is :forbidden
    }

    office = cup.open(cup.chief, "/standings/{cup.bo.id}")
    office.click("Accept with fewer marks")
    office.click("Accept")
    expect cup.places() == ["1 ann 83.5 86.5", "0 bo 0 0"]
    office.type("Reason", "Sam was called away")
    office.click("Accept")
    expect cup.places() == ["1 bo 92 88", "2 ann 83.5 86.5"]
    expect office.is_visible("1 of 2, accepted") and not office.is_visible("Accept")
    expect cup.log_lines() == ["bo #2 at Injection: 1 of 2 marks → accepted (Sam was called away)"]
    for student in [cup.ann, cup.bo] {
      expect cup.chief.send(accepting(cup, student)) fails e and e.message.contains("already")
    }

    kill()
    start([])
    cup.advance()
    expect cup.open(cup.bo.client).texts(css(".sum dd")) == ["92", "−4", "88"]
    for call in [accepting(cup, cup.bo), cup.retaking(cup.bo)] {
      expect cup.chief.send(call) fails e and e.message.contains("released")
    }
  })
}

test "a later mark counts and stops a release, and a strike-out cancels the acceptance"
    with test_tabs {
  play(() => {
    cup = without_sams_mark()
    cup.chief.send(accepting(cup, cup.bo))
    office = cup.open(cup.chief)
    office.click("Release the results")
    cup.mark(cup.sam, cup.bo, cup.injection, 70)
    wait(each(0s, 5s))
    office.click("Go ahead")
    expect cup.decision().value.stage is :stations

    office.click("Standings")
    expect office.texts(css("td b")) == ["ann", "bo"] and column(office, 6) == ["86.5", "84"]
    office.click("bo")
    office.click(in_row("Marked by sam", "Strike out this mark"))
    office.type("Reason", "He came too late to see it")
    office.click("Strike out")
    expect cup.places() == ["1 ann 83.5 86.5", "0 bo 0 0"]
    expect cup.advance() fails e and e.message.contains("Finish marking")

    cup.chief.send(accepting(cup, cup.bo))
    cup.advance()
    expect cup.places() == ["1 bo 92 88", "2 ann 83.5 86.5"]
  })
}

test "a correction leaves an acceptance, and a retake cancels it" {
  play(() => {
    cup = without_sams_mark()
    cup.chief.send(accepting(cup, cup.bo))
    cup.correct(cup.eve, cup.bo, SheetForm { mark: 92 }, SheetForm { mark: 93 })
    expect cup.places()[0] == "1 bo 93 89"
    cup.chief.send(cup.retaking(cup.bo))
    cup.mark(cup.eve, cup.bo, cup.injection, 92, retakes: 1)
    expect cup.places()[1] == "0 bo 0 0"
  })
}

test "a chief presses again if an acceptance came first, or the marks to accept have changed" {
  play(() => {
    cup = without_sams_mark()
    late = accepting(cup, cup.bo)
    cup.correct(cup.eve, cup.bo, SheetForm { mark: 92 }, SheetForm { mark: 20 })
    expect cup.chief.send(late) fails e and e.code == "changed_elsewhere"

    releasing = Server.progress.advance(cup.id, cup.decision())
    cup.chief.send(accepting(cup, cup.bo))
    expect cup.chief.send(releasing) fails e and e.code == "changed_elsewhere"
  })
}

test "a later mark and the release can't both go through at once" {
  play(() => {
    cup = without_sams_mark()
    cup.chief.send(accepting(cup, cup.bo))
    releasing = Server.progress.advance(cup.id, cup.decision())
    replies = simulate(only: [], () => tasks.map_index(2, i => {
      if i == 0 {
        cup.chief.post_call(releasing)
      } else {
        cup.sam.client.post_call(cup.marking(cup.bo, cup.injection, 70))
      }
    }))

    expect replies.count(reply => reply.status() == 200) == 1
    expect replies.all(reply => reply.status() < 500)
  })
}
