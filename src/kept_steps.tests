// A step that was missed before a retake counts against its student until a chief clears it.
import calls { Edit, Seen }
import tasks
import test_tabs { css }
import server/scenarios { kill, start, wait }
import ./corrections
import ./cup { at_demonstration, finish_demonstration }
import ./heat
import ./main { play }
import ./progress
import ./rows { Grounds }
import ./scene { Actor, Cup, kept_lapse, lapse }
import ./standings
import ./stations { StationForm }
import ./students
import ./turns { SheetForm }

with scenarios

test "a kept step stays, whatever is marked or struck out later" {
  play(() => {
    cup = heat.with_lone_lapse()
    cup.eve.client.send(cup.striking_out(cup.eve, cup.ann, lapse, :retake))
    second = SheetForm { mark: 70, missed_steps: each<List<Text>>([], ["Checks identity"]) }
    cup.mark(cup.sam, cup.ann, cup.injection, second.mark, second.missed_steps, retakes: 1)
    grounds = each(Grounds.wrong_student, Grounds.retake)
    cup.sam.client.send(cup.striking_out(cup.sam, cup.ann, second, grounds))
    cup.mark(cup.sam, cup.ann, cup.injection, 80, retakes: if grounds is :retake { 2 } else { 1 })
    expect cup.places() == ["1 bo 60 56", "2 ann 80 90"]
  })
}

test "a kept step shows as an earlier attempt's, and counts once if it's missed again"
    with test_tabs {
  play(() => {
    (cup, is_missed_again) = (heat.with_lone_lapse(), each(false, true))
    cup.eve.client.send(cup.striking_out(cup.eve, cup.ann, lapse, :retake))
    office = cup.open(cup.chief, "/standings")
    expect office.texts(css("td .badge, .earlier"))
      == ["Safe", "Missed 1", "{kept_lapse} (Injection)"]

    cup.mark(
      cup.sam,
      cup.ann,
      cup.injection,
      80,
      if is_missed_again { lapse.missed_steps } else { [] },
      retakes: 1,
    )
    cup.advance()
    wait(2s)
    expect office.texts(css("td .badge, .earlier"))
      == ["Safe", "Missed 1", "{kept_lapse} (Injection)"]
    office.click("Download")
    expect office.downloads()[0].text().replace("\"", "").lines()[2] == "2,1,ann,1,80,90,80,90"

    tab = cup.open(cup.ann.client)
    expect tab.is_visible("You came 2nd of 2")
    expect tab.is_visible("You missed a safety step, so you rank below everyone who missed none.")
    expect tab.texts(css(".stats dd")) == ["90 of 100", "80 of 100", "1"]
    expect tab.texts(css(".badge")) == ["Missed 1"] and tab.is_visible(kept_lapse)
    expect tab.is_visible("Missed: Checks identity") == is_missed_again
  })
}

test "a student who is withdrawn before their retake still sees the kept step" with test_tabs {
  play(() => {
    cup = heat.with_lone_lapse()
    cup.eve.client.send(cup.striking_out(cup.eve, cup.ann, lapse, :retake))
    cup.chief.send(Server.students.set_withdrawn(cup.id, cup.ann.id, true))
    cup.advance()
    expect cup.open(cup.ann.client).is_visible(kept_lapse)
  })
}

test "steps with the same words at two stations count as two" with test_tabs {
  play(() => {
    cup = at_demonstration()
    dressing = copy cup.chief.send(Server.stations.list(cup.id))[1].form
    same = Edit.of(dressing, StationForm { ..dressing, safety_steps: "Checks identity" })
    _ = cup.chief.send(Server.stations.update(cup.id, cup.dressing(), same))
    finish_demonstration(cup)
    cup.advance()
    for station in [cup.injection, cup.dressing()] {
      cup.mark(cup.eve, cup.ann, station, 40, lapse.missed_steps)
    }

    cup.eve.client.send(
      cup.striking_out(cup.eve, cup.ann, SheetForm { ..lapse, mark: 40 }, :retake)
    )
    expect cup.open(cup.chief, "/standings").texts(css("td .badge")) == ["Missed 2"]
  })
}

// ## Clearing

fn clearing(cup: Cup) -> calls.ExportCall<()> {
  line = copy cup.chief.send(Server.standings.of_student(cup.id, cup.ann.id)).kept[0]
  turn = cup.turn(cup.ann, cup.injection)
  Server.corrections.clear_kept_steps(turn, Seen.of(line.revision), "A slip")
}

test "only a chief clears a kept step, and the log has the retake and the clearing" with test_tabs {
  play(() => {
    cup = heat.with_lone_lapse()
    cup.eve.client.send(cup.striking_out(cup.eve, cup.ann, lapse, :retake))
    cup.mark(cup.sam, cup.ann, cup.injection, 80, retakes: 1)
    for person in [cup.eve, cup.ann, Actor("carl", :chief)] {
      expect person.client.send(clearing(cup)) fails e and e.kind is :forbidden
    }

    tab = cup.open(cup.chief, "/standings/{cup.ann.id}")
    tab.click("Clear these steps")
    tab.click("Clear")
    expect cup.places() == ["1 bo 60 56", "2 ann 80 90"]
    tab.type("Reason", "Ticked by mistake")
    tab.click("Clear")
    expect cup.places() == ["1 ann 80 90", "2 bo 60 56"] and not tab.is_visible(kept_lapse)

    tab.click("Standings")
    expect tab.texts(css(".corrections li p")) == [
      "ann #1 at Injection: missed on an earlier attempt: Checks identity → cleared (Ticked by mistake)",
      "ann #1 at Injection: 90 (missed: Checks identity) → struck out as “Retake” (The dummy broke)",
    ]
    authors = tab.texts(css(".corrections li small")).map(it => Text(it.cut(',').0))
    expect authors == ["Chief Examiner", "eve"]
  })
}

test "a late clearing leaves a step that has been missed again" {
  play(() => {
    cup = heat.with_lone_lapse()
    cup.eve.client.send(cup.striking_out(cup.eve, cup.ann, lapse, :retake))
    late = clearing(cup)
    if each(true, false) { cup.chief.send(late) }
    cup.mark(cup.sam, cup.ann, cup.injection, lapse.mark, lapse.missed_steps, retakes: 1)
    cup.sam.client.send(cup.striking_out(cup.sam, cup.ann, lapse, :retake))
    expect cup.chief.send(late) fails e and e.code == "changed_elsewhere"
  })
}

test "a clearing and the release can't both go through at once" {
  play(() => {
    cup = heat.with_lone_lapse()
    cup.eve.client.send(cup.striking_out(cup.eve, cup.ann, lapse, :retake))
    cup.mark(cup.sam, cup.ann, cup.injection, 80, retakes: 1)
    both = [clearing(cup), Server.progress.advance(cup.id, cup.decision())]
    replies = simulate(only: [], () => tasks.map_index(2, i => cup.chief.post_call(both[i])))
    expect replies.count(reply => reply.status() == 200) == 1
    expect replies.all(reply => reply.status() < 500)
  })
}

test "a kept step lasts through a restart, and can't be cleared after the release" {
  play(() => {
    cup = heat.with_lone_lapse()
    cup.eve.client.send(cup.striking_out(cup.eve, cup.ann, lapse, :retake))
    cup.mark(cup.sam, cup.ann, cup.injection, 80, retakes: 1)
    cup.advance()
    kill()
    start([])
    expect cup.chief.send(clearing(cup)) fails e and e.message.contains("released")
    expect cup.places() == ["1 bo 60 56", "2 ann 80 90"]
  })
}
