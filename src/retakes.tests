// A chief orders a retake where several examiners mark. Where one does, it's a kind of strike-out,
// which strike_outs.tests has.
import tasks
import test_tabs { css }
import server/scenarios
import ./heat
import ./jury
import ./main { play }
import ./progress
import ./scene { Actor, kept_lapse, lapse }
import ./standings
import ./turns { SheetForm }

with scenarios

test "only a chief orders a retake, which takes both marks and keeps the step" with test_tabs {
  play(() => {
    cup = jury.with_disputed_lapse()
    for person in [cup.sam, cup.eve, cup.ann, Actor("carl", :chief)] {
      expect person.client.send(cup.retaking(cup.ann)) fails e and e.kind is :forbidden
    }

    office = cup.open(cup.chief, "/standings/{cup.ann.id}")
    office.click("Order a retake")
    expect office.count(css("dialog .alert")) == 0
    office.click("Order the retake")
    expect cup.places() == ["1 bo 62 65", "2 ann 83 86"]
    office.type("Reason", "The dummy broke")
    office.click("Order the retake")
    expect cup.places() == ["1 bo 62 65", "0 ann 0 0"] and not office.is_visible("Order the retake")
    expect cup.open(cup.ann.client).is_visible("Stations done: 0 of 1")
    expect cup.log_lines() == [
      "ann #1 at Injection: eve's 90 (missed: Checks identity), sam's 76 → retake ordered (The dummy broke)",
    ]

    cup.mark(cup.eve, cup.ann, cup.injection, 94, retakes: 1)
    cup.mark(cup.sam, cup.ann, cup.injection, 80, retakes: 1)
    expect cup.places() == ["1 bo 62 65", "2 ann 87 90"] and office.is_visible(kept_lapse)
    office.click("Clear these steps")
    office.type("Reason", "It was the dummy's fault")
    office.click("Clear")
    expect cup.places() == ["1 ann 87 90", "2 bo 62 65"]
  })
}

test "a step that both examiners ticked is kept once, and a safe retake keeps none" {
  play(() => {
    cup = jury.with_disputed_lapse()
    cup.correct(cup.sam, cup.ann, SheetForm { mark: 76 }, lapse)
    for student in [cup.ann, cup.bo] { cup.chief.send(cup.retaking(student)) }
    listed = cup.chief.send(Server.standings.list(cup.id)).students
    expect listed.map(it => it.kept.map(line => line.miss.steps.join("; ")))
      == [["Checks identity"], []]
  })
}

test "a retake isn't ordered unseen, or twice" with test_tabs {
  play(() => {
    (cup, _) = jury.at_stations()
    before_any_mark = cup.retaking(cup.ann)
    cup.mark(cup.eve, cup.ann, cup.injection, 90)
    expect cup.chief.send(before_any_mark) fails e and e.code == "changed_elsewhere"

    unmarked = cup.retaking(cup.bo)
    cup.chief.send(unmarked)
    expect cup.chief.send(unmarked) fails e and e.code == "changed_elsewhere"
    expect cup.log_lines() == ["bo #2 at Injection: no marks → retake ordered (The dummy broke)"]
  })
}

test "where one examiner marks, a retake is still a strike-out" with test_tabs {
  play(() => {
    cup = heat.at_stations()
    cup.mark(cup.eve, cup.ann, cup.injection, 90)
    expect not cup.open(cup.chief, "/standings/{cup.ann.id}").is_visible("Order a retake")
    expect cup.chief.send(cup.retaking(cup.ann)) fails e and e.message.contains("strike out")
  })
}

test "a retake and the release can't both go through at once" {
  play(() => {
    cup = jury.with_disputed_lapse()
    both = [cup.retaking(cup.ann), Server.progress.advance(cup.id, cup.decision())]
    replies = simulate(only: [], () => tasks.map_index(2, i => cup.chief.post_call(both[i])))
    expect replies.count(reply => reply.status() == 200) == 1
    expect replies.all(reply => reply.status() < 500)
  })
}
