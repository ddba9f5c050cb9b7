// Retakes where several examiners mark, which a chief orders.
import tasks
import test_tabs { BrowserTab, css }
import server/scenarios { wait }
import ./heat
import ./jury
import ./main { play }
import ./marking { SheetForm }
import ./progress
import ./scene { Actor, Cup, kept_lapse, lapse }
import ./standings

with scenarios

test "only a chief orders a retake, which takes both marks and keeps the step" with test_tabs {
  play(() => {
    cup = jury.with_disputed_lapse()
    for person in [cup.sam, cup.eve, cup.ann, Actor("carl", :chief)] {
      expect person.client.send(cup.retaking(cup.ann)) fails e and e.kind is :forbidden
    }

    office = cup.open(cup.chief, "/standings/{cup.ann.id}")
    office.click("Order a retake")
    expect office.count(css("dialog .alert")) == 0
    office.click("Order the retake")
    expect cup.places() == ["1 bo 62 65", "2 ann 83 86"]
    office.type("Reason", "The dummy broke")
    office.click("Order the retake")
    expect cup.places() == ["1 bo 62 65", "0 ann 0 0"] and not office.is_visible("Order the retake")
    expect cup.open(cup.ann.client).is_visible("Stations done: 0 of 1")
    expect cup.log_lines() == [
      "ann #1 at Injection: eve's 90 (missed: Checks identity), sam's 76 → retake ordered (The dummy broke)",
    ]

    cup.mark(cup.eve, cup.ann, cup.injection, 94, retakes: 1)
    cup.mark(cup.sam, cup.ann, cup.injection, 80, retakes: 1)
    expect cup.places() == ["1 bo 62 65", "2 ann 87 90"] and office.is_visible(kept_lapse)
    office.click("Clear these steps")
    office.type("Reason", "It was the dummy's fault")
    office.click("Clear")
    expect cup.places() == ["1 ann 87 90", "2 bo 62 65"]
  })
}

test "a step that both examiners ticked is kept once, and a safe retake keeps none" {
  play(() => {
    cup = jury.with_disputed_lapse()
    cup.correct(cup.sam, cup.ann, SheetForm { mark: 76 }, lapse)
    for student in [cup.ann, cup.bo] { cup.chief.send(cup.retaking(student)) }
    listed = cup.chief.send(Server.standings.list(cup.id)).students
    expect listed.map(it => it.kept.map(line => line.miss.steps.join("; ")))
      == [["Checks identity"], []]
  })
}

test "a retake isn't ordered unseen, or twice" with test_tabs {
  play(() => {
    (cup, _) = jury.at_stations()
    before_any_mark = cup.retaking(cup.ann)
    cup.mark(cup.eve, cup.ann, cup.injection, 90)
    expect cup.chief.send(before_any_mark) fails e and e.code == "changed_elsewhere"

    unmarked = cup.retaking(cup.bo)
    cup.chief.send(unmarked)
    expect cup.chief.send(unmarked) fails e and e.code == "changed_elsewhere"
    expect cup.log_lines() == ["bo #2 at Injection: no marks → retake ordered (The dummy broke)"]
  })
}

test "where one examiner marks, a retake is still a strike-out" with test_tabs {
  play(() => {
    cup = heat.at_stations()
    cup.mark(cup.eve, cup.ann, cup.injection, 90)
    expect not cup.open(cup.chief, "/standings/{cup.ann.id}").is_visible("Order a retake")
    expect cup.chief.send(cup.retaking(cup.ann)) fails e and e.message.contains("strike out")
  })
}

test "a retake and the release can't both go through at once" {
  play(() => {
    cup = jury.with_disputed_lapse()
    both = [cup.retaking(cup.ann), Server.progress.advance(cup.id, cup.decision())]
    replies = simulate(only: [], () => tasks.map_index(2, i => cup.chief.post_call(both[i])))
    expect replies.count(reply => reply.status() == 200) == 1
    expect replies.all(reply => reply.status() < 500)
  })
}

// ## Sheets that were begun before it

const refusal = "A chief examiner ordered a retake after you began this sheet. Start a fresh one."

fn anns_marks(cup: Cup) -> List<Text> {
  marks = copy cup.chief.send(Server.standings.of_student(cup.id, cup.ann.id)).lines[0].score.marks
  marks.map(it => "{it.raw} missed {it.missed_steps.size}")
}

fn begin_sheet(cup: Cup, examiner: Actor) -> BrowserTab {
  phone = cup.open_sheet(examiner, cup.ann)
  phone.click("Checks identity")
  phone.type("Mark, out of 100", "77")
  phone
}

fn expect_fresh_sheet_is_saved(cup: Cup, phone: BrowserTab) {
  expect phone.has_text(css("form .alert"), "Mark only the new attempt.")
  expect phone.value("Mark, out of 100") == "" and not phone.is_checked("Checks identity")
  phone.type("Mark, out of 100", "80")
  phone.click("Save mark")
  expect anns_marks(cup) == ["80 missed 0"]
}

test "the chief is warned of a missing mark, whose sheet is then refused" with test_tabs {
  play(() => {
    (cup, _) = jury.at_stations()
    cup.mark(cup.eve, cup.ann, cup.injection, 90)
    phone = begin_sheet(cup, cup.sam)
    office = cup.open(cup.chief, "/standings/{cup.ann.id}")
    office.click("Order a retake")
    expect office.has_text(css("dialog .alert"), "1 mark is still missing.")
    office.type("Reason", "The dummy broke")
    office.click("Order the retake")

    wait(each(0s, 5s))
    for _ in 0..2 {
      phone.click("Save mark")
      expect phone.is_visible(refusal) and anns_marks(cup).is_empty()
      wait(2s)
    }

    phone.click("Start a fresh sheet")
    if each(false, true) { phone.reload() }
    expect not phone.screen().contains("77")
    expect_fresh_sheet_is_saved(cup, phone)
  })
}

test "such a sheet doesn't come back as the new attempt's" with test_tabs {
  play(() => {
    (cup, _) = jury.at_stations()
    if each(true, false) { cup.mark(cup.sam, cup.ann, cup.injection, 70) }
    phone = begin_sheet(cup, cup.sam)
    is_away = each(true, false)
    if is_away { phone.click(css("a.back")) }
    cup.chief.send(cup.retaking(cup.ann))
    wait(2s)
    if is_away { phone.click(css(".queue li:first-child a")) } else { phone.reload() }
    expect_fresh_sheet_is_saved(cup, phone)
  })
}

test "a correction that was begun before the retake is refused too" with test_tabs {
  play(() => {
    cup = jury.with_disputed_lapse()
    phone = begin_sheet(cup, cup.sam)
    cup.chief.send(cup.retaking(cup.ann))
    wait(5s)
    for _ in 0..3 { phone.click("Save mark") }
    expect phone.is_visible("Start a fresh sheet") and anns_marks(cup).is_empty()
    phone.click("Start a fresh sheet")
    expect_fresh_sheet_is_saved(cup, phone)
  })
}

test "a sheet for a retake keeps its ticks through a reload" with test_tabs {
  play(() => {
    (cup, _) = jury.at_stations()
    phone = cup.open_sheet(cup.sam, cup.ann)
    cup.chief.send(cup.retaking(cup.ann))
    wait(2s)
    phone.click("Start a fresh sheet")
    phone.click("Checks identity")
    phone.type("Mark, out of 100", "77")
    phone.reload()
    phone.click("Save mark")
    expect anns_marks(cup) == ["77 missed 1"]
  })
}

test "of a mark and a retake that are sent at once, only one goes through" {
  play(() => {
    (cup, _) = jury.at_stations()
    cup.mark(cup.eve, cup.ann, cup.injection, 90)
    ordering = cup.retaking(cup.ann)
    replies = simulate(only: [], () => tasks.map_index(2, i => {
      if i == 0 {
        cup.chief.post_call(ordering)
      } else {
        cup.sam.client.post_call(cup.marking(cup.ann, cup.injection, 77))
      }
    }))

    expect replies.count(reply => reply.status() == 200) == 1
    expect anns_marks(cup).size == if replies[0].status() == 200 { 0 } else { 2 }
  })
}
