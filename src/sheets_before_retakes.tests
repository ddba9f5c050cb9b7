// Two attempts never mix, so a sheet that was begun before a retake is never saved after it.
import tasks
import test_tabs { BrowserTab, css }
import server/scenarios { kill, start, wait }
import ./heat
import ./jury
import ./main { play }
import ./scene { Actor, Cup }
import ./standings
import ./turns { SheetForm }

with scenarios

const mark_field = "Mark, out of 100"

// ## Where one examiner marks

const new_attempt = "There's been a retake. Mark only the new attempt."

// Eve has given Bo 60, and has typed 20 for Ann without saving it.
fn with_eves_sheet() -> (Cup, BrowserTab) {
  cup = heat.at_stations()
  cup.mark(cup.eve, cup.bo, cup.injection, 60)
  phone = cup.open_sheet(cup.eve, cup.ann)
  phone.type(mark_field, "20")
  (cup, phone)
}

test "a sheet from before a retake isn't saved as the retake's, and doesn't come back"
    with test_tabs {
  play(() => {
    (cup, phone) = with_eves_sheet()
    sams = SheetForm { mark: 90, missed_steps: each<List<Text>>([], ["Checks identity"]) }
    cup.mark(cup.sam, cup.ann, cup.injection, sams.mark, sams.missed_steps)
    wait(2s)
    cup.chief.send(cup.striking_out(cup.sam, cup.ann, sams, :retake))
    wait(2s)
    expect phone.value(mark_field) == "" and phone.has_text(css("form .alert"), new_attempt)

    kill()
    start([])
    phone.reload()
    expect phone.value(mark_field) == "" and not phone.has_text(css("main"), "20")
    expect cup.mark(cup.eve, cup.ann, cup.injection, 20) fails e
      and e.message == "There's been a retake since you began this sheet. Start a fresh one."
    phone.type(mark_field, "80")
    phone.click("Save mark")
    expect not phone.is_visible("Not saved")
    expect cup.places()
      == if sams.missed_steps.is_empty() {
        ["1 ann 80 76", "2 bo 60 56"]
      } else {
        ["1 bo 60 56", "2 ann 80 76"]
      }
  })
}

test "striking out a lone mark needs a choice, and Wrong student gives a sheet back"
    with test_tabs {
  play(() => {
    (cup, phone) = with_eves_sheet()
    cup.mark(cup.sam, cup.ann, cup.injection, 90)
    expect cup.chief.send(cup.striking_out(cup.sam, cup.ann, SheetForm { mark: 90 })) fails e
      and e.message == "Choose Wrong student or Retake."
    wait(2s)
    office = cup.open(cup.chief, "/standings/{cup.ann.id}")
    office.click("Strike out this mark")
    office.type("Reason", "That was Bo")
    office.click("Strike out")
    expect cup.log_lines().is_empty()

    office.click("Wrong student")
    office.click("Strike out")
    wait(2s)
    expect phone.value(mark_field) == "20" and not phone.screen().contains("retake")
    phone.click("Save mark")
    expect cup.places() == ["1 bo 60 56", "2 ann 20 16"]
  })
}

test "an examiner who strikes out their own mark has a fresh sheet at once" with test_tabs {
  play(() => {
    cup = heat.at_stations()
    phone = cup.open_sheet(cup.eve, cup.ann)
    for choice in ["Retake", "Wrong student", "Retake"] {
      phone.type(mark_field, "90")
      phone.click("Save mark")
      phone.back()
      phone.click("Strike out this mark")
      phone.click(choice)
      phone.type("Reason", "The dummy broke")
      phone.click("Strike out")
      expect phone.value(mark_field) == "" and not phone.is_visible("Start a fresh sheet")
    }

    phone.type(mark_field, "80")
    phone.click("Save mark")
    expect cup.places()[0] == "1 ann 80 76"
  })
}

test "an old sheet that's sent along with a Retake is refused, whichever comes first" {
  play(() => {
    cup = heat.at_stations()
    cup.mark(cup.sam, cup.ann, cup.injection, 90)
    striking = cup.striking_out(cup.sam, cup.ann, SheetForm { mark: 90 }, :retake)
    replies = simulate(only: [], () => tasks.map_index(2, i => {
      if i == 0 {
        cup.chief.post_call(striking)
      } else {
        cup.eve.client.post_call(cup.marking(cup.ann, cup.injection, 20))
      }
    }))

    expect replies.map(reply => reply.status()) == [200, 400] and cup.places()[0] == "0 ann 0 0"
  })
}

// Where Eve is while there's a retake.
type Whereabouts = at_sheet | at_queue | offline | tab_closed | second_tab

test "no button saves an earlier attempt's sheet, wherever its examiner was" with test_tabs {
  set_time_limit(5m)
  (whereabouts, is_correction) = (Whereabouts.all[each(0..Whereabouts.all.size)], each(false, true))
  play(() => {
    cup = heat.at_stations()
    marker = if is_correction { cup.eve } else { cup.sam }
    if is_correction { cup.mark(marker, cup.ann, cup.injection, 90) }
    var phone = cup.open_sheet(cup.eve, cup.ann)
    phone.type(mark_field, "20")
    match whereabouts {
      :at_sheet => {}
      :at_queue => phone.click(css("a.back"))
      :offline => phone.set_network(:offline)
      :tab_closed => phone.close()
      :second_tab => phone = cup.open_sheet(cup.eve, cup.ann)
    }

    if not is_correction { cup.mark(marker, cup.ann, cup.injection, 90) }
    wait(2s)
    cup.chief.send(cup.striking_out(marker, cup.ann, SheetForm { mark: 90 }, :retake))
    wait(2s)
    match whereabouts {
      :at_sheet | :second_tab => {}
      :at_queue => phone.back()
      :offline => phone.set_network(:ok)
      :tab_closed => phone = cup.open_sheet(cup.eve, cup.ann)
    }

    for _ in 0..3 {
      if phone.is_visible("Continue here") { phone.click("Continue here") }
      phone.click("Save mark")
      wait(1m)
      expect cup.places()[0] == "0 ann 0 0" and phone.has_text(css("main"), "retake")
    }
  })
}

// ## Where several examiners mark

const refusal = "A chief examiner ordered a retake after you began this sheet. Start a fresh one."

fn anns_marks(cup: Cup) -> List<Text> {
  marks = copy cup.chief.send(Server.standings.of_student(cup.id, cup.ann.id)).lines[0].score.marks
  marks.map(it => "{it.raw} missed {it.missed_steps.size}")
}

fn begin_sheet(cup: Cup, examiner: Actor) -> BrowserTab {
  phone = cup.open_sheet(examiner, cup.ann)
  phone.click("Checks identity")
  phone.type(mark_field, "77")
  phone
}

fn expect_fresh_sheet_is_saved(cup: Cup, phone: BrowserTab) {
  expect phone.has_text(css("form .alert"), "Mark only the new attempt.")
  expect phone.value(mark_field) == "" and not phone.is_checked("Checks identity")
  phone.type(mark_field, "80")
  phone.click("Save mark")
  expect anns_marks(cup) == ["80 missed 0"]
}

test "the chief is warned of a missing mark, whose sheet is then refused" with test_tabs {
  play(() => {
    (cup, _) = jury.at_stations()
    cup.mark(cup.eve, cup.ann, cup.injection, 90)
    phone = begin_sheet(cup, cup.sam)
    office = cup.open(cup.chief, "/standings/{cup.ann.id}")
    office.click("Order a retake")
    expect office.has_text(css("dialog .alert"), "1 mark is still missing.")
    office.type("Reason", "The dummy broke")
    office.click("Order the retake")

    wait(each(0s, 5s))
    for _ in 0..2 {
      phone.click("Save mark")
      expect phone.is_visible(refusal) and anns_marks(cup).is_empty()
      wait(2s)
    }

    phone.click("Start a fresh sheet")
    if each(false, true) { phone.reload() }
    expect not phone.screen().contains("77")
    expect_fresh_sheet_is_saved(cup, phone)
  })
}

test "a sheet from before an ordered retake doesn't come back as the new attempt's" with test_tabs {
  play(() => {
    (cup, _) = jury.at_stations()
    if each(true, false) { cup.mark(cup.sam, cup.ann, cup.injection, 70) }
    phone = begin_sheet(cup, cup.sam)
    is_away = each(true, false)
    if is_away { phone.click(css("a.back")) }
    cup.chief.send(cup.retaking(cup.ann))
    wait(2s)
    if is_away { phone.click(css(".queue li:first-child a")) } else { phone.reload() }
    expect_fresh_sheet_is_saved(cup, phone)
  })
}

test "a correction that was begun before an ordered retake is refused" with test_tabs {
  play(() => {
    cup = jury.with_disputed_lapse()
    phone = begin_sheet(cup, cup.sam)
    cup.chief.send(cup.retaking(cup.ann))
    wait(5s)
    for _ in 0..3 { phone.click("Save mark") }
    expect phone.is_visible("Start a fresh sheet") and anns_marks(cup).is_empty()
    phone.click("Start a fresh sheet")
    expect_fresh_sheet_is_saved(cup, phone)
  })
}

test "a sheet for a retake keeps its ticks through a reload" with test_tabs {
  play(() => {
    (cup, _) = jury.at_stations()
    phone = cup.open_sheet(cup.sam, cup.ann)
    cup.chief.send(cup.retaking(cup.ann))
    wait(2s)
    phone.click("Start a fresh sheet")
    phone.click("Checks identity")
    phone.type(mark_field, "77")
    phone.reload()
    phone.click("Save mark")
    expect anns_marks(cup) == ["77 missed 1"]
  })
}

test "of a mark and a retake that are sent at once, only one goes through" {
  play(() => {
    (cup, _) = jury.at_stations()
    cup.mark(cup.eve, cup.ann, cup.injection, 90)
    ordering = cup.retaking(cup.ann)
    replies = simulate(only: [], () => tasks.map_index(2, i => {
      if i == 0 {
        cup.chief.post_call(ordering)
      } else {
        cup.sam.client.post_call(cup.marking(cup.ann, cup.injection, 77))
      }
    }))

    expect replies.count(reply => reply.status() == 200) == 1
    expect anns_marks(cup).size == if replies[0].status() == 200 { 0 } else { 2 }
  })
}
