// Two attempts never mix where one examiner marks. ordered_retakes.tests has the other stations.
import tasks
import test_tabs { BrowserTab, css }
import server/scenarios { kill, start, wait }
import ./heat
import ./main { play }
import ./marking { SheetForm }
import ./scene { Cup }

with scenarios

const mark_field = "Mark, out of 100"
const new_attempt = "There's been a retake. Mark only the new attempt."

// Eve has given Bo 60, and has typed 20 for Ann without saving it.
fn with_eves_sheet() -> (Cup, BrowserTab) {
  cup = heat.at_stations()
  cup.mark(cup.eve, cup.bo, cup.injection, 60)
  phone = cup.open_sheet(cup.eve, cup.ann)
  phone.type(mark_field, "20")
  (cup, phone)
}

test "a sheet from before a retake isn't saved as the retake's, and doesn't come back"
    with test_tabs {
  play(() => {
    (cup, phone) = with_eves_sheet()
    sams = SheetForm { mark: 90, missed_steps: each<List<Text>>([], ["Checks identity"]) }
    cup.mark(cup.sam, cup.ann, cup.injection, sams.mark, sams.missed_steps)
    wait(2s)
    cup.chief.send(cup.striking_out(cup.sam, cup.ann, sams, :retake))
    wait(2s)
    expect phone.value(mark_field) == "" and phone.has_text(css("form .alert"), new_attempt)

    kill()
    start([])
    phone.reload()
    expect phone.value(mark_field) == "" and not phone.has_text(css("main"), "20")
    expect cup.mark(cup.eve, cup.ann, cup.injection, 20) fails e
      and e.message == "There's been a retake since you began this sheet. Start a fresh one."
    phone.type(mark_field, "80")
    phone.click("Save mark")
    expect not phone.is_visible("Not saved")
    expect cup.places()
      == if sams.missed_steps.is_empty() {
        ["1 ann 80 76", "2 bo 60 56"]
      } else {
        ["1 bo 60 56", "2 ann 80 76"]
      }
  })
}

test "a strike-out there needs a choice even with no tick, and Wrong student gives a sheet back"
    with test_tabs {
  play(() => {
    (cup, phone) = with_eves_sheet()
    cup.mark(cup.sam, cup.ann, cup.injection, 90)
    expect cup.chief.send(cup.striking_out(cup.sam, cup.ann, SheetForm { mark: 90 })) fails e
      and e.message == "Choose Wrong student or Retake."
    wait(2s)
    office = cup.open(cup.chief, "/standings/{cup.ann.id}")
    office.click("Strike out this mark")
    office.type("Reason", "That was Bo")
    office.click("Strike out")
    expect cup.log_lines().is_empty()

    office.click("Wrong student")
    office.click("Strike out")
    wait(2s)
    expect phone.value(mark_field) == "20" and not phone.screen().contains("retake")
    phone.click("Save mark")
    expect cup.places() == ["1 bo 60 56", "2 ann 20 16"]
  })
}

test "an examiner who strikes out their own mark has a fresh sheet at once" with test_tabs {
  play(() => {
    cup = heat.at_stations()
    phone = cup.open_sheet(cup.eve, cup.ann)
    for choice in ["Retake", "Wrong student", "Retake"] {
      phone.type(mark_field, "90")
      phone.click("Save mark")
      phone.back()
      phone.click("Strike out this mark")
      phone.click(choice)
      phone.type("Reason", "The dummy broke")
      phone.click("Strike out")
      expect phone.value(mark_field) == "" and not phone.is_visible("Start a fresh sheet")
    }

    phone.type(mark_field, "80")
    phone.click("Save mark")
    expect cup.places()[0] == "1 ann 80 76"
  })
}

test "an old sheet that's sent along with the strike-out is refused, whichever comes first" {
  play(() => {
    cup = heat.at_stations()
    cup.mark(cup.sam, cup.ann, cup.injection, 90)
    striking = cup.striking_out(cup.sam, cup.ann, SheetForm { mark: 90 }, :retake)
    replies = simulate(only: [], () => tasks.map_index(2, i => {
      if i == 0 {
        cup.chief.post_call(striking)
      } else {
        cup.eve.client.post_call(cup.marking(cup.ann, cup.injection, 20))
      }
    }))

    expect replies.map(reply => reply.status()) == [200, 400] and cup.places()[0] == "0 ann 0 0"
  })
}

// Where Eve is while there's a retake.
type Whereabouts = at_sheet | at_queue | offline | tab_closed | second_tab

test "no button saves an earlier attempt's sheet, wherever its examiner was" with test_tabs {
  set_time_limit(5m)
  (whereabouts, is_correction) = (Whereabouts.all[each(0..Whereabouts.all.size)], each(false, true))
  play(() => {
    cup = heat.at_stations()
    marker = if is_correction { cup.eve } else { cup.sam }
    if is_correction { cup.mark(marker, cup.ann, cup.injection, 90) }
    var phone = cup.open_sheet(cup.eve, cup.ann)
    phone.type(mark_field, "20")
    match whereabouts {
      :at_sheet => {}
      :at_queue => phone.click(css("a.back"))
      :offline => phone.set_network(:offline)
      :tab_closed => phone.close()
      :second_tab => phone = cup.open_sheet(cup.eve, cup.ann)
    }

    if not is_correction { cup.mark(marker, cup.ann, cup.injection, 90) }
    wait(2s)
    cup.chief.send(cup.striking_out(marker, cup.ann, SheetForm { mark: 90 }, :retake))
    wait(2s)
    match whereabouts {
      :at_sheet | :second_tab => {}
      :at_queue => phone.back()
      :offline => phone.set_network(:ok)
      :tab_closed => phone = cup.open_sheet(cup.eve, cup.ann)
    }

    for _ in 0..3 {
      if phone.is_visible("Continue here") { phone.click("Continue here") }
      phone.click("Save mark")
      wait(1m)
      expect cup.places()[0] == "0 ann 0 0" and phone.has_text(css("main"), "retake")
    }
  })
}
