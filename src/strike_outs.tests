// Who may strike out a mark, when they have to say why, and what goes with it.
import calls { Edit }
import test_tabs { css, in_row }
import server/scenarios { wait }
import ./correction_log { LogEntry }
import ./corrections
import ./cup { fully_marked }
import ./heat
import ./jury
import ./main { play }
import ./marking
import ./scene { Actor, Cup, column, lapse, press_strike_out }
import ./standings
import ./turns { SheetForm }

with scenarios

fn raw_marks(cup: Cup, student: Actor) -> List<Int> {
  lines = cup.chief.send(Server.standings.of_student(cup.id, student.id)).lines
  lines.flat_map(line => line.score.marks.map(it => Int(it.raw)))
}

fn logged(cup: Cup) -> List<LogEntry> {
  copy cup.chief.send(Server.corrections.log(cup.id)).entries
}

// ## Who may strike out a mark

test "a chief reads a student's marks, strikes one out, and sees each correction" with test_tabs {
  play(() => {
    cup = fully_marked()
    cys = SheetForm { mark: 49, missed_steps: ["Washes hands"] }
    change = Edit.of<SheetForm?>(cys, SheetForm { mark: 44 })
    _ = cup.eve.client.send(Server.marking.save(cup.turn(cup.cy, cup.dressing()), change))

    tab = cup.open(cup.chief, "/standings")
    tab.click("bo")
    expect tab.texts(css(".stats dd")) == ["69 of 100", "68 of 100", "0"]
    expect tab.texts(css(".sum dd")) == ["37", "+5", "42", "31", "−4", "27"]
    tab.click(in_row("Marked by sam", "Strike out this mark"))
    tab.click("Retake")
    tab.type("Reason", "The dummy broke")
    tab.click("Strike out")
    expect tab.texts(css("h3")) == ["Dressing"]

    tab.click("Standings")
    expect column(tab, 7) == ["90", "67", "27"]
    expect tab.texts(css(".corrections li p")) == [
      "bo #2 at Injection: 37 → struck out as “Retake” (The dummy broke)",
      "cy #3 at Dressing: 49 (missed: Washes hands) → 44",
    ]
  })
}

test "an examiner strikes out their own mark, and a colleague can then give one" with test_tabs {
  play(() => {
    cup = fully_marked()
    tab = cup.open_sheet(cup.eve, cup.ann)
    tab.click("Strike out this mark")
    tab.click("Wrong student")
    tab.type("Reason", "That was Bo")
    tab.click("Strike out")
    expect tab.value("Mark, out of 50") == ""
    cup.mark(cup.sam, cup.ann, cup.injection, 20)
  })
}

test "a mark isn't struck out by its student, by a colleague, or unseen" {
  play(() => {
    cup = fully_marked()
    striking = cup.striking_out(cup.eve, cup.ann, SheetForm { mark: 42 })
    expect cup.ann.client.send(striking) fails e and e.kind is :forbidden
    expect cup.sam.client.send(striking) fails e and e.kind is :not_found
    stale = cup.striking_out(cup.eve, cup.ann, SheetForm { mark: 4 })
    expect cup.chief.send(stale) fails e and e.code == "changed_elsewhere"
    expect cup.chief.send(Server.corrections.log(cup.id)).entries.is_empty()
    expect cup.eve.client.send(Server.corrections.log(cup.id)) fails e and e.kind is :forbidden
  })
}

test "a late strike-out of one examiner's mark leaves a colleague's equal mark" with test_tabs {
  play(() => {
    cup = fully_marked()
    office = cup.open(cup.chief, "/standings/{cup.bo.id}")
    office.click(in_row("Marked by sam", "Strike out this mark"))
    office.click("Wrong student")
    office.type("Reason", "Sam is his tutor")
    office.set_network(:late_request(10s))
    office.click("Strike out")

    phone = cup.open_sheet(cup.sam, cup.bo)
    phone.click("Strike out this mark")
    phone.click("Wrong student")
    phone.type("Reason", "I'm his tutor")
    phone.click("Strike out")
    cup.mark(cup.eve, cup.bo, cup.injection, 37)
    wait(30s)
    lines = cup.chief.send(Server.standings.of_student(cup.id, cup.bo.id)).lines
    expect lines.flat_map(line => line.markers.map(it => copy it.name)) == ["eve", "eve"]
  })
}

test "an examiner who has been moved can't strike out a mark until they're posted there again" {
  play(() => {
    cup = heat.at_stations()
    cup.mark(cup.eve, cup.ann, cup.injection, 80)
    cup.post(cup.eve, cup.injection, is_posted: false)
    striking = cup.striking_out(cup.eve, cup.ann, SheetForm { mark: 80 }, :retake)
    expect cup.eve.client.send(striking) fails e and e.kind is :forbidden
    expect raw_marks(cup, cup.ann) == [80] and logged(cup).is_empty()

    cup.post(cup.eve, cup.injection)
    cup.eve.client.send(striking)
    expect raw_marks(cup, cup.ann).is_empty() and logged(cup).size == 1
  })
}

// ## Where one examiner marks

test "a missed step isn't struck out unless someone says why" {
  play(() => {
    cup = heat.with_lone_lapse()
    striking = cup.striking_out(cup.eve, cup.ann, lapse, reason: "Retake")
    for client in [cup.eve.client, cup.chief] {
      reply = client.post_call(striking)
      _ = cup.sam.client.post_call(cup.marking(cup.ann, cup.injection, 80))
      expect cup.places() == ["1 bo 60 56", "2 ann 90 86"] and reply.status() == 400
    }
  })
}

test "an examiner chooses why, and only a retake keeps the step against the student"
    with test_tabs {
  play(() => {
    (cup, choice) = (heat.with_lone_lapse(), each("Retake", "Wrong student"))
    tab = cup.open_sheet(cup.eve, cup.ann)
    tab.click("Strike out this mark")
    tab.click("Wrong student")
    tab.click("Cancel")
    tab.click("Strike out this mark")
    expect not tab.is_checked("Retake") and not tab.is_checked("Wrong student")
    tab.type("Reason", "The dummy broke")
    tab.click("Strike out")
    expect cup.places() == ["1 bo 60 56", "2 ann 90 86"]

    tab.click(choice)
    tab.click("Strike out")
    cup.mark(cup.sam, cup.ann, cup.injection, 80, retakes: if choice == "Retake" { 1 } else { 0 })
    expect cup.places()
      == if choice == "Retake" {
        ["1 bo 60 56", "2 ann 80 90"]
      } else {
        ["1 ann 80 90", "2 bo 60 56"]
      }

    expect cup.open(cup.chief, "/standings").texts(css(".corrections li p")) == [
      "ann #1 at Injection: 90 (missed: Checks identity) → struck out as “{choice}” (The dummy broke)",
    ]
  })
}

// ## Where several examiners mark

test "where two mark, a strike-out takes only one mark and its ticks, and says so" with test_tabs {
  play(() => {
    (cup, lee) = jury.at_stations()
    cup.mark(cup.eve, cup.bo, cup.injection, 80, missed: ["Checks identity"])
    cup.mark(cup.sam, cup.bo, cup.injection, 70)
    phone = cup.open_sheet(cup.eve, cup.bo)
    phone.click("Strike out this mark")
    expect phone.has_text(css("dialog"), "This removes only this mark and its ticks")
    expect phone.has_text(css("dialog"), "A retake needs a chief examiner.")
    phone.click("Wrong student")
    phone.type("Reason", "I'm his tutor")
    phone.click("Strike out")

    office = cup.open(cup.chief, "/standings")
    expect raw_marks(cup, cup.bo) == [70] and column(office, 4) == ["", "1 of 2"]
    cup.mark(lee, cup.bo, cup.injection, 83)
    wait(2s)
    expect cup.places()[0] == "1 bo 76.5 81.5" and column(office, 3)[0] == "Safe"
    expect cup.log_lines() == [
      "bo #2 at Injection: eve's 80 (missed: Checks identity) → struck out as “Wrong student” (I'm his tutor)",
    ]
  })
}

test "where two mark, a strike-out isn't a retake, or of a colleague's mark" {
  play(() => {
    cup = jury.with_disputed_lapse()
    for client in [cup.eve.client, cup.chief] {
      expect client.send(cup.striking_out(cup.eve, cup.ann, lapse, :retake)) fails e
        and e.kind is :forbidden
    }

    expect cup.sam.client.send(cup.striking_out(cup.eve, cup.ann, lapse)) fails e
      and e.code == "changed_elsewhere"
    expect raw_marks(cup, cup.ann) == [90, 76] and logged(cup).is_empty()

    sams = cup.striking_out(cup.sam, cup.ann, SheetForm { mark: 76 })
    cup.chief.send(sams)
    expect cup.chief.send(sams) fails e and e.code == "changed_elsewhere"
    expect raw_marks(cup, cup.ann) == [90]
  })
}

test "where two mark, a ticked mark isn't struck out to make way for a retake" with test_tabs {
  play(() => {
    cup = jury.with_disputed_lapse()
    expect cup.eve.client.send(cup.striking_out(cup.eve, cup.ann, lapse)) fails e
      and e.message == "Choose Wrong student or Retake."
    phone = cup.open_sheet(cup.eve, cup.ann)
    press_strike_out(phone, "Retake")
    expect phone.is_visible("A chief examiner must order a retake here, so this mark stays.")
    expect cup.places() == ["1 bo 62 65", "2 ann 83 86"] and cup.log_lines().is_empty()

    cup.chief.send(cup.retaking(cup.ann))
    cup.mark(cup.eve, cup.ann, cup.injection, 94, retakes: 1)
    cup.mark(cup.sam, cup.ann, cup.injection, 80, retakes: 1)
    expect cup.places() == ["1 bo 62 65", "2 ann 87 90"]
    expect cup.kept_against(cup.ann) == ["Checks identity"]
  })
}

test "where two mark, Wrong student takes only that mark and its tick" with test_tabs {
  play(() => {
    cup = jury.with_disputed_lapse()
    press_strike_out(cup.open_sheet(cup.eve, cup.ann), "Wrong student")
    expect cup.log_lines() == [
      "ann #1 at Injection: eve's 90 (missed: Checks identity) → struck out as “Wrong student” (The dummy broke)",
    ]

    cup.mark(cup.eve, cup.ann, cup.injection, 94)
    expect cup.places() == ["1 ann 85 88", "2 bo 62 65"]
  })
}

test "where two mark, a chief isn't asked to choose, nor an examiner with no tick" with test_tabs {
  play(() => {
    cup = jury.with_disputed_lapse()
    phone = cup.open_sheet(cup.sam, cup.ann)
    press_strike_out(phone, "Retake")
    press_strike_out(cup.open(cup.chief, "/standings/{cup.ann.id}"), "Retake")
    expect cup.log_lines() == [
      "ann #1 at Injection: eve's 90 (missed: Checks identity) → struck out (The dummy broke)",
      "ann #1 at Injection: sam's 76 → struck out (The dummy broke)",
    ]
  })
}
