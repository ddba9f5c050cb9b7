// A sheet with unsaved changes stays on its examiner's device, and its station's queue lists it.
import test_tabs { BrowserTab, css }
import server/scenarios { wait }
import ./account { sign_in_by_form, signed_in }
import ./cup { at_stations }
import ./heat
import ./jury
import ./main { play }
import ./scene { Actor, Cup }
import ./students

with scenarios

const mark_field = "Mark, out of 100"

// Each student's number, and then their name.
fn not_saved(phone: BrowserTab) -> List<Text> {
  listed = phone.texts(css(".unsaved .bib, .unsaved b"))
  expect phone.is_visible("Not saved") == not listed.is_empty()
  listed
}

// Opens their sheet from the queue.
fn pick(phone: BrowserTab, student: Actor) {
  link = css("[role=tabpanel] a[href$='{student.id}']")
  if phone.count(link) == 0 { phone.click(css("[role=tab][aria-selected=false]")) }
  phone.click(link)
}

test "a tick that couldn't be saved is listed until it's saved or discarded" with test_tabs {
  play(() => {
    cup = heat.at_stations()
    cup.mark(cup.eve, cup.bo, cup.injection, 60)
    cup.mark(cup.eve, cup.ann, cup.injection, 90)
    phone = cup.open(cup.eve.client, "/marking/{cup.injection}")
    phone.resize(390, 800)
    pick(phone, cup.bo)
    phone.click(css("a.back"))
    pick(phone, cup.ann)
    phone.set_network(:offline)
    phone.click("Checks identity")
    phone.click("Save mark")
    phone.click(css("a.back"))
    wait(45s)
    expect not_saved(phone) == ["1", "ann"]
    phone.click("Marked (2)")
    expect not_saved(phone) == ["1", "ann"]

    phone.set_network(:ok)
    wait(5m)
    phone.reload()
    expect not_saved(phone) == ["1", "ann"] and cup.places() == ["1 ann 90 86", "2 bo 60 56"]
    expect not_saved(cup.open(cup.sam.client, "/marking/{cup.injection}")).is_empty()

    phone.click(css(".unsaved a"))
    ending = each("Save mark", "Discard changes", "Discard")
    phone.click(ending)
    if ending != "Save mark" { phone.click(css("a.back")) }
    expect phone.is_visible("Marked (2)") and not_saved(phone).is_empty()
    expect cup.places()
      == if ending == "Save mark" {
        ["1 bo 60 56", "2 ann 90 86"]
      } else {
        ["1 ann 90 86", "2 bo 60 56"]
      }
  })
}

// Eve types a mark for Ann, and ticks the step.
fn begin_anns_sheet(cup: Cup, mark: Str) -> BrowserTab {
  phone = cup.open_sheet(cup.eve, cup.ann)
  phone.type(mark_field, mark)
  phone.click("Checks identity")
  phone
}

test "a withdrawn student's sheet isn't listed, and is back when they're reinstated"
    with test_tabs {
  play(() => {
    (cup, _) = jury.at_stations(examiners: 1)
    cup.mark(cup.eve, cup.bo, cup.injection, 60)
    phone = begin_anns_sheet(cup, "90")
    phone.click(css("a.back"))
    expect not_saved(phone) == ["1", "ann"]
    cup.chief.send(Server.students.set_withdrawn(cup.id, cup.ann.id, true))
    wait(2s)
    expect not_saved(phone).is_empty()
    expect cup.open_sheet(cup.sam, cup.ann).is_visible("That student isn't competing.")

    cup.chief.send(Server.students.set_withdrawn(cup.id, cup.ann.id, false))
    wait(2s)
    expect not_saved(phone) == ["1", "ann"]
    phone.click(css(".unsaved a"))
    expect phone.value(mark_field) == "90" and phone.is_checked("Checks identity")
    phone.click("Save mark")
    expect cup.places() == ["1 bo 60 56", "2 ann 90 86"]
  })
}

test "a second retake erases the sheet for the first, and no other student's" with test_tabs {
  play(() => {
    (cup, _) = jury.at_stations()
    cup.chief.send(cup.retaking(cup.ann))
    phone = cup.open(cup.eve.client, "/marking/{cup.injection}")
    for (student, mark) in [(cup.bo, "60"), (cup.ann, "77")] {
      pick(phone, student)
      phone.type(mark_field, mark)
      phone.click(css("a.back"))
    }

    expect not_saved(phone) == ["1", "ann", "2", "bo"]
    cup.chief.send(cup.retaking(cup.ann))
    wait(2s)
    pick(phone, cup.ann)
    expect phone.value(mark_field) == "" and not phone.screen().contains("77")
    phone.click(css("a.back"))
    expect not_saved(phone) == ["2", "bo"]
    phone.click(css(".unsaved a"))
    expect phone.value(mark_field) == "60"
  })
}

test "a sheet can be read and discarded after a colleague has marked its student" with test_tabs {
  play(() => {
    (cup, _) = jury.at_stations(examiners: 1)
    phone = begin_anns_sheet(cup, "20")
    phone.click(css("a.back"))
    cup.mark(cup.sam, cup.ann, cup.injection, 90)
    wait(2s)
    phone.click(css(".unsaved a"))
    expect phone.is_visible("Already marked") and phone.is_visible("20")
    expect not phone.has_text(css("main"), "90")
    phone.click("Discard")
    phone.click(css("a.back"))
    expect not_saved(phone).is_empty()
  })
}

test "a sheet can be discarded after the release, but not saved" with test_tabs {
  play(() => {
    (cup, _) = jury.at_stations(examiners: 1)
    cup.mark(cup.eve, cup.ann, cup.injection, 90)
    cup.mark(cup.eve, cup.bo, cup.injection, 60)
    phone = cup.open_sheet(cup.eve, cup.ann)
    phone.click("Checks identity")
    phone.click(css("a.back"))
    cup.advance()
    wait(2s)
    phone.click(css(".unsaved a"))
    expect phone.is_visible("Marks can only change while the stations are open.")
    expect not phone.is_visible("Save mark")
    phone.click("Discard")
    phone.click(css("a.back"))
    expect not_saved(phone).is_empty() and cup.places() == ["1 ann 90 86", "2 bo 60 56"]
  })
}

test "a sheet outlasts its session, unless the page is then reloaded" with test_tabs {
  play(() => {
    ((cup, _), is_reloaded) = (jury.at_stations(examiners: 1), each(false, true))
    phone = begin_anns_sheet(cup, "20")
    signed_in("eve").send(Server.account.change_password("a-password", "another-password"))
    wait(1m)
    if is_reloaded { phone.reload() }
    sign_in_by_form(phone, "eve", "another-password")
    expect phone.value(mark_field) == if is_reloaded { "" } else { "20" }
    expect phone.is_checked("Checks identity") != is_reloaded
  })
}

// ## Any run of sheets

type Pupil = ann | bo

table Skill | step: Str {
  injection | "Checks identity"
  dressing  | "Washes hands"
}

type Leaving = go_back | save | save_offline | discard | reload | close_tab

// Eve opens a sheet, may press its tick, and leaves.
data Sitting { pupil: Pupil, skill: Skill, presses_tick: Bool, leaving: Leaving }
type Sittings = List<Sitting> where it.size <= 5

fn queue_of(cup: Cup, skill: Skill) -> Text {
  "/contests/{cup.id}/marking/{if skill is :injection { cup.injection } else { cup.dressing() }}"
}

fn sit(cup: Cup, edit phone: BrowserTab, sitting: Sitting) {
  phone.visit(queue_of(cup, sitting.skill))
  pick(phone, if sitting.pupil is :ann { cup.ann } else { cup.bo })
  if sitting.presses_tick { phone.click(sitting.skill.step) }
  match sitting.leaving {
    :go_back => phone.click(css("a.back"))
    :save => phone.click("Save mark")
    :save_offline => {
      phone.set_network(:offline)
      phone.click("Save mark")
      phone.click(css("a.back"))
      wait(45s)
      phone.set_network(:ok)
    }
    :discard => if phone.is_visible("Discard changes") { phone.click("Discard changes") }
    :reload => phone.reload()
    :close_tab => {
      phone.close()
      phone = cup.open(cup.eve.client)
    }
  }
}

test "each queue lists just the sheets there that differ from what's saved" (sittings: Sittings)
    with test_tabs {
  set_time_limit(5m)
  play(() => {
    cup = at_stations()
    for student in [cup.ann, cup.bo] {
      for station in [cup.injection, cup.dressing()] { cup.mark(cup.eve, student, station, 40) }
    }

    var phone = cup.open(cup.eve.client), changed = Set<(Pupil, Skill)>()
    for sitting in sittings {
      sit(cup, edit phone, sitting)
      sheet = (sitting.pupil, sitting.skill)
      is_changed =
        changed.has(sheet) != sitting.presses_tick and sitting.leaving is not :save | :discard
      if is_changed { _ = changed.add(sheet) } else { _ = changed.swap_remove(sheet) }
    }

    for skill in Skill.all {
      phone.visit(queue_of(cup, skill))
      pupils = Pupil.all.filter(it => changed.has((it, skill)))
      expect not_saved(phone).join(" ") == pupils.map(it => "{Int(it) + 1} {it.name}").join(" ")
    }
  })
}
