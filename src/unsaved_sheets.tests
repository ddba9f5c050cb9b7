// A station's queue lists the sheets that have unsaved changes on this device.
import test_tabs { BrowserTab, css }
import server/scenarios { wait }
import ./cup { at_stations }
import ./heat
import ./main { play }
import ./scene { Actor, Cup }

with scenarios

// Each student's number, and then their name.
pub fn not_saved(phone: BrowserTab) -> List<Text> {
  listed = phone.texts(css(".unsaved .bib, .unsaved b"))
  expect phone.is_visible("Not saved") == not listed.is_empty()
  listed
}

fn open_sheet(phone: BrowserTab, student: Actor) {
  link = css("[role=tabpanel] a[href$='{student.id}']")
  if phone.count(link) == 0 { phone.click(css("[role=tab][aria-selected=false]")) }
  phone.click(link)
}

test "a tick that couldn't be saved is listed until it's saved or discarded" with test_tabs {
  play(() => {
    cup = heat.at_stations()
    cup.mark(cup.eve, cup.bo, cup.injection, 60)
    cup.mark(cup.eve, cup.ann, cup.injection, 90)
    phone = cup.open(cup.eve.client, "/marking/{cup.injection}")
    phone.resize(390, 800)
    open_sheet(phone, cup.bo)
    phone.click(css("a.back"))
    open_sheet(phone, cup.ann)
    phone.set_network(:offline)
    phone.click("Checks identity")
    phone.click("Save mark")
    phone.click(css("a.back"))
    wait(45s)
    expect not_saved(phone) == ["1", "ann"]
    phone.click("Marked (2)")
    expect not_saved(phone) == ["1", "ann"]

    phone.set_network(:ok)
    wait(5m)
    phone.reload()
    expect not_saved(phone) == ["1", "ann"] and cup.places() == ["1 ann 90 86", "2 bo 60 56"]
    expect not_saved(cup.open(cup.sam.client, "/marking/{cup.injection}")).is_empty()

    phone.click(css(".unsaved a"))
    ending = each("Save mark", "Discard changes", "Discard")
    phone.click(ending)
    if ending != "Save mark" { phone.click(css("a.back")) }
    expect phone.is_visible("Marked (2)") and not_saved(phone).is_empty()
    expect cup.places()
      == if ending == "Save mark" {
        ["1 bo 60 56", "2 ann 90 86"]
      } else {
        ["1 ann 90 86", "2 bo 60 56"]
      }
  })
}

// ## Any run of sheets

type Pupil = ann | bo

table Skill | step: Str {
  injection | "Checks identity"
  dressing  | "Washes hands"
}

type Leaving = go_back | save | save_offline | discard | reload | close_tab

// Eve opens a sheet, may press its tick, and leaves.
data Sitting { pupil: Pupil, skill: Skill, presses_tick: Bool, leaving: Leaving }
type Sittings = List<Sitting> where it.size <= 5

fn queue_of(cup: Cup, skill: Skill) -> Text {
  "/contests/{cup.id}/marking/{if skill is :injection { cup.injection } else { cup.dressing() }}"
}

fn sit(cup: Cup, edit phone: BrowserTab, sitting: Sitting) {
  phone.visit(queue_of(cup, sitting.skill))
  open_sheet(phone, if sitting.pupil is :ann { cup.ann } else { cup.bo })
  if sitting.presses_tick { phone.click(sitting.skill.step) }
  match sitting.leaving {
    :go_back => phone.click(css("a.back"))
    :save => phone.click("Save mark")
    :save_offline => {
      phone.set_network(:offline)
      phone.click("Save mark")
      phone.click(css("a.back"))
      wait(45s)
      phone.set_network(:ok)
    }
    :discard => if phone.is_visible("Discard changes") { phone.click("Discard changes") }
    :reload => phone.reload()
    :close_tab => {
      phone.close()
      phone = cup.open(cup.eve.client)
    }
  }
}

test "each queue lists just the sheets there that differ from what's saved" (sittings: Sittings)
    with test_tabs {
  set_time_limit(5m)
  play(() => {
    cup = at_stations()
    for student in [cup.ann, cup.bo] {
      for station in [cup.injection, cup.dressing()] { cup.mark(cup.eve, student, station, 40) }
    }

    var phone = cup.open(cup.eve.client), changed = Set<(Pupil, Skill)>()
    for sitting in sittings {
      sit(cup, edit phone, sitting)
      sheet = (sitting.pupil, sitting.skill)
      is_changed =
        changed.has(sheet) != sitting.presses_tick and sitting.leaving is not :save | :discard
      if is_changed { _ = changed.add(sheet) } else { _ = changed.swap_remove(sheet) }
    }

    for skill in Skill.all {
      phone.visit(queue_of(cup, skill))
      pupils = Pupil.all.filter(it => changed.has((it, skill)))
      expect not_saved(phone).join(" ") == pupils.map(it => "{Int(it) + 1} {it.name}").join(" ")
    }
  })
}
