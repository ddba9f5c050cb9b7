// A station's queue lists the sheets that have unsaved changes on this device.
import test_tabs { BrowserTab, css }
import server/scenarios { wait }
import ./cup { Actor, Cup }
import ./heat
import ./jury { places }
import ./main { play }

with scenarios

// Each student's number, and then their name.
pub fn not_saved(phone: BrowserTab) -> List<Text> {
  listed = phone.texts(css(".unsaved .bib, .unsaved b"))
  expect phone.is_visible("Not saved") == not listed.is_empty()
  listed
}

fn open_sheet(phone: BrowserTab, student: Actor) {
  link = css("[role=tabpanel] a[href$='{student.id}']")
  if phone.count(link) == 0 { phone.click(css("[role=tab][aria-selected=false]")) }
  phone.click(link)
}

test "a tick that couldn't be saved is listed until it's saved or discarded" with test_tabs {
  play(() => {
    cup = heat.at_stations()
    cup.mark(cup.eve, cup.bo, cup.injection, 60)
    cup.mark(cup.eve, cup.ann, cup.injection, 90)
    phone = cup.open(cup.eve.client, "/marking/{cup.injection}")
    phone.resize(390, 800)
    open_sheet(phone, cup.bo)
    phone.click(css("a.back"))
    open_sheet(phone, cup.ann)
    phone.set_network(:offline)
    phone.click("Checks identity")
    phone.click("Save mark")
    phone.click(css("a.back"))
    wait(45s)
    expect not_saved(phone) == ["1", "ann"]
    phone.click("Marked (2)")
    expect not_saved(phone) == ["1", "ann"]

    phone.set_network(:ok)
    wait(5m)
    phone.reload()
    expect not_saved(phone) == ["1", "ann"] and places(cup) == ["1 ann 90 86", "2 bo 60 56"]
    expect not_saved(cup.open(cup.sam.client, "/marking/{cup.injection}")).is_empty()

    phone.click(css(".unsaved a"))
    ending = each("Save mark", "Discard changes", "Discard")
    phone.click(ending)
    if ending != "Save mark" { phone.click(css("a.back")) }
    expect phone.is_visible("Marked (2)") and not_saved(phone).is_empty()
    expect places(cup)
      == if ending == "Save mark" {
        ["1 bo 60 56", "2 ann 90 86"]
      } else {
        ["1 ann 90 86", "2 bo 60 56"]
      }
  })
}
