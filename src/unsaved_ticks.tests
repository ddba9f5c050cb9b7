// An examiner's own strike-out never drops a tick that they haven't saved, unless they chose that.
import test_tabs { BrowserTab, css }
import server/scenarios { wait }
import ./jury
import ./main { play }
import ./rows { ExaminerCount }
import ./scene { Cup, press_strike_out }
import ./standings

with scenarios

// Bo has 60 from Eve, and from Sam too if the station takes two.
fn with_bo_marked(examiners: ExaminerCount) -> Cup {
  (cup, _) = jury.at_stations(examiners)
  cup.mark(cup.eve, cup.bo, cup.injection, 60)
  if examiners > 1 { cup.mark(cup.sam, cup.bo, cup.injection, 60) }
  cup
}

const save_first = "Save or discard your changes first"

test "a strike-out waits until a tick is saved or discarded" with test_tabs {
  play(() => {
    (cup, is_saved) = (with_bo_marked(1), each(true, false))
    cup.mark(cup.eve, cup.ann, cup.injection, 90)
    phone = cup.open_sheet(cup.eve, cup.ann)
    phone.click("Checks identity")
    phone.click("Strike out this mark")
    expect phone.is_visible(save_first) and phone.count(css("dialog form")) == 0
    expect cup.places() == ["1 ann 90 86", "2 bo 60 56"] and cup.log_lines().is_empty()

    phone.click("Back to the sheet")
    phone.click(if is_saved { "Save mark" } else { "Discard changes" })
    if is_saved { phone.back() }
    press_strike_out(phone, "Retake")
    expect phone.value("Mark, out of 100") == "" and not phone.is_checked("Checks identity")
    phone.type("Mark, out of 100", "94")
    phone.click("Save mark")
    if is_saved {
      expect cup.places() == ["1 bo 60 56", "2 ann 94 90"]
      expect cup.kept_against(cup.ann) == ["Checks identity"]
    } else {
      expect cup.places() == ["1 ann 94 90", "2 bo 60 56"]
    }
  })
}

test "a strike-out's dialog gives way if another tab ticks a step meanwhile" with test_tabs {
  play(() => {
    cup = with_bo_marked(1)
    cup.mark(cup.eve, cup.ann, cup.injection, 90)
    (phone, other) = (cup.open_sheet(cup.eve, cup.ann), cup.open_sheet(cup.eve, cup.ann))
    phone.click("Strike out this mark")
    other.click("Checks identity")
    wait(2s)
    expect phone.is_visible(save_first) and phone.count(css("dialog form")) == 0
    other.click("Discard changes")
    wait(2s)
    expect phone.is_visible("Strike out this mark of 90?")
  })
}

// ## Wherever the tick is

// What can come between a tick and a strike-out.
type Detour = save | save_offline | save_slowly | reload | look_at_queue | second_tab | new_mark
type Detours = List<Detour> where it.size <= 3

// Each ends at Ann's sheet.
fn take_detour(cup: Cup, edit phone: BrowserTab, detour: Detour) {
  sheet = phone.address()
  match detour {
    :save => {
      phone.click("Save mark")
      wait(1m)
      phone.visit(sheet)
    }
    :save_offline => {
      phone.set_network(:offline)
      phone.click("Save mark")
      wait(1m)
      phone.set_network(:ok)
    }
    :save_slowly => {
      phone.set_network(:late_request(20s), optional: true)
      phone.click("Save mark")
      phone.set_network(:ok)
      phone.visit(sheet)
    }
    :reload => phone.reload()
    :look_at_queue => {
      phone.click(css("a.back"))
      phone.back()
    }
    :second_tab => phone = cup.open_sheet(cup.eve, cup.ann)
    :new_mark => phone.type("Mark, out of 100", "91")
  }
}

// It counts against Ann, or is still on a sheet that Eve can save.
fn has_tick(cup: Cup) -> Bool {
  line = copy cup.chief.send(Server.standings.of_student(cup.id, cup.ann.id)).lines[0]
  if line.score.marks.any(it => not it.missed_steps.is_empty()) { return true }
  if not cup.kept_against(cup.ann).is_empty() { return true }
  phone = cup.open_sheet(cup.eve, cup.ann)
  phone.is_visible("Strike out this mark")
    and (phone.is_checked("Checks identity")
      or phone.is_visible(css("form dd", text: "Checks identity")))
}

test "an examiner who never says Wrong student never loses a tick by a strike-out" (
  is_shared: Bool,
  detours: Detours,
) with test_tabs {
  set_time_limit(5m)
  play(() => {
    cup = with_bo_marked(if is_shared { 2 } else { 1 })
    cup.mark(cup.eve, cup.ann, cup.injection, 90)
    var phone = cup.open_sheet(cup.eve, cup.ann)
    phone.click("Checks identity")
    for detour in detours { take_detour(cup, edit phone, detour) }
    press_strike_out(phone, "Retake")
    wait(1m)
    expect has_tick(cup)
  })
}

test "no step can be ticked while a strike-out is on its way" with test_tabs {
  play(() => {
    cup = with_bo_marked(1)
    cup.mark(cup.eve, cup.ann, cup.injection, 90)
    phone = cup.open_sheet(cup.eve, cup.ann)
    phone.set_network(:late_request(10s))
    press_strike_out(phone, "Retake")
    phone.press("escape")
    expect phone.is_disabled("Checks identity")
    wait(20s)
    expect phone.is_enabled("Checks identity") and phone.value("Mark, out of 100") == ""
  })
}
