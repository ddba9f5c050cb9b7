// Whatever anyone types, the numbers and the app's own words beside it are drawn in order.
import calls { Edit, Seen }
import test_tabs { BrowserTab, css }
import unicode
import server/scenarios { TestClient, wait }
import ../share/bidi { isolated }
import ../share/section { Section }
import ./contests { Details }
import ./corrections
import ./gala
import ./heat
import ./main { play }
import ./panel
import ./people
import ./rows { Title, UserName }
import ./scene { Actor, Cup, seen_performance }
import ./students
import ./stations { StationForm }
import ./account
import ./standings
import ./turns { SheetForm }

with scenarios

// A browser draws what's between U+2066, U+2067 or U+2068 and its U+2069 as one piece, which moves
// nothing around it. This has a "…" for each such piece. It's none if one is left open, or if
// anything outside them could turn its neighbors around.
fn outline(line: Str) -> Text? {
  var outside = "", depth = 0
  for c in line.chars {
    if c is '\u{2066}'..='\u{2068}' {
      if depth == 0 { outside.add("…") }
      depth += 1
    } else if c == '\u{2069}' {
      depth = max(depth - 1, 0)
    } else if depth == 0 {
      if c is '\u{200f}' | '\u{202a}'..='\u{202e}' or unicode.script(c) is :arabic | :hebrew {
        return none
      }

      outside.push_char(c)
    } else if c is '\n' | '\r' | '\u{1c}'..='\u{1e}' | '\u{85}' | '\u{2029}' {
      return none  // The end of a paragraph ends the piece too.
    }
  }

  if depth == 0 { outside } else { none }
}

// Eve has corrected Ann's 42 to 24, and Bo's 60 to 12.
fn with_corrections() -> Cup {
  cup = heat.prepared(StationForm { ..heat.injection, title: "الحقن" })
  cup.ann.rename("Ann\u{202e}")
  heat.open_stations(cup)
  cup.mark(cup.eve, cup.ann, cup.injection, 42)
  cup.mark(cup.eve, cup.bo, cup.injection, 60)
  cup.correct(cup.eve, cup.ann, SheetForm { mark: 42 }, SheetForm { mark: 24 })
  cup.correct(cup.eve, cup.bo, SheetForm { mark: 60 }, SheetForm { mark: 12 })
  cup
}

test "an Arabic title and a name with an override don't turn the log around" with test_tabs {
  play(() => {
    lines = with_corrections().log_lines()
    expect lines.map(it => outline(it) else "turned around")
      == ["bo #2 at …: 60 → 12", "… #1 at …: 42 → 24"]
    expect lines.all(it => it.contains("الحقن")) and lines[1].contains("Ann")
  })
}

test "the prize list draws such a name, a space, and then its number" with test_tabs {
  set_time_limit(2m)
  play(() => {
    cup = with_corrections()
    cup.advance()
    tab = cup.open(cup.ann.client)
    (name, number) = (tab.bounding_box(css(".prizes b")), tab.bounding_box(css(".prizes .muted")))
    expect number.x > name.x + name.width + 2.0
    expect cup.ann.client.send(Server.account.me()).name == "Ann\u{202e}"
  })
}

test "the checklist has both of two stations whose titles differ only by a control" with test_tabs {
  play(() => {
    cup = heat.prepared()
    for title in ["ح", "ح\u{2069}"] {
      cup.post(cup.eve, cup.chief.send(Server.stations.add(cup.id, StationForm {
        title: title_of(title),
      })))
    }

    heat.open_stations(cup)
    todos = cup.open(cup.chief).texts(css(".checklist p"))
    expect todos.count(it => outline(it) == "Finish marking at … (0 of 2)") == 2
  })
}

// Stet writes this message, and site/catalogs/en.json adds the isolate.
test "a form's notice of a change on another device stays in order" with test_tabs {
  play(() => {
    cup = heat.prepared()
    tab = cup.ann.client.open_tab("/account")
    tab.type("Name", "Annie")
    cup.ann.rename("Ann\u{202e}")
    wait(2s)
    tab.click("Save name")
    shown = tab.screen()
    notice = shown.lines().first_where(it => it.contains("This changed")) else panic("they clash")
    expect outline(notice)?.contains("This changed to “…” while you were editing.") == true
  })
}

// Letters, digits of both kinds, brackets, every direction control, and the ends of paragraphs.
const alphabet = "a1 ()حא٢\u{200e}\u{200f}\u{61c}\u{202a}\u{202b}\u{202c}\u{202d}\u{202e}\u{2066}\u{2067}\u{2068}\u{2069}\n\r\u{1c}\u{85}\u{2029}"

fn letters_in(text: Str) -> List<Char> { chars_in(text).filter(c => unicode.is_letter(c)) }

fn chars_in(text: Str) -> List<Char> {
  var all = List<Char>()
  for c in text.chars { all.push(c) }
  all
}

test "no text gets out of its isolate, or loses a letter there" (picks: List<u8>) {
  choices = chars_in(alphabet)
  typed = picks.map(it => "{choices[Int(it) % choices.size]}").join("")
  shown = isolated(typed)
  expect outline("({shown}) 42 → 24") == "(…) 42 → 24"
    or (shown == typed and outline(typed) == typed)
  expect letters_in(shown) == letters_in(typed)
}

test "each script that's written from right to left is isolated" {
  for letter in ["ح", "א", "ܐ", "ހ", "ߊ", "ࠀ", "ࡀ", "ࢠ", "יִ", "ﻻ", "𐴀", "𞤀"] {
    expect isolated(letter) == "\u{2068}{letter}\u{2069}"
  }
}

// ## Every screen
// Each name, title, step, reason and piece of feedback here is one letter and then `ending`.

// An avatar's initials have a box of their own.
const runs_of_text =
  "p, small, h1, h2, h3, label, .safety-steps li, body :not(:has(*), .avatar, textarea)"

fn expect_in_order(tab: BrowserTab, ending: Str) {
  for line in tab.texts(css(runs_of_text)) {
    is_alone = line.strip_suffix(ending)?.size == 1
    expect outline(line) is not none or is_alone
  }
}

fn expect_refusal_in_order(client: TestClient, call: calls.ExportCall<()>) {
  expect client.send(call) fails e and outline(e.message)?.contains("…") == true
}

// Opens and closes each dialog that these buttons have.
fn look_at(tab: BrowserTab, ending: Str, buttons: [Text] = []) {
  expect_in_order(tab, ending)
  for button in buttons {
    tab.click(button)
    expect tab.count(css("dialog[open]")) == 1
    expect_in_order(tab, ending)
    tab.press("escape")
  }
}

fn look_as_chief(cup: Cup, ending: Str) {
  office = cup.open(cup.chief)
  look_at(office, ending)
  for section in Section.all {
    office.click(section.label)
    look_at(office, ending)
  }
}

fn title_of(text: Str) -> Title { Title.of(text) else panic("it's short") }
fn name_of(text: Str) -> UserName { UserName.of(text) else panic("it's short") }

// The gala, with Lee. Its injection takes two examiners, and its dressing one.
fn prepared_with(ending: Str) -> (Cup, Actor) {
  (cup, lee) = gala.prepared()
  for i, station in cup.chief.send(Server.stations.list(cup.id)) {
    form = StationForm { ..station.form, title: title_of("{i}{ending}"), safety_steps: "s{ending}" }
    _ = cup.chief.send(Server.stations.update(cup.id, station.id, Edit.of(station.form, form)))
  }

  details = cup.chief.send(Server.contests.one(cup.id)).details
  retitling = Edit.of(details, Details { ..details, title: title_of("g{ending}") })
  _ = cup.chief.send(Server.contests.update(cup.id, retitling))
  chief = Actor { client: cup.chief, id: "" }
  for i, person in [chief, cup.eve, cup.sam, lee, cup.ann, cup.bo, cup.cy] {
    person.rename(name_of("{i}{ending}"))
  }

  (cup, lee)
}

// Arabic, an override, one that first closes the piece that it's put in, and a piece left open.
const endings: List<Text> = ["الحقن", "\u{202e}", "\u{2069}\u{202e}", "\u{2067}"]

test "nothing that's typed moves what's beside it while a contest is prepared" with test_tabs {
  set_time_limit(5m)
  ending = endings[each(0..endings.size)]
  play(() => {
    (cup, lee) = prepared_with(ending)
    expect_refusal_in_order(cup.chief, Server.panel.add(cup.id, [cup.ann.id]))
    expect_refusal_in_order(cup.chief, Server.panel.add(cup.id, [lee.id]))
    cup.chief.send(Server.panel.remove(cup.id, lee.id))
    expect_refusal_in_order(cup.chief, Server.students.add(cup.id, [lee.id]))
    for examiner in [cup.eve, cup.sam] {
      cup.chief.send(Server.people.set_disabled(examiner.id, true))
    }

    look_as_chief(cup, ending)
    look_at(cup.chief.open_tab("/people"), ending)
    look_at(cup.open(cup.chief, "/stations"), ending, [
      css(".cards li:first-child [aria-label^=Remove]"),
    ])

    office = cup.open(cup.chief, "/panel")
    look_at(office, ending, [css("[aria-label^='Remove 1']")])
    office.type("Choose examiners", "lee")
    expect office.count(css("[role=option]")) == 1
    look_at(office, ending)
    office.click("Contest menu")
    look_at(office, ending, ["Delete contest"])
  })
}

test "nothing that's typed moves what's beside it from the demonstration to the results"
    with test_tabs {
  set_time_limit(5m)
  ending = endings[each(0..endings.size)]
  play(() => {
    (cup, lee) = prepared_with(ending)
    cup.advance()
    look_as_chief(cup, ending)
    for examiner in [cup.eve, cup.sam] { cup.mark_demonstration(examiner, 70) }
    cup.chief.send(Server.panel.remove(cup.id, lee.id))
    cup.set_true_mark(70)
    expect_refusal_in_order(cup.chief, Server.panel.add(cup.id, [lee.id]))
    cup.advance()

    phone = cup.open_sheet(cup.eve, cup.ann)
    phone.click(css(".tick input"))
    phone.type("Mark, out of 100", "42")
    phone.type("Feedback for the student", "f{ending}")
    phone.click(css("a.back"))
    look_at(phone, ending)
    phone.back()
    look_at(phone, ending)
    phone.click("Save mark")
    look_at(phone, ending)

    fill_log(cup, ending)
    look_as_chief(cup, ending)
    look_at(cup.open(cup.chief, "/standings/{cup.ann.id}"), ending, [
      "Order a retake",
      "Accept with fewer marks",
      "Clear these steps",
      "Strike out this mark",
    ])

    for student in [cup.bo, cup.cy] {
      cup.chief.send(Server.students.set_withdrawn(cup.id, student.id, true))
    }

    expect cup.mark(cup.eve, cup.bo, cup.dressing(), 50) fails e and outline(e.message) is not none
    cup.mark(cup.eve, cup.ann, cup.dressing(), 50, retakes: 2)
    expect cup.mark(cup.sam, cup.ann, cup.dressing(), 50, retakes: 2) fails e
      and outline(e.message) is not none
    cup.mark(cup.sam, cup.ann, cup.injection, 50)
    for person in [cup.ann, cup.eve] { look_at(cup.open(person.client), ending) }
    cup.advance()
    look_at(cup.open(cup.ann.client), ending)
  })
}

// Logs one of each kind of entry, and leaves a step kept against Ann at the dressing.
fn fill_log(cup: Cup, ending: Str) {
  reason = rows.Reason.of("r{ending}") else panic("it's short")
  ticked = SheetForm { mark: 24, missed_steps: ["s{ending}"] }
  (anns, bos) = (cup.turn(cup.ann, cup.dressing()), cup.turn(cup.bo, cup.injection))
  for retakes in 0..2 {
    cup.mark(cup.eve, cup.ann, cup.dressing(), ticked.mark, ticked.missed_steps, retakes)
    cup.chief.send(
      Server.corrections.strike_out(anns, cup.eve.seen_giving(ticked), reason, :retake)
    )
    if retakes > 0 { continue }
    kept = copy cup.chief.send(Server.standings.of_student(cup.id, cup.ann.id)).kept[0]
    cup.chief.send(Server.corrections.clear_kept_steps(anns, Seen.of(kept.revision), reason))
  }

  for examiner in [cup.eve, cup.sam] { cup.mark(examiner, cup.bo, cup.injection, 42) }
  cup.correct(cup.eve, cup.bo, SheetForm { mark: 42 }, ticked)
  cup.chief.send(
    Server.corrections.strike_out(bos, cup.sam.seen_giving(SheetForm { mark: 42 }), reason)
  )
  cup.chief.send(Server.corrections.accept(bos, seen_performance(cup.chief, bos), reason))
  cup.chief.send(Server.corrections.order_retake(bos, seen_performance(cup.chief, bos), reason))
}
