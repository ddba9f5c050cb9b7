// Whatever anyone types, the numbers and the app's own words beside it are drawn in order.
import calls { Edit }
import test_tabs { css }
import unicode
import server/scenarios
import ./cup { Cup }
import ./heat
import ./jury
import ./main { play }
import ./marking { SheetForm }
import ./names { rename }
import ./stations { StationForm }
import ./account

with scenarios

// A browser draws what's between U+2066, U+2067 or U+2068 and its U+2069 as one piece, which moves
// nothing around it. This has a "…" for each such piece. It's none if one is left open, or if
// anything outside them could turn its neighbors around.
fn outline(line: Str) -> Text? {
  var outside = "", depth = 0
  for c in line.chars {
    if c is '\u{2066}'..='\u{2068}' {
      if depth == 0 { outside.add("…") }
      depth += 1
    } else if c == '\u{2069}' {
      depth = max(depth - 1, 0)
    } else if depth == 0 {
      if c is '\u{200f}' | '\u{202a}'..='\u{202e}' or unicode.script(c) is :arabic | :hebrew {
        return none
      }

      outside.push_char(c)
    } else if c is '\n' | '\r' | '\u{1c}'..='\u{1e}' | '\u{85}' | '\u{2029}' {
      return none  // The end of a paragraph ends the piece too.
    }
  }

  if depth == 0 { outside } else { none }
}

// Eve has corrected Ann's 42 to 24, and Bo's 60 to 12.
fn with_corrections() -> Cup {
  cup = heat.prepared()
  was = copy cup.chief.send(Server.stations.list(cup.id))[0].form
  retitling = Edit.of(was, StationForm { ..was, title: "الحقن" })
  _ = cup.chief.send(Server.stations.update(cup.id, cup.injection, retitling))
  rename(cup.ann, "Ann\u{202e}")
  heat.open_stations(cup)
  cup.mark(cup.eve, cup.ann, cup.injection, 42)
  cup.mark(cup.eve, cup.bo, cup.injection, 60)
  jury.correct(cup, cup.eve, cup.ann, SheetForm { mark: 42 }, SheetForm { mark: 24 })
  jury.correct(cup, cup.eve, cup.bo, SheetForm { mark: 60 }, SheetForm { mark: 12 })
  cup
}

test "an Arabic title and a name with an override don't turn the log around" with test_tabs {
  play(() => {
    lines = jury.log_lines(with_corrections())
    expect lines.map(it => outline(it) else "turned around")
      == ["bo #2 at …: 60 → 12", "… #1 at …: 42 → 24"]
    expect lines.all(it => it.contains("الحقن")) and lines[1].contains("Ann")
  })
}

test "the prize list draws such a name, a space, and then its number" with test_tabs {
  set_time_limit(2m)
  play(() => {
    cup = with_corrections()
    cup.advance()
    tab = cup.open(cup.ann.client)
    (name, number) = (tab.bounding_box(css(".prizes b")), tab.bounding_box(css(".prizes .muted")))
    expect number.x > name.x + name.width + 2.0
    expect cup.ann.client.send(Server.account.me()).name == "Ann\u{202e}"
  })
}
