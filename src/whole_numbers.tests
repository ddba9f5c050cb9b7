// A student's number stays whole, with its "#", whatever name is beside it.
import test_tabs { BrowserTab, css }
import server/scenarios
import ./heat
import ./main { play }
import ./rows { UserName }
import ./scene { Cup }
import ./students

with scenarios

// Bo is number 24 under this name, and Ann is number 23.
fn at_stations_with(name: Str) -> Cup {
  cup = heat.prepared()
  cup.bo.rename(UserName.of(name) else panic("it's a name"))

  // Whoever enters gets the next number after the highest.
  for _ in 0..11 {
    for student in [cup.ann, cup.bo] {
      student.client.send(Server.students.leave(cup.id))
      student.client.send(Server.students.enter(cup.id))
    }
  }

  heat.open_stations(cup)
  cup
}

// Each place that shows just this text has it on one line, and there are that many.
fn expect_whole(tab: BrowserTab, text: Str, count: Int) {
  for width in [320, 390, 1_024, 1_366] {
    tab.resize(width, 800)
    boxes = tab.bounding_boxes(css("main span, main strong", text: text))
    expect boxes.size == count and boxes.all(it => it.height < 30.0)
  }
}

test "a winner's number is on one line in the podium, the prize list and the standings"
    with test_tabs {
  set_time_limit(2m)
  play(() => {
    cup = at_stations_with(
      each<Text>("Émile Fernández de la Cruz", "Fernández ".repeat(9) + "de la Cruz")
    )
    cup.mark(cup.eve, cup.bo, cup.injection, 90)
    cup.mark(cup.eve, cup.ann, cup.injection, 60)
    cup.advance()
    expect_whole(cup.open(cup.ann.client), "#24", 2)
    expect_whole(cup.open(cup.chief, "/standings"), "#24", 1)
  })
}

// Each of these is as long as a name can be, and wraps in its own way.
fn long_names() -> List<Text> {
  [
    "W".repeat(99) + "(",
    "i ".repeat(49) + "ii",
    "護".repeat(100),
    "الحقن ".repeat(16) + "حقنة",
    "a" + "\u{2003}".repeat(98) + "a",
  ]
}

// Bo's number and mark are drawn just as large as Ann's, whose name is short, and fit a phone.
fn expect_as_anns(tab: BrowserTab, selector: Str, anns: Str, bos: Str) {
  for width in [320, 390, 1_024, 1_366] {
    tab.resize(width, 800)
    short = tab.bounding_boxes(css(selector, text: anns))
    long = tab.bounding_boxes(css(selector, text: bos))
    expect long.size == short.size
    for i, box in long {
      expect (box.width - short[i].width).abs() < 1.0 and (box.height - short[i].height).abs() < 1.0
      expect width > 390 or box.x + box.width <= F64(width)
    }
  }
}

test "no name changes how the number or the mark beside it is drawn" with test_tabs {
  set_time_limit(5m)
  play(() => {
    cup = at_stations_with(each(long_names()))
    phone = cup.open(cup.eve.client)
    for student in [cup.ann, cup.bo] {
      phone.visit("/contests/{cup.id}/marking/{cup.injection}/{student.id}")
      phone.type("Mark, out of 100", "1")
    }

    cup.mark(cup.eve, cup.ann, cup.injection, 94)
    cup.mark(cup.eve, cup.bo, cup.injection, 94)
    phone.click(css("a.back"))
    phone.click("Marked (2)")
    expect_as_anns(phone, "main span", "23", "24")
    expect_whole(phone, "94", 2)

    cup.advance()
    for path in ["", "/standings"] {
      expect_as_anns(cup.open(cup.chief, path), "main span", "#23", "#24")
    }
  })
}
