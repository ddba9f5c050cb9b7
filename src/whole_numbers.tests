// A student's number stays whole, with its "#", whatever name is beside it.
import test_tabs { BrowserTab, css }
import server/scenarios
import ./cup { Cup }
import ./heat
import ./main { play }
import ./names { rename }
import ./rows { UserName }
import ./students

with scenarios

// Bo is number 24 under this name, and Ann is number 23.
fn at_stations_with(name: Str) -> Cup {
  cup = heat.prepared()
  rename(cup.bo, UserName.of(name) else panic("it's a name"))

  // Whoever enters gets the next number after the highest.
  for _ in 0..11 {
    for student in [cup.ann, cup.bo] {
      student.client.send(Server.students.leave(cup.id))
      student.client.send(Server.students.enter(cup.id))
    }
  }

  heat.open_stations(cup)
  cup
}

// Each place that shows just this text has it on one line, and there are that many.
fn expect_whole(tab: BrowserTab, text: Str, count: Int) {
  for width in [320, 390, 1_024, 1_366] {
    tab.resize(width, 800)
    boxes = tab.bounding_boxes(css("main span, main strong", text: text))
    expect boxes.size == count and boxes.all(it => it.height < 30.0)
  }
}

test "a winner's number is on one line in the podium, the prize list and the standings"
    with test_tabs {
  set_time_limit(2m)
  play(() => {
    cup = at_stations_with(
      each<Text>("Émile Fernández de la Cruz", "Fernández ".repeat(9) + "de la Cruz")
    )
    cup.mark(cup.eve, cup.bo, cup.injection, 90)
    cup.mark(cup.eve, cup.ann, cup.injection, 60)
    cup.advance()
    expect_whole(cup.open(cup.ann.client), "#24", 2)
    expect_whole(cup.open(cup.chief, "/standings"), "#24", 1)
  })
}
