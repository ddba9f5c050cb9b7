import test_tabs { BrowserTab, css }
import server/scenarios { TestClient, kill, start, wait }
import ./corrections
import ./gala
import ./main { play }
import ./results
import ./rows { Title, UserName }
import ./scene { Actor, Cup, lapse, seen_performance }
import ./students
import ./turns { SheetForm }

with scenarios

fn sent_to(client: TestClient, cup: Cup) -> List<Text> {
  client.send(Server.results.of_contest(cup.id)).prizes.map(prize => {
    "{prize.station}: {prize.winners.map(it => "{it.name} #{it.number}").join(", ")}"
  })
}

// Eve corrects her 90 for Ann at the injection, to say that Ann missed its step.
fn tick_anns_step(cup: Cup) { cup.correct(cup.eve, cup.ann, SheetForm { mark: 90 }, lapse) }

test "prizes are sent only after the release, and only to those in the contest" {
  play(() => {
    ((cup, _), dee) = (gala.fully_marked(), Actor("dee"))
    insiders = [cup.chief, cup.eve.client, cup.ann.client]
    for client in insiders { expect sent_to(client, cup) == [] }
    cup.advance()
    for client in insiders {
      expect sent_to(client, cup) == ["Injection: ann #1", "Dressing: cy #3"]
    }

    for outsider in [dee, Actor("carl", :chief)] {
      expect sent_to(outsider.client, cup) fails e and e.kind is :forbidden
    }
  })
}

test "a student who missed a safety step doesn't win over one who missed none" {
  play(() => {
    (cup, _) = gala.fully_marked()
    tick_anns_step(cup)
    is_retaken = each(false, true)
    if is_retaken {
      cup.chief.send(cup.retaking(cup.ann))
      for examiner in [cup.eve, cup.sam] {
        cup.mark(examiner, cup.ann, cup.injection, 100, retakes: 1)
      }
    }

    cup.advance()
    expect sent_to(cup.chief, cup) == ["Injection: bo #2", "Dressing: cy #3"]
  })
}

test "a step that was missed at one station counts against the prize at another" {
  play(() => {
    (cup, _) = gala.fully_marked()
    cup.correct(cup.eve, cup.cy, SheetForm { mark: 64 }, lapse)
    cup.advance()
    expect sent_to(cup.chief, cup) == ["Injection: ann #1", "Dressing: bo #2"]
  })
}

test "the marks decide if every competing student missed a step" {
  play(() => {
    (cup, _) = gala.fully_marked()
    tick_anns_step(cup)
    cup.correct(cup.eve, cup.bo, SheetForm { mark: 88 }, SheetForm { ..lapse, mark: 88 })
    cup.chief.send(Server.students.set_withdrawn(cup.id, cup.cy.id, true))
    cup.advance()
    expect sent_to(cup.chief, cup) == ["Injection: ann #1", "Dressing: bo #2"]
  })
}

test "half a mark decides a prize" {
  play(() => {
    (cup, lee) = gala.fully_marked()
    (mark, winner) = each((88, "ann #1"), (90, "bo #2"))
    cup.correct(lee, cup.bo, SheetForm { mark: 86 }, SheetForm { mark })
    cup.advance()
    expect sent_to(cup.chief, cup)[0] == "Injection: {winner}"
  })
}

// ## The page

// Each station's title, and then its winners.
pub fn listed(tab: BrowserTab) -> List<Text> { tab.texts(css(".prizes li > *")) }

// The stations whose cards have the badge, in a student's own result.
pub fn cards_that_won(tab: BrowserTab) -> List<Text> {
  titles = tab.texts(css(".card:has(.badge.primary) h3"))
  expect tab.count(css(".badge", text: "Best at this station")) == titles.size
  titles
}

test "everyone in the contest sees the best at each station, as soon as it's released"
    with test_tabs {
  play(() => {
    (cup, _) = gala.fully_marked()
    tabs = [cup.chief, cup.eve.client, cup.bo.client, cup.ann.client].map(it => cup.open(it))
    for tab in tabs { expect not tab.screen().contains("Best at") }
    cup.advance()
    wait(2s)

    expect cup.places() == ["1 bo 162 160", "2 ann 157.5 156.5", "3 cy 132 140"]
    for tab in tabs {
      expect tab.texts(css("main section h2"))
        == ["The first three places", "Best at each station", "How the marking works"]
      expect listed(tab) == ["Injection", "ann #1", "Dressing", "cy #3"]
    }

    expect tabs.map(cards_that_won) == [[], [], [], ["Injection"]]
    stranger = cup.open(Actor("dee").client)
    expect not stranger.screen().contains("Best at")
      and not stranger.received_text().contains("winners")
    expect tabs[0].received_text().contains("winners")
  })
}

test "students who tie share a prize, and are listed by number" with test_tabs {
  play(() => {
    (cup, lee) = gala.fully_marked()
    cup.correct(lee, cup.bo, SheetForm { mark: 86 }, SheetForm { mark: 89 })
    cup.advance()
    for student in [cup.ann, cup.bo] {
      tab = cup.open(student.client)
      expect listed(tab) == ["Injection", "ann #1", "bo #2", "Dressing", "cy #3"]
      expect cards_that_won(tab) == ["Injection"]
    }
  })
}

test "a withdrawn student has their marks, and no prize" with test_tabs {
  play(() => {
    (cup, _) = gala.fully_marked()
    cup.chief.send(Server.students.set_withdrawn(cup.id, cup.cy.id, true))
    cup.advance()
    tab = cup.open(cup.cy.client)
    expect listed(tab) == ["Injection", "ann #1", "Dressing", "bo #2"]
    expect tab.texts(css(".sum dd")) == ["62", "−2", "60", "70", "+10", "80"]
    expect cards_that_won(tab) == []
  })
}

test "an accepted performance can win, and one student can win several" with test_tabs {
  play(() => {
    (cup, lee) = gala.fully_marked()
    turn = cup.turn(cup.cy, cup.injection)
    cup.chief.send(cup.striking_out(lee, cup.cy, SheetForm { mark: 60 }))
    cup.correct(cup.eve, cup.cy, SheetForm { mark: 64 }, SheetForm { mark: 95 })
    cup.chief.send(
      Server.corrections.accept(turn, seen_performance(cup.chief, turn), "Called away")
    )
    cup.advance()
    tab = cup.open(cup.cy.client)
    expect cup.places()[0] == "1 cy 165 171"
    expect listed(tab) == ["Injection", "cy #3", "Dressing", "cy #3"]
    expect cards_that_won(tab) == ["Injection", "Dressing"]
  })
}

test "a prize keeps its winner's name through a rename and a restart" with test_tabs {
  play(() => {
    (cup, _) = gala.fully_marked()
    cup.advance()
    cup.ann.rename("Zoe")
    kill()
    start([])
    tab = cup.open(cup.ann.client)
    expect listed(tab) == ["Injection", "ann #1", "Dressing", "cy #3"]
    expect cards_that_won(tab) == ["Injection"]
  })
}

test "the longest title and name fit a phone" with test_tabs {
  set_time_limit(2m)
  play(() => {
    title = Title.of("W".repeat(100)) else panic("it has the most that's allowed")
    name = UserName.of("M".repeat(100)) else panic("it has the most that's allowed")
    (cup, lee) = gala.prepared(first_station: title)
    cup.ann.rename(name)
    gala.open_and_mark(cup, lee)
    cup.advance()
    for client in [cup.chief, cup.ann.client] {
      tab = cup.open(client)
      tab.resize(320, 700)
      expect listed(tab) == [title, "{name} #1", "Dressing", "cy #3"]
      expect not tab.overflows_horizontally(css("html"))
        and not tab.overflows_horizontally(css(".prizes"))
    }
  })
}
