import tasks
import test_tabs { css }
import time
import server/saved_state
import server/scenarios { TestClient, wait }
import ./contests { details_of }
import ./cup { at_demonstration, at_stations, finish_demonstration, mark_everyone, prepared }
import ./heat
import ./main { play }
import ./scene { Actor, Cup, column }

with scenarios

fn seen_by(cup: Cup, examiner: Actor) -> (Mark?, List<(Mark?, Gap?)>) {
  seen = examiner.client.send(Server.demonstration.of_contest(cup.id))
  (seen.true_mark, seen.examiners.map(it => (it.mark, it.gap)))
}

test "an examiner sees the true mark and their gap only at the release" {
  play(() => {
    cup = heat.at_demonstration()
    cup.mark_demonstration(cup.sam, 60)
    expect seen_by(cup, cup.eve) == (none, [(none, none)])
    cup.mark_demonstration(cup.eve, 74)
    cup.set_true_mark(70)
    expect seen_by(cup, cup.eve) == (none, [(74, none)])
    cup.advance()
    for student in [cup.ann, cup.bo] { cup.mark(cup.eve, student, cup.injection, 80) }
    expect seen_by(cup, cup.eve) == (none, [(74, none)])
    cup.advance()
    expect seen_by(cup, cup.eve) == (70, [(74, 4)])
    expect cup.ann.client.send(Server.demonstration.of_contest(cup.id)) fails e
      and e.kind is :forbidden
  })
}

test "an examiner's mark is final, even if they leave the panel and come back" {
  play(() => {
    cup = at_demonstration()
    cup.mark_demonstration(cup.eve, 34)
    expect cup.mark_demonstration(cup.eve, 30) fails e and e.message.contains("final")
    cup.chief.send(Server.panel.remove(cup.id, cup.eve.id))
    cup.chief.send(Server.panel.add(cup.id, [cup.eve.id]))
    expect cup.mark_demonstration(cup.eve, 30) fails e and e.message.contains("final")
    expect seen_by(cup, cup.eve) == (none, [(34, none)])
  })
}

test "of three marks that an examiner sends at once, one is kept" {
  play(() => {
    cup = at_demonstration()
    marks: List<Mark> = [10, 20, 30]
    replies = simulate(only: [], () => {
      tasks.map_index(
        marks.size,
        i => cup.eve.client.post_call(Server.demonstration.enter_mark(cup.id, marks[i])),
      )
    })

    expect replies.count(reply => reply.status() == 200) == 1
    kept = replies.find_where(reply => reply.status() == 200) else panic("one was kept")
    expect seen_by(cup, cup.eve) == (none, [(marks[kept], none)])
  })
}

test "only the panel marks the demonstration, once it's open, and within the maximum" {
  play(() => {
    cup = prepared()
    expect cup.mark_demonstration(cup.eve, 30) fails e and e.message.contains("hasn't opened")
    cup.advance()
    for outsider in [cup.ann.client, cup.chief, Actor("ida", :examiner).client] {
      expect outsider.send(Server.demonstration.enter_mark(cup.id, 30)) fails e
        and e.kind is :forbidden
    }

    expect cup.mark_demonstration(cup.eve, 51) fails e and e.message == "The maximum is 50."
    expect cup.set_true_mark(51) fails e and e.message == "The maximum is 50."
    cup.mark_demonstration(cup.eve, 50)
  })
}

test "the stations wait for the true mark, and for every examiner" {
  play(() => {
    cup = at_demonstration()
    cup.mark_demonstration(cup.eve, 34)
    expect cup.advance() fails e and e.message.contains("Have every examiner mark")
    cup.chief.send(Server.panel.remove(cup.id, cup.sam.id))
    expect cup.advance() fails e and e.message.contains("Set the true mark")
    cup.set_true_mark(30)
    cup.advance()
  })
}

test "only a chief sets the true mark, and not once the stations are open" {
  play(() => {
    cup = at_stations()
    changing = Server.demonstration.set_true_mark(cup.id, Edit.of<Mark?>(30, 34))
    expect cup.eve.client.send(changing) fails e and e.kind is :forbidden
    expect cup.chief.send(changing) fails e and e.message.contains("closed")
  })
}

test "an outsider can't set the true mark, even when it's due" {
  play(() => {
    (cup, carl) = (heat.at_demonstration(), Actor("carl", :chief))
    _ = carl.client.send(Server.contests.start(details_of("Shield")))
    cup.mark_demonstration(cup.eve, 74)
    cup.mark_demonstration(cup.sam, 60)
    setting = Server.demonstration.set_true_mark(cup.id, Edit.of<Mark?>(none, 70))
    for outsider in [cup.ann, cup.eve, carl] {
      expect outsider.client.send(setting) fails e and e.kind is :forbidden
      expect seen_by_chief(cup, cup.chief).0 is none
      expect cup.advance() fails e and e.message.contains("Set the true mark")
    }

    _ = cup.chief.send(setting)
    expect seen_by_chief(cup, cup.chief).0 == 70
  })
}

// ## Sealing the true mark

fn seen_by_chief(cup: Cup, chief: TestClient) -> (Mark?, List<(Mark?, Gap?)>) {
  seen = chief.send(Server.demonstration.of_contest(cup.id))
  (seen.true_mark, seen.examiners.map(it => (it.mark, it.gap)))
}

test "no chief sees a mark, or sets the true mark, until the whole panel has marked" {
  play(() => {
    (cup, carl) = (heat.at_demonstration(), Actor("carl", :chief))
    cup.mark_demonstration(cup.eve, 74)
    carl.client.send(Server.contests.join_as_chief(cup.id))
    for chief in [cup.chief, carl.client] {
      expect seen_by_chief(cup, chief) == (none, [(none, none), (none, none)])
    }

    expect cup.set_true_mark(70) fails e and e.message.contains("every examiner")
    cup.mark_demonstration(cup.sam, 60)
    expect seen_by_chief(cup, cup.chief) == (none, [(none, none), (none, none)])
    cup.set_true_mark(70)
    expect seen_by_chief(cup, cup.chief) == (70, [(74, 4), (60, -10)])
  })
}

test "once the true mark is set, only someone who has marked joins the panel" {
  play(() => {
    (cup, lee) = (heat.with_true_mark(), Actor("lee", :examiner))
    expect cup.chief.send(Server.panel.add(cup.id, [lee.id])) fails e
      and e.message.contains("lee hasn't marked")

    cup.chief.send(Server.panel.remove(cup.id, cup.sam.id))
    cup.chief.send(Server.panel.add(cup.id, [cup.sam.id]))
    expect seen_by(cup, cup.sam) == (none, [(60, none)])
    _ = cup.chief.send(Server.demonstration.set_true_mark(cup.id, Edit.of<Mark?>(70, 72)))
    expect seen_by_chief(cup, cup.chief) == (72, [(74, 2), (60, -12)])
  })
}

test "the true mark isn't set for an empty panel, but can be corrected for one" {
  play(() => {
    (cup, is_set) = (at_demonstration(), each(true, false))
    if is_set { finish_demonstration(cup) }
    for it in [cup.eve, cup.sam] { cup.chief.send(Server.panel.remove(cup.id, it.id)) }
    if is_set {
      _ = cup.chief.send(Server.demonstration.set_true_mark(cup.id, Edit.of<Mark?>(30, 31)))
    } else {
      expect cup.set_true_mark(30) fails e and e.message == "Nobody is on the panel yet."
    }
  })
}

test "a newcomer can't join the panel as the true mark is being set" {
  play(() => {
    (cup, lee) = (at_demonstration(), Actor("lee", :examiner))
    for it in [cup.eve, cup.sam] { cup.mark_demonstration(it, 30) }
    replies = simulate(only: [], () => tasks.map_index(2, i => {
      if i == 0 {
        cup.chief.post_call(Server.panel.add(cup.id, [lee.id]))
      } else {
        cup.chief.post_call(Server.demonstration.set_true_mark(cup.id, Edit.of<Mark?>(none, 30)))
      }
    }))

    expect replies.map(reply => reply.status()).sorted() == [200, 400]
  })
}

// An earlier version let the true mark be set first.
test "a true mark that was saved early stays sealed until the panel has finished" {
  var db = State {}
  date = time.date(Moment.epoch())
  db.contests.insert("cup", Contest {
    title: "Cup",
    date,
    about: "",
    maximum: 100,
    stage: :demonstration,
  })

  db.parts.insert(("cup", "cleo"), :chief)
  for id in ["eve", "sam"] { db.parts.insert(("cup", id), :examiner) }
  db.true_marks.insert("cup", Private("cup", 70))
  db.demonstration_marks.insert(("cup", "eve"), Private("eve", 74))

  var cleos = saved_state.fake_tx("cleo", Moment.epoch(), Role.chief.rank)
  chief = access.chief(db, cleos, "cup")
  expect access.true_mark(db, chief) is none and calibration(db, chief, "eve").mark is none
  expect set_true_mark(
    edit db,
    edit cleos,
    "cup",
    Edit.of<Mark?>(each<Mark?>(none, 70), 72),
  ) fails _

  var sams = saved_state.fake_tx("sam", Moment.epoch(), Role.examiner.rank)
  before = copy db
  enter_mark(edit db, edit sams, "cup", 60)
  saved_state.run_rules(before, db, edit sams)
  expect sams.broken_rule is none
  later = access.chief(db, cleos, "cup")
  expect access.true_mark(db, later) == 70 and calibration(db, later, "eve").gap == 4
}

// ## Through the page

test "the checklist names who hasn't marked, and then asks for the true mark" with test_tabs {
  play(() => {
    cup = heat.at_demonstration()
    cup.mark_demonstration(cup.eve, 74)
    tab = cup.open(cup.chief)
    expect tab.texts(css(".checklist li:not(.done) p"))
      == ["Have every examiner mark the demonstration", "Set the true mark"]
    expect tab.is_visible("Waiting for sam")
  })
}

test "an examiner confirms their mark, and later sees their gap" with test_tabs {
  play(() => {
    cup = at_demonstration()
    cup.mark_demonstration(cup.eve, 34)
    tab = cup.open(cup.sam.client)
    tab.type("Your mark, out of 50", "52")
    tab.click("Enter my mark")
    expect tab.is_visible("The maximum is 50.")
    tab.type("Your mark, out of 50", "2")
    tab.click("Enter my mark")
    expect tab.is_visible("Lock in 2 out of 50?")
    tab.click("Cancel")
    tab.type("Your mark, out of 50", "25")
    tab.click("Enter my mark")
    tab.set_network(each(:ok, :lost_reply(1)))
    tab.click("Lock it in")
    wait(45s)
    expect tab.is_visible("Your mark of 25 is locked in") and not tab.screen().contains("final")
    expect not tab.is_visible("Enter my mark") and not tab.is_visible("True mark")

    cup.set_true_mark(30)
    cup.advance()
    wait(2s)
    expect tab.is_visible("Your mark of 25 is locked in") and not tab.is_visible("True mark")
    expect tab.has_text(css(".notice"), "Keep marking just as you did on the demonstration.")

    mark_everyone(cup)
    cup.advance()
    wait(2s)
    expect tab.is_visible("On the demonstration, you were strict by 5")
    expect tab.texts(css(".sum dd")) == ["25", "30", "+5"]
  })
}

test "a chief sets the true mark, and sees each examiner's gap" with test_tabs {
  play(() => {
    cup = at_demonstration()
    cup.mark_demonstration(cup.eve, 34)
    tab = cup.open(cup.chief, "/demonstration")
    expect column(tab, 2) == ["Marked", "Waiting"] and not tab.is_visible("Save true mark")
    cup.mark_demonstration(cup.sam, 25)
    wait(2s)
    tab.type("True mark, out of 50", "34")
    tab.click("Save true mark")
    expect tab.has_text(css("dialog"), "Nobody who hasn't marked the demonstration can then join")
    tab.click("Cancel")
    expect column(tab, 2) == ["Marked", "Marked"]
    tab.click("Save true mark")
    tab.click("Set it")
    expect column(tab, 3) == ["Strict by 9", "Spot on"]
    tab.type("True mark, out of 50", "30")
    tab.click("Save true mark")
    expect tab.texts(css(".person b")) == ["sam", "eve"]
    expect column(tab, 3) == ["Strict by 5", "Generous by 4"] and column(tab, 5) == ["+5", "−4"]
    expect tab.attribute(css(".strict"), "style") is some(sams) and sams.contains("50%")
    expect tab.attribute(css(".generous"), "style") is some(eves) and eves.contains("40%")
  })
}
