import calls { Edit }
import tasks
import test_tabs { css }
import server/scenarios { kill, start, wait }
import ./cup { at_stations, fully_marked }
import ./heat
import ./main { play }
import ./marking
import ./scene { Actor, Cup }
import ./students
import ./progress
import ./turns { SheetForm }

with scenarios

fn seen_by(cup: Cup, person: Actor) -> Results {
  person.client.send(Server.results.of_contest(cup.id))
}

fn raising_anns_mark(cup: Cup) -> calls.ExportCall<SheetForm?> {
  change = Edit.of<SheetForm?>(SheetForm { mark: 42 }, SheetForm { mark: 50, feedback: "Gentle" })
  Server.marking.save(cup.turn(cup.ann, cup.injection), change)
}

test "a student sees their raw and adjusted marks as soon as they're released" with test_tabs {
  play(() => {
    cup = fully_marked()
    (office, tab) = (cup.open(cup.chief), cup.open(cup.cy.client))
    expect seen_by(cup, cup.cy) == Results { mine: none, podium: [], prizes: [] }
    office.click("Release the results")
    office.click("Go ahead")
    wait(2s)

    expect tab.is_visible("You came 3rd of 3") and tab.is_visible("Missed: Washes hands")
    expect tab.texts(css(".stats dd")) == ["95 of 100", "97 of 100", "1"]
    expect tab.texts(css(".sum dd")) == ["48", "+2", "50", "49", "−4", "45"]
    expect tab.texts(css(".why")) == [
      "On the demonstration, this examiner was strict by 5. A mark stops at the maximum.",
      "On the demonstration, this examiner was generous by 4.",
    ]
    expect tab.texts(css(".podium .place, .podium b")) == ["1st", "bo", "2nd", "ann", "3rd", "cy"]
  })
}

test "the small contest in README.md ends as it says" with test_tabs {
  play(() => {
    cup = heat.prepared()
    cup.enter([cup.cy])
    heat.open_stations(cup)
    cup.mark(cup.eve, cup.ann, cup.injection, 80)
    cup.mark(cup.eve, cup.cy, cup.injection, 95, missed: ["Checks identity"])
    cup.mark(cup.sam, cup.bo, cup.injection, 72)
    cup.advance()
    expect cup.places() == ["1 bo 72 82", "2 ann 80 76", "3 cy 95 91"]
    expect cup.open(cup.ann.client).is_visible("You came 2nd of 3")
  })
}

test "results wait for every competing student, and a tie is shared" with test_tabs {
  play(() => {
    cup = at_stations()
    for student in [cup.ann, cup.bo, cup.cy] { cup.mark(cup.eve, student, cup.dressing(), 2) }
    cup.mark(cup.eve, cup.ann, cup.injection, 34)
    cup.mark(cup.sam, cup.bo, cup.injection, 25)
    expect cup.open(cup.chief).is_visible("Waiting for cy #3")
    expect cup.advance() fails e and e.message.contains("Finish marking at Injection (2 of 3)")

    cup.chief.send(Server.students.set_withdrawn(cup.id, cup.cy.id, true))
    cup.advance()
    for student in [cup.ann, cup.bo] {
      expect cup.open(student.client).is_visible("You tied for 1st of 2")
    }

    withdrawn = cup.open(cup.cy.client)
    expect withdrawn.texts(css(".notice h2")) == ["You've been withdrawn"]
    expect withdrawn.texts(css(".sum dd")) == ["2", "−2", "0"]
    expect withdrawn.has_text(css(".why"), "A mark stops at zero.")
  })
}

test "a correction and the release can't both go through at once" {
  play(() => {
    cup = fully_marked()
    releasing = Server.progress.advance(cup.id, cup.decision())
    replies = simulate(only: [], () => tasks.map_index(2, i => {
      if i == 0 {
        cup.chief.post_call(releasing)
      } else {
        cup.eve.client.post_call(raising_anns_mark(cup))
      }
    }))

    expect replies.count(reply => reply.status() == 200) == 1
  })
}

test "results aren't released if a mark or an entry has changed since the chief looked" {
  play(() => {
    cup = fully_marked()
    releasing = Server.progress.advance(cup.id, cup.decision())
    if each(true, false) {
      _ = cup.eve.client.send(raising_anns_mark(cup))
    } else {
      cup.chief.send(Server.students.set_withdrawn(cup.id, cup.bo.id, true))
    }

    expect cup.chief.send(releasing) fails e and e.code == "changed_elsewhere"
  })
}

test "released results can't be changed, and last through a restart" {
  play(() => {
    cup = fully_marked()
    cup.advance()
    released = seen_by(cup, cup.ann)
    striking = cup.striking_out(cup.eve, cup.ann, SheetForm { mark: 42 })
    for call in [striking, Server.students.set_withdrawn(cup.id, cup.bo.id, true)] {
      expect cup.chief.send(call) fails e and e.message.contains("released")
    }

    expect cup.eve.client.send(raising_anns_mark(cup)) fails e and e.message.contains("released")
    expect cup.post(cup.sam, cup.dressing()) fails e and e.message.contains("released")
    expect cup.advance() fails e and e.message.contains("released")
    kill()
    start([])
    expect released.mine?.placing?.place == 2 and seen_by(cup, cup.ann) == released
  })
}

test "a student reads their feedback, an examiner the podium, and a stranger nothing"
    with test_tabs {
  play(() => {
    cup = fully_marked()
    _ = cup.eve.client.send(raising_anns_mark(cup))
    cup.advance()
    tab = cup.open(cup.ann.client)
    expect tab.is_visible("You came 1st of 3") and tab.is_visible("Gentle")
    expect cup.open(cup.sam.client).texts(css(".podium b")) == ["ann", "bo", "cy"]
    expect seen_by(cup, Actor("dee")) fails e and e.kind is :forbidden
  })
}

test "the podium ends at third place, with all who tie for it" {
  places: List<Int?> = [1, 2, 3, 3, 4, none]
  student = students.Student { id: "ann", name: "Ann", number: 1, is_withdrawn: false }
  podium = winners(places.map(place => Standing { student, lines: [], kept: [], place }))
  expect podium.map(winner => winner.place) == [1, 2, 3, 3]
}
