import tasks
import test_tabs { BrowserTab, css }
import server/scenarios { wait }
import ./cup { at_demonstration, at_stations }
import ./main { play }
import ./people
import ./scene { Actor, Cup }

with scenarios

fn own_sheet(cup: Cup, examiner: Actor) -> SheetForm? {
  copy examiner.client.send(Server.marking.queue(cup.id, cup.injection)).candidates[0].my_sheet
}

test "only an examiner who is posted at a station marks there, or sees its queue" {
  play(() => {
    cup = at_stations()
    marking = cup.marking(cup.ann, cup.dressing(), 50)
    for outsider in [cup.sam.client, cup.ann.client, cup.chief, Actor("ida", :examiner).client] {
      expect outsider.send(marking) fails e and e.kind is :forbidden
      expect outsider.send(Server.marking.queue(cup.id, cup.dressing())) fails e
        and e.kind is :forbidden
    }

    cup.post(cup.sam, cup.dressing())
    _ = cup.sam.client.send(marking)
  })
}

test "an examiner whose role is taken away can't go on marking" {
  play(() => {
    cup = at_stations()
    cup.chief.send(Server.people.set_role(cup.eve.id, :student))
    expect cup.mark(cup.eve, cup.ann, cup.injection, 40) fails e and e.kind is :forbidden
  })
}

test "nobody is marked before the stations open" {
  play(() => {
    cup = at_demonstration()
    cup.mark_demonstration(cup.eve, 34)
    expect cup.mark(cup.eve, cup.ann, cup.injection, 40) fails e
      and e.message == "The stations haven't opened yet."
  })
}

test "a mark needs a competing student, the station's own steps, and to be within the maximum" {
  play(() => {
    cup = at_stations()
    (eve, station) = (cup.eve, cup.injection)
    cup.chief.send(Server.students.set_withdrawn(cup.id, cup.bo.id, true))
    expect cup.mark(eve, cup.bo, station, 40) fails e and e.message == "bo has been withdrawn."
    expect cup.mark(eve, cup.sam, station, 40) fails e and e.kind is :not_found
    expect cup.mark(eve, cup.ann, station, 51) fails e and e.message == "The maximum is 50."
    expect cup.mark(eve, cup.ann, station, 40, missed: ["Washes hands"]) fails e
      and e.message.contains("safety steps")
    expect own_sheet(cup, eve) is none
  })
}

test "of two examiners who mark a student at once, one is told that the other has" {
  play(() => {
    cup = at_stations()
    examiners = [cup.eve, cup.sam]
    marking = cup.marking(cup.ann, cup.injection, 40)
    replies =
      simulate(only: [], () => tasks.map_index(2, i => examiners[i].client.post_call(marking)))
    expect replies.count(reply => reply.contains("Another examiner has already marked ann")) == 1
    for i, examiner in examiners {
      expect (own_sheet(cup, examiner) is not none) == (replies[i].status() == 200)
    }
  })
}

test "a mark isn't overwritten by a colleague, or from a screen that's out of date" {
  play(() => {
    cup = at_stations()
    cup.mark(cup.eve, cup.ann, cup.injection, 40)
    expect cup.mark(cup.eve, cup.ann, cup.injection, 10) fails e and e.code == "changed_elsewhere"
    change = Edit.of<SheetForm?>(SheetForm { mark: 40 }, SheetForm { mark: 10 })
    expect cup.sam.client.send(
      Server.marking.save(cup.turn(cup.ann, cup.injection), change)
    ) fails e and e.message.contains("Another examiner")
    expect own_sheet(cup, cup.eve)?.mark == 40
  })
}

test "a mark that's sent again is saved, even if the server crashes or its disk fails" {
  set_time_limit(5m)
  play(() => {
    cup = at_stations()
    same_call = cup.eve.client.with_header("idempotency-key", "first-mark")
    marking = cup.marking(cup.ann, cup.injection, 40)
    _ = simulate(() => same_call.post_call(marking))
    _ = same_call.send(marking)
    expect own_sheet(cup, cup.eve)?.mark == 40
  })
}

// ## Through the page

test "an examiner finds a student by number, marks them, and corrects the mark" with test_tabs {
  play(() => {
    cup = at_stations()
    cup.mark(cup.sam, cup.cy, cup.injection, 12)
    tab = cup.open(cup.eve.client)
    expect tab.texts(css(".link-card p")) == ["1 of 3 marked", "0 of 3 marked"]
    tab.click("Injection")
    expect tab.texts(css(".queue b")) == ["ann", "bo"]
    tab.type("Name or number", "1")
    tab.click(css(".queue a"))
    tab.click("Bins the needle")
    tab.type("Mark, out of 50", "60")
    tab.click("Save mark")
    expect tab.is_visible("The maximum is 50.")
    tab.type("Mark, out of 50", "40")
    tab.click("Save mark")
    expect own_sheet(cup, cup.eve) == SheetForm { mark: 40, missed_steps: ["Bins the needle"] }
    expect tab.texts(css(".queue b")) == ["bo"] and tab.is_visible("Waiting (1)")

    tab.click("Marked (2)")
    expect tab.texts(css(".queue .badge, .queue strong, .queue small"))
      == ["Missed 1", "40", "By a colleague"]
    tab.click(css(".queue li:first-child a"))
    tab.click("Bins the needle")
    tab.click("Save mark")
    expect own_sheet(cup, cup.eve) == SheetForm { mark: 40 }
  })
}

test "an examiner is told if a colleague marks the student whose sheet they have open"
    with test_tabs {
  play(() => {
    cup = at_stations()
    tab = cup.open_sheet(cup.eve, cup.ann)
    cup.mark(cup.sam, cup.ann, cup.injection, 12)
    wait(2s)
    expect tab.is_visible("Already marked") and not tab.is_visible("Save mark")
  })
}

test "a student sees which of their own stations are done" with test_tabs {
  play(() => {
    cup = at_stations()
    cup.mark(cup.eve, cup.ann, cup.dressing(), 40)
    cup.mark(cup.eve, cup.bo, cup.injection, 40)
    tab = cup.open(cup.ann.client)
    expect tab.is_visible("Stations done: 1 of 2") and tab.texts(css(".done p")) == ["Dressing"]
  })
}

test "a ticked step isn't lost if the chief moves its examiner away and back" with test_tabs {
  play(() => {
    cup = at_stations()
    tab = cup.open_sheet(cup.eve, cup.ann)
    tab.click("Bins the needle")
    for is_posted in [false, true] {
      cup.post(cup.eve, cup.injection, is_posted)
      wait(3s)
    }

    expect tab.is_checked("Bins the needle")
  })
}

type Interruption =
  | moved
  | withdrawn
  | demoted
  | marked_by_mistake
  | reload
  | look_at_queue
  | outage

type Interruptions = List<Interruption> where it.size <= 3

// Each takes Eve's sheet for Ann away, or her connection, and then gives it back.
fn interrupt(cup: Cup, tab: BrowserTab, interruption: Interruption) {
  for is_over in [false, true] {
    match (interruption, is_over) {
      (:moved, _) => cup.post(cup.eve, cup.injection, is_posted: is_over)
      (:withdrawn, _) =>
        cup.chief.send(Server.students.set_withdrawn(cup.id, cup.ann.id, not is_over))
      (:demoted, false) => cup.chief.send(Server.people.set_role(cup.eve.id, :student))
      (:demoted, true) => cup.chief.send(Server.people.set_role(cup.eve.id, :examiner))
      (:marked_by_mistake, false) => cup.mark(cup.sam, cup.ann, cup.injection, 12)
      (:marked_by_mistake, true) => cup.sam.client.send(
        cup.striking_out(cup.sam, cup.ann, SheetForm { mark: 12 }, :wrong_student)
      )
      (:reload, _) => tab.reload()
      (:look_at_queue, false) => tab.click(css("a.back"))
      (:look_at_queue, true) => tab.click(css(".queue li:first-child a"))
      (:outage, false) => tab.set_network(:offline)
      (:outage, true) => tab.set_network(:ok)
    }

    wait(45s)
  }
}

test "a sheet is saved as it was filled in, whatever comes between" (interruptions: Interruptions)
    with test_tabs {
  set_time_limit(5m)
  play(() => {
    cup = at_stations()
    tab = cup.open_sheet(cup.eve, cup.ann)
    tab.click("Bins the needle")
    tab.type("Mark, out of 50", "40")
    tab.type("Feedback for the student", "Gentle")
    for interruption in interruptions { interrupt(cup, tab, interruption) }
    tab.click("Save mark")
    expect own_sheet(cup, cup.eve)
      == SheetForm { mark: 40, missed_steps: ["Bins the needle"], feedback: "Gentle" }
  })
}

test "a kept tick doesn't turn up for another student, or in a retake" with test_tabs {
  play(() => {
    cup = at_stations()
    tab = cup.open_sheet(cup.eve, cup.ann)
    anns_sheet = tab.address()
    tab.click("Bins the needle")
    tab.click(css("a.back"))
    tab.click(css(".queue li:last-child a"))
    expect not tab.is_checked("Bins the needle")

    tab.visit(anns_sheet)
    tab.type("Mark, out of 50", "40")
    tab.click("Save mark")
    expect own_sheet(cup, cup.eve) == SheetForm { mark: 40, missed_steps: ["Bins the needle"] }
    tab.visit(anns_sheet)
    tab.click("Strike out this mark")
    tab.click("Retake")
    tab.type("Reason", "The dummy broke")
    tab.click("Strike out")
    tab.reload()
    expect not tab.is_checked("Bins the needle") and tab.value("Mark, out of 50") == ""
  })
}
