import calls { Edit }
import test_tabs { css, in_row }
import server/scenarios { wait }
import ./contests { details_of }
import ./cup { fully_marked }
import ./demonstration
import ./heat
import ./jury
import ./main { play }
import ./panel
import ./people
import ./progress
import ./rows { UserName }
import ./scene { Actor, Cup, column, lapse }
import ./standings
import ./account

with scenarios

fn raw_marks(cup: Cup, student: Actor) -> List<Int> {
  lines = cup.chief.send(Server.standings.of_student(cup.id, student.id)).lines
  lines.flat_map(line => line.score.marks.map(it => Int(it.raw)))
}

fn logged(cup: Cup) -> List<LogEntry> {
  copy cup.chief.send(Server.corrections.log(cup.id)).entries
}

test "a chief reads a student's marks, strikes one out, and sees each correction" with test_tabs {
  play(() => {
    cup = fully_marked()
    cys = SheetForm { mark: 49, missed_steps: ["Washes hands"] }
    change = Edit.of<SheetForm?>(cys, SheetForm { mark: 44 })
    _ = cup.eve.client.send(Server.marking.save(cup.turn(cup.cy, cup.dressing()), change))

    tab = cup.open(cup.chief, "/standings")
    tab.click("bo")
    expect tab.texts(css(".stats dd")) == ["69 of 100", "68 of 100", "0"]
    expect tab.texts(css(".sum dd")) == ["37", "+5", "42", "31", "−4", "27"]
    tab.click(in_row("Marked by sam", "Strike out this mark"))
    tab.click("Retake")
    tab.type("Reason", "The dummy broke")
    tab.click("Strike out")
    expect tab.texts(css("h3")) == ["Dressing"]

    tab.click("Standings")
    expect column(tab, 7) == ["90", "67", "27"]
    expect tab.texts(css(".corrections li p")) == [
      "bo #2 at Injection: 37 → struck out as “Retake” (The dummy broke)",
      "cy #3 at Dressing: 49 (missed: Washes hands) → 44",
    ]
  })
}

test "an examiner strikes out their own mark, and a colleague can then give one" with test_tabs {
  play(() => {
    cup = fully_marked()
    tab = cup.open_sheet(cup.eve, cup.ann)
    tab.click("Strike out this mark")
    tab.click("Wrong student")
    tab.type("Reason", "That was Bo")
    tab.click("Strike out")
    expect tab.value("Mark, out of 50") == ""
    cup.mark(cup.sam, cup.ann, cup.injection, 20)
  })
}

test "a mark isn't struck out by its student, by a colleague, or unseen" {
  play(() => {
    cup = fully_marked()
    striking = cup.striking_out(cup.eve, cup.ann, SheetForm { mark: 42 })
    expect cup.ann.client.send(striking) fails e and e.kind is :forbidden
    expect cup.sam.client.send(striking) fails e and e.kind is :not_found
    stale = cup.striking_out(cup.eve, cup.ann, SheetForm { mark: 4 })
    expect cup.chief.send(stale) fails e and e.code == "changed_elsewhere"
    expect cup.chief.send(Server.corrections.log(cup.id)).entries.is_empty()
    expect cup.eve.client.send(Server.corrections.log(cup.id)) fails e and e.kind is :forbidden
  })
}

test "a late strike-out of one examiner's mark leaves a colleague's equal mark" with test_tabs {
  play(() => {
    cup = fully_marked()
    office = cup.open(cup.chief, "/standings/{cup.bo.id}")
    office.click(in_row("Marked by sam", "Strike out this mark"))
    office.click("Wrong student")
    office.type("Reason", "Sam is his tutor")
    office.set_network(:late_request(10s))
    office.click("Strike out")

    phone = cup.open_sheet(cup.sam, cup.bo)
    phone.click("Strike out this mark")
    phone.click("Wrong student")
    phone.type("Reason", "I'm his tutor")
    phone.click("Strike out")
    cup.mark(cup.eve, cup.bo, cup.injection, 37)
    wait(30s)
    lines = cup.chief.send(Server.standings.of_student(cup.id, cup.bo.id)).lines
    expect lines.flat_map(line => line.markers.map(it => copy it.name)) == ["eve", "eve"]
  })
}

test "an examiner who has been moved can't strike out a mark until they're posted there again" {
  play(() => {
    cup = heat.at_stations()
    cup.mark(cup.eve, cup.ann, cup.injection, 80)
    cup.post(cup.eve, cup.injection, is_posted: false)
    striking = cup.striking_out(cup.eve, cup.ann, SheetForm { mark: 80 }, :retake)
    expect cup.eve.client.send(striking) fails e and e.kind is :forbidden
    expect raw_marks(cup, cup.ann) == [80] and logged(cup).is_empty()

    cup.post(cup.eve, cup.injection)
    cup.eve.client.send(striking)
    expect raw_marks(cup, cup.ann).is_empty() and logged(cup).size == 1
  })
}

// ## Where several examiners mark

test "a strike-out removes only its own mark and ticks, and the form says so" with test_tabs {
  play(() => {
    (cup, lee) = jury.at_stations()
    cup.mark(cup.eve, cup.bo, cup.injection, 80, missed: ["Checks identity"])
    cup.mark(cup.sam, cup.bo, cup.injection, 70)
    phone = cup.open_sheet(cup.eve, cup.bo)
    phone.click("Strike out this mark")
    expect phone.has_text(css("dialog"), "This removes only this mark and its ticks")
    expect phone.has_text(css("dialog"), "A retake needs a chief examiner.")
    phone.click("Wrong student")
    phone.type("Reason", "I'm his tutor")
    phone.click("Strike out")

    office = cup.open(cup.chief, "/standings")
    expect raw_marks(cup, cup.bo) == [70] and column(office, 4) == ["", "1 of 2"]
    cup.mark(lee, cup.bo, cup.injection, 83)
    wait(2s)
    expect cup.places()[0] == "1 bo 76.5 81.5" and column(office, 3)[0] == "Safe"
    expect cup.log_lines() == [
      "bo #2 at Injection: eve's 80 (missed: Checks identity) → struck out as “Wrong student” (I'm his tutor)",
    ]
  })
}

test "a strike-out there isn't a retake, or of a colleague's mark" {
  play(() => {
    cup = jury.with_disputed_lapse()
    for client in [cup.eve.client, cup.chief] {
      expect client.send(cup.striking_out(cup.eve, cup.ann, lapse, :retake)) fails e
        and e.kind is :forbidden
    }

    expect cup.sam.client.send(cup.striking_out(cup.eve, cup.ann, lapse)) fails e
      and e.code == "changed_elsewhere"
    expect raw_marks(cup, cup.ann) == [90, 76] and logged(cup).is_empty()

    sams = cup.striking_out(cup.sam, cup.ann, SheetForm { mark: 76 })
    cup.chief.send(sams)
    expect cup.chief.send(sams) fails e and e.code == "changed_elsewhere"
    expect raw_marks(cup, cup.ann) == [90]
  })
}

// ## A long log

// Eve raises Ann's mark and puts it back, which logs two corrections.
fn waver(cup: Cup) {
  (low, high) = (SheetForm { mark: 42 }, SheetForm { mark: 43, feedback: "Hm. ".repeat(250) })
  for change in [Edit.of<SheetForm?>(low, high), Edit.of<SheetForm?>(high, low)] {
    _ = cup.eve.client.send(Server.marking.save(cup.turn(cup.ann, cup.injection), change))
  }
}

test "the standings come with the newest corrections, and the chief can reach the rest"
    with test_tabs {
  set_time_limit(2m)
  play(() => {
    cup = fully_marked()
    cup.chief.send(cup.striking_out(cup.sam, cup.bo, SheetForm { mark: 37 }, :retake, "First"))
    for _ in 0..25 { waver(cup) }
    tab = cup.open(cup.chief, "/standings")
    expect tab.count(css(".corrections li")) == 50

    tab.click("Older corrections")
    expect tab.count(css(".corrections li")) == 1
    expect tab.has_text(css(".corrections li"), "struck out as “Retake” (First)")
    expect not tab.is_visible("Older corrections")
    tab.click("Newest corrections")
    expect tab.count(css(".corrections li")) == 50
  })
}

// What a student or an examiner can do any number of times. Each ends where it began.
type Fidget = waver | strike_out | enter_and_leave | rename

fn fidget(cup: Cup, open_contest_id: Text, kind: Fidget) {
  match kind {
    :waver => waver(cup)
    :strike_out => {
      cup.sam.client.send(cup.striking_out(cup.sam, cup.bo, SheetForm { mark: 37 }, :wrong_student))
      cup.mark(cup.sam, cup.bo, cup.injection, 37)
    }
    :enter_and_leave => {
      cup.ann.client.send(Server.students.enter(open_contest_id))
      cup.ann.client.send(Server.students.leave(open_contest_id))
    }
    :rename => for change in [Edit.of<UserName>("ann", "amy"), Edit.of<UserName>("amy", "ann")] {
      _ = cup.ann.client.send(Server.account.rename(change))
    }
  }
}

fn sizes_sent_to_chief(cup: Cup, id: Text) -> List<Int> {
  replies = [
    cup.chief.post_call(Server.contests.list()),
    cup.chief.post_call(Server.corrections.log(id)),
    cup.chief.post_call(Server.demonstration.of_contest(id)),
    cup.chief.post_call(Server.panel.list(id)),
    cup.chief.post_call(Server.people.list()),
    cup.chief.post_call(Server.progress.of_contest(id)),
    cup.chief.post_call(Server.standings.list(id)),
    cup.chief.post_call(Server.students.list(id)),
  ]

  replies.map(reply => Int(reply.body.size))
}

test "nothing that someone repeats makes a chief's screens keep growing" {
  set_time_limit(2m)
  kind = Fidget.all[each(0..Fidget.all.size)]
  play(() => {
    cup = fully_marked()
    shield = cup.chief.send(Server.contests.start(details_of("Shield")))
    var sizes = List<List<Int>>()

    // The count of corrections has as many digits after each round.
    for round in [55, 20] {
      for _ in 0..round { fidget(cup, shield, kind) }
      sizes.push(sizes_sent_to_chief(cup, cup.id) + sizes_sent_to_chief(cup, shield))
    }

    expect sizes[0] == sizes[1]
  })
}
