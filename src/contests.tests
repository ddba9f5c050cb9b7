import test_tabs { css, open_tab }
import server/scenarios { anonymous, kill, wait }
import ./account { join_by_form, joined, signed_in }
import ./main { play }
import ./people { invited }

with scenarios

pub fn details_of(title: Title, day: Str = "2027-03-12") -> Details {
  Details { title, date: time.Date.parse(day) else panic("that's a date"), maximum: 50 }
}

test "a chief examiner starts a contest, and is told of a mistake" with test_tabs {
  play(() => {
    tab = signed_in("chief").open_tab("/")
    tab.click("New contest")
    tab.type("Title", "Spring Cup")
    tab.type("Date", "2027-03-12")
    tab.type("Maximum mark", "0")
    tab.click("Create contest")
    expect tab.is_visible("Choose a whole number from 1 to 1,000.")
    tab.type("Maximum mark", "50")
    tab.click("Create contest")
    tab.visit("/")
    expect tab.is_visible("Spring Cup") and tab.is_visible("You're a chief examiner.")
  })
}

test "a student sees each contest as it's added, with the latest first" with test_tabs {
  play(() => {
    (chief, tab) = (signed_in("chief"), open_tab("/"))
    join_by_form(tab, "ann")
    expect tab.is_visible("There are no contests yet. A chief examiner can start one.")
    expect not tab.is_visible("New contest")
    _ = chief.send(Server.contests.start(details_of("Spring", day: "2027-03-12")))
    _ = chief.send(Server.contests.start(details_of("Autumn", day: "2027-10-01")))
    _ = chief.send(Server.contests.start(details_of("Winter", day: "2026-12-01")))
    wait(2s)
    expect tab.texts(css(".link-card h2")) == ["Autumn", "Spring", "Winter"]
  })
}

test "only a chief examiner starts a contest, and a visitor sees none" {
  play(() => {
    for person in [joined("ann"), invited("eve", :examiner).0] {
      expect person.send(Server.contests.start(details_of("Mine"))) fails e and e.kind is :forbidden
    }

    expect anonymous().send(Server.contests.list()) fails e and e.kind is :signed_out
  })
}

test "a contest is started once, even if the call is sent again after a restart" {
  play(() => {
    chief = signed_in("chief")
    same_call = chief.with_header("idempotency-key", "k1")
    id = same_call.send(Server.contests.start(details_of("Spring")))
    kill()
    scenarios.start([])
    expect same_call.send(Server.contests.start(details_of("Spring"))) == id
    expect chief.send(Server.contests.list()).size == 1
  })
}

test "a chief edits a contest, and then deletes it" with test_tabs {
  play(() => {
    chief = signed_in("chief")
    tab = chief.open_tab("/contests/{chief.send(Server.contests.start(details_of("Spring")))}")
    tab.click("Contest menu")
    tab.click("Edit details")
    tab.type("Maximum mark", "20")
    tab.click("Save")
    expect tab.is_visible("Friday, March 12, 2027 · Marked out of 20")
    tab.click("Contest menu")
    tab.click("Delete contest")
    tab.click("Delete")
    expect tab.address() == "/" and tab.count(css(".link-card")) == 0
  })
}

test "another chief examiner has to join a contest to change it" with test_tabs {
  play(() => {
    (chief, carl, ann) = (signed_in("chief"), invited("carl", :chief).0, joined("ann"))
    id = chief.send(Server.contests.start(details_of("Spring")))
    renaming = Server.contests.update(id, Edit.of(details_of("Spring"), details_of("Summer")))
    for person in [copy carl, copy ann] {
      seen = Seen.of(person.send(Server.contests.one(id)).details)
      expect person.send(renaming) fails e and e.kind is :forbidden
      expect person.send(Server.contests.delete(id, seen)) fails e and e.kind is :forbidden
    }

    expect ann.send(Server.contests.join_as_chief(id)) fails e and e.kind is :forbidden
    carl.open_tab("/contests/{id}").click("Join as a chief")
    _ = carl.send(renaming)

    // The first chief's form still has the old title.
    stale = Edit.of(details_of("Spring"), details_of("Winter"))
    expect chief.send(Server.contests.update(id, stale)) fails e and e.code == "changed_elsewhere"
  })
}
