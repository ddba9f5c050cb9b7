import calls { Edit }
import tasks
import test_tabs { css }
import server/scenarios
import ../share/section { Section }
import ./cup { at_demonstration, finish_demonstration, mark_everyone, prepared }
import ./heat
import ./main { play }
import ./rows { UserName }
import ./scene { Actor, Cup }
import ./turns { SheetForm }

with scenarios

test "a student enters, is given the next number, and leaves" with test_tabs {
  play(() => {
    cup = prepared()
    tab = cup.open(Actor("dee").client)
    tab.click("Enter this contest")
    expect tab.is_visible("You're number 4")
    tab.click("Leave")
    expect tab.is_visible("Entries are open")
    expect cup.chief.send(Server.students.list(cup.id)).size == 3
  })
}

test "a student who enters after another has left gets a number that nobody has" {
  play(() => {
    (cup, di) = (heat.prepared(), Actor("di"))
    cup.cy.client.send(Server.students.enter(cup.id))
    cup.ann.client.send(Server.students.leave(cup.id))
    di.client.send(Server.students.enter(cup.id))
    entered = cup.chief.send(Server.students.list(cup.id))
    expect entered.map(it => "{it.name} {it.number}") == ["bo 2", "cy 3", "di 4"]
  })
}

test "a chief enters one student and withdraws another, who can't undo that" with test_tabs {
  play(() => {
    (cup, _) = (prepared(), Actor("dee"))
    tab = cup.open(cup.chief, "/students")
    tab.type("Choose students to enter", "de")
    tab.click("dee (dee@example.com)")
    tab.click("Enter students")
    tab.click("Withdraw bo #2")
    expect tab.texts(css(".person b")) == ["ann", "bo", "cy", "dee"]
    expect tab.texts(css("td .status")) == ["Competing", "Withdrawn", "Competing", "Competing"]
    expect tab.is_visible("3 competing, 1 withdrawn")

    bo = cup.bo.client
    expect bo.send(Server.students.leave(cup.id)) fails e and e.message.contains("withdrawn you")
    expect bo.send(Server.students.enter(cup.id)) fails e and e.message.contains("already in")
    expect bo.send(Server.students.set_withdrawn(cup.id, cup.bo.id, false)) fails e
      and e.kind is :forbidden
  })
}

test "an examiner can't be entered, or enter a student" {
  play(() => {
    (cup, ida, dee) = (prepared(), Actor("ida", :examiner), Actor("dee"))
    expect ida.client.send(Server.students.enter(cup.id)) fails e and e.kind is :forbidden
    expect cup.chief.send(Server.students.add(cup.id, [ida.id])) fails e
      and e.message == "ida isn't a student."
    expect cup.eve.client.send(Server.students.add(cup.id, [dee.id])) fails e
      and e.kind is :forbidden
  })
}

test "students who enter at the same moment get different numbers" {
  play(() => {
    cup = prepared()
    late = ["dee", "fay", "gus"].map(name => Actor(name).client)
    simulate(only: [], () => {
      _ = tasks.map_index(late.size, i => late[i].post_call(Server.students.enter(cup.id)))
    })

    entered = cup.chief.send(Server.students.list(cup.id))
    expect entered.map(student => student.number) == [1, 2, 3, 4, 5, 6]
  })
}

fn fully_marked_with_bo_as(name: UserName) -> Cup {
  cup = at_demonstration()
  _ = cup.bo.client.send(Server.account.rename(Edit.of<UserName>("bo", name)))
  finish_demonstration(cup)
  cup.advance()
  mark_everyone(cup)
  cup
}

test "a chief can tell which of two namesakes was struck out, and is awaited" with test_tabs {
  play(() => {
    cup = fully_marked_with_bo_as("ann")
    cup.sam.client.send(cup.striking_out(cup.sam, cup.bo, SheetForm { mark: 37 }, :retake, "Ill"))
    expect cup.open(cup.chief).is_visible("Waiting for ann #2")
    expect cup.open(cup.chief, "/standings").texts(css(".corrections li p"))
      == ["ann #2 at Injection: 37 → struck out as “Retake” (Ill)"]
  })
}

test "no screen of a chief's has a line or a button that names a student without their number"
    with test_tabs {
  set_time_limit(2m)
  play(() => {
    cup = fully_marked_with_bo_as("Zed")
    cup.sam.client.send(cup.striking_out(cup.sam, cup.bo, SheetForm { mark: 37 }, :retake, "Ill"))
    paths: List<Text> = [""]
    for path in paths + Section.all.map(section => "/{section.name}") {
      tab = cup.open(cup.chief, path)
      for line in tab.texts(css("main p, main small")) {
        expect line.contains("Zed") == line.contains("Zed #2")
      }

      expect tab.count(css("button[aria-label*='Zed']"))
        == tab.count(css("button[aria-label*='Zed #2']"))
    }
  })
}
