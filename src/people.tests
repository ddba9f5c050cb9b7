import tasks
import test_tabs
import server/scenarios { TestClient, anonymous, checkpoint }
import ./account { joined, mailed_code, signed_in }
import ./cup { at_demonstration, finish_demonstration, mark_everyone, prepared }
import ./main { play }
import ./people
import ./reset
import ../share/roles { Role }
import ./panel { Post }
import ./demonstration
import ./scene { column }
import ./students
import ./results

// Returns someone whom the chief has invited, and their account's id.
pub fn invited(name: Str, role: Role = :student) -> (TestClient, Text) {
  (chief, since) = (signed_in("chief"), checkpoint())
  chief.send(Server.people.invite(name, "{name}@example.com", role))
  anonymous().send(Server.reset.set_password(mailed_code(name, since), "a-password"))
  (signed_in(name), id_of(chief, name))
}

fn id_of(staff: TestClient, name: Str) -> Text {
  everyone = staff.send(Server.people.list())
  copy (everyone.first_where(it => it.email == "{name}@example.com") else panic("not listed")).id
}

test "a chief invites another, demotes them, and disables them" with scenarios, test_tabs {
  play(() => {
    (office, since) = (signed_in("chief").open_tab("/account"), checkpoint())
    office.click("People")
    office.click("Invite someone")
    office.type("Their name", "ann")
    office.type("Their email", "ann@example.com")
    office.type("Their role", "chief")
    office.click("Invite")
    anonymous().send(Server.reset.set_password(mailed_code("ann", since), "a-password"))

    ann = signed_in("ann")
    expect ann.send(Server.people.list()).size == 2
    office.click("Change ann@example.com")
    office.click("Make examiner")
    expect ann.send(Server.people.list()) fails e and e.kind is :forbidden
    office.click("Change ann@example.com")
    office.click("Disable")
    expect column(office, 3) == ["Examiner", "Chief examiner"]
    expect column(office, 4) == ["Disabled", "Active"]
    expect ann.send(Server.people.list()) fails e and e.kind is :signed_out
  })
}

test "an examiner can't invite anyone, give a role or disable an account" with scenarios {
  play(() => {
    ((ann, _), _) = (invited("ann", :examiner), invited("bo"))
    inviting = Server.people.invite("cy", "cy@example.com", :student)
    expect ann.send(inviting) fails e and e.kind is :forbidden
    for person in signed_in("chief").send(Server.people.list()) {
      expect ann.send(Server.people.set_role(person.id, :chief)) fails e and e.kind is :forbidden
      expect ann.send(Server.people.set_disabled(person.id, true)) fails e and e.kind is :forbidden
    }
  })
}

test "a chief can disable another, even the first, but not themselves" with scenarios {
  play(() => {
    ((ann, ann_id), first) = (invited("ann", :chief), signed_in("chief"))
    ann.send(Server.people.set_disabled(id_of(ann, "chief"), true))
    expect first.send(Server.people.list()) fails e and e.kind is :signed_out
    expect ann.send(Server.people.set_disabled(ann_id, true)) fails e and e.kind is :forbidden
  })
}

test "of two chiefs who remove each other at once, one is left" with scenarios {
  play(() => {
    (chiefs, is_disabling) = ([invited("ann", :chief), invited("bo", :chief)], each(true, false))
    replies = simulate(only: [], () => tasks.map_index(2, i => {
      other_id = chiefs[1 - i].1
      chiefs[i].0.post_call(
        if is_disabling {
          Server.people.set_disabled(other_id, true)
        } else {
          Server.people.set_role(other_id, :student)
        }
      )
    }))

    expect replies.count(reply => reply.status() == 200) == 1
  })
}

test "someone who was disabled after the chief chose them isn't added to a contest" with scenarios {
  play(() => {
    (cup, (_, ida_id), (_, dee_id)) = (prepared(), invited("ida", :examiner), invited("dee"))
    for id in [ida_id, dee_id] { cup.chief.send(Server.people.set_disabled(id, true)) }
    for call in [Server.panel.add(cup.id, [ida_id]), Server.students.add(cup.id, [dee_id])] {
      expect cup.chief.send(call) fails e and e.message.contains("account is disabled")
    }
  })
}

// ## Cancelling an invitation

// Invites someone who doesn't accept yet. Returns their account's id, and the code in their link.
fn invite_only(name: Str, role: Role) -> (Text, Text) {
  (chief, since) = (signed_in("chief"), checkpoint())
  chief.send(Server.people.invite(name, "{name}@example.com", role))
  (id_of(chief, name), mailed_code(name, since))
}

test "a cancelled invitation's link is dead, and its role doesn't go with the address"
    with scenarios, test_tabs {
  play(() => {
    (_, code) = invite_only("ida", :chief)
    office = signed_in("chief").open_tab("/people")
    office.click("Change ida@example.com")
    office.click("Cancel invitation")
    expect column(office, 2) == ["chief@example.com"]
    expect anonymous().send(Server.reset.set_password(code, "a-password")) fails _
    expect joined("ida").send(Server.account.me()).role is :student
  })
}

test "only a chief cancels an invitation, and not once it's been accepted" with scenarios {
  play(() => {
    ((eve, eve_id), (ida_id, _)) = (invited("eve", :examiner), invite_only("ida", :student))
    expect eve.send(Server.people.withdraw(ida_id)) fails e and e.kind is :forbidden
    expect signed_in("chief").send(Server.people.withdraw(eve_id)) fails e and e.code == "in_use"
    expect signed_in("chief").send(Server.people.list()).size == 3
  })
}

test "an invitation isn't both accepted and cancelled at once" with scenarios {
  play(() => {
    ((id, code), chief) = (invite_only("ida", :examiner), signed_in("chief"))
    replies = simulate(only: [], () => tasks.map_index(2, i => {
      if i == 0 {
        anonymous().post_call(Server.reset.set_password(code, "a-password"))
      } else {
        chief.post_call(Server.people.withdraw(id))
      }
    }))

    expect replies.count(reply => reply.status() == 200) == 1
    expect chief.send(Server.people.list()).any(it => it.id == id) == (replies[0].status() == 200)
  })
}

test "a cancelled examiner doesn't count as their station's examiner" with scenarios {
  play(() => {
    (cup, (id, _)) = (prepared(), invite_only("ida", :examiner))
    cup.chief.send(Server.panel.add(cup.id, [id]))
    post = Post { contest_id: cup.id, examiner_id: id, station_id: cup.dressing() }
    cup.chief.send(Server.panel.set_posted(post, true))
    cup.post(cup.eve, cup.dressing(), is_posted: false)
    cup.chief.send(Server.people.withdraw(id))
    expect cup.advance() fails e and e.message.contains("Post an examiner at every station")
  })
}

test "a cancelled examiner holds up the stations until the chief takes them off"
    with scenarios, test_tabs {
  play(() => {
    (cup, (id, _)) = (at_demonstration(), invite_only("ida", :examiner))
    cup.chief.send(Server.panel.add(cup.id, [id]))
    cup.chief.send(Server.people.withdraw(id))
    for examiner in [cup.eve, cup.sam] { cup.mark_demonstration(examiner, 30) }
    expect cup.open(cup.chief).is_visible("Waiting for ida")
    expect cup.advance() fails e and e.message.contains("Have every examiner mark")

    // A second invitation makes a new account, which doesn't get the old one's part.
    (ida, _) = invited("ida", :examiner)
    expect ida.send(Server.demonstration.enter_mark(cup.id, 30)) fails e and e.kind is :forbidden

    tab = cup.open(cup.chief, "/panel")
    tab.click("Remove ida")
    tab.click("Take off")
    expect cup.chief.send(Server.panel.add(cup.id, [id])) fails e and e.kind is :not_found
    cup.set_true_mark(30)
    cup.advance()
  })
}

test "a cancelled student holds up the release until the chief withdraws them"
    with scenarios, test_tabs {
  play(() => {
    (cup, (id, _)) = (at_demonstration(), invite_only("dee", :student))
    cup.chief.send(Server.students.add(cup.id, [id]))
    finish_demonstration(cup)
    cup.advance()
    mark_everyone(cup)
    cup.chief.send(Server.people.withdraw(id))
    expect cup.open(cup.chief).is_visible("Waiting for dee #4")
    expect cup.advance() fails e and e.message.contains("Finish marking at Injection (3 of 4)")

    cup.open(cup.chief, "/students").click("Withdraw dee #4")
    cup.advance()
    reading = Server.results.of_contest(cup.id)
    expect cup.ann.client.send(reading).mine?.placing?.out_of == 3

    // Whoever takes the address next doesn't get the old account's report.
    expect joined("dee").send(reading) fails e and e.kind is :forbidden
  })
}
