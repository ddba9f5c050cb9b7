import calls { Edit }
import test_tabs { css }
import server/scenarios { TestClient, kill, start }
import ./contests { details_of }
import ./cup { at_demonstration, finish_demonstration, fully_marked, mark_everyone }
import ./corrections
import ./demonstration
import ./heat
import ./main { play }
import ./marking
import ./panel
import ./people
import ./progress
import ./results
import ./scene { Cup, column }
import ./standings
import ./students
import ./turns { SheetForm }

with scenarios

test "a winner's new name shows on their account and in a new contest, but not in the results"
    with test_tabs {
  play(() => {
    cup = heat.at_stations()
    cup.mark(cup.eve, cup.ann, cup.injection, 80)
    cup.mark(cup.eve, cup.bo, cup.injection, 90)
    cup.bo.rename("ann")
    cup.advance()
    cup.bo.rename("Zed")
    kill()
    start([])

    expect cup.open(cup.ann.client).texts(css(".podium .place, .podium b"))
      == ["1st", "bo", "2nd", "ann"]
    expect cup.open(cup.eve.client).texts(css(".podium .muted")) == ["#2", "#1"]
    expect column(cup.open(cup.chief, "/students"), 2) == ["ann@example.com", "bo@example.com"]
    office = cup.open(cup.chief, "/standings")
    expect office.texts(css("td b")) == ["bo", "ann"]
    office.click("Download")
    expect office.downloads()[0].text().replace("\"", "").lines()[1] == "1,2,bo,0,90,86,90,86"

    expect cup.bo.client.open_tab("/account").value("Name") == "Zed"
    shield = cup.chief.send(Server.contests.start(details_of("Shield")))
    cup.bo.client.send(Server.students.enter(shield))
    expect cup.chief.send(Server.students.list(shield)).map(it => copy it.name) == ["Zed"]
  })
}

// Dee hasn't accepted her invitation, so inviting her again gives her another name.
type Step = rename_student | rename_examiner | invite_again | release
type Steps = List<Step> where it.size <= 4

// The body of each reply about the contest.
fn replies_to(client: TestClient, cup: Cup) -> List<Text> {
  sent = [
    client.post_call(Server.corrections.log(cup.id)),
    client.post_call(Server.demonstration.of_contest(cup.id)),
    client.post_call(Server.marking.my_queues(cup.id)),
    client.post_call(Server.marking.queue(cup.id, cup.injection)),
    client.post_call(Server.panel.list(cup.id)),
    client.post_call(Server.progress.of_contest(cup.id)),
    client.post_call(Server.results.of_contest(cup.id)),
    client.post_call(Server.standings.list(cup.id)),
    client.post_call(Server.standings.of_student(cup.id, cup.bo.id)),
    client.post_call(Server.students.list(cup.id)),
  ]

  sent.map(reply => copy reply.body)
}

fn replies(cup: Cup) -> List<Text> {
  [cup.chief, cup.eve.client, cup.ann.client].flat_map(client => replies_to(client, cup))
}

fn expect_fixed_names(steps: [Step]) {
  play(() => {
    cup = at_demonstration()
    cup.chief.send(Server.people.invite("dee", "dee@example.com", :student))
    dee = copy cup.chief.send(Server.people.outside(cup.id))[0]
    cup.chief.send(Server.students.add(cup.id, [dee.id]))
    cup.chief.send(Server.students.set_withdrawn(cup.id, dee.id, true))
    finish_demonstration(cup)
    cup.advance()
    mark_everyone(cup)
    correcting = Edit.of<SheetForm?>(SheetForm { mark: 31 }, SheetForm { mark: 32 })
    _ = cup.eve.client.send(Server.marking.save(cup.turn(cup.bo, cup.dressing()), correcting))

    for i, step in steps {
      before = replies(cup)
      match step {
        :rename_student => cup.bo.rename("Zed {i}")
        :rename_examiner => cup.eve.rename("Zed {i}")
        :invite_again => cup.chief.send(Server.people.invite("Zed {i}", dee.email, :student))
        :release => _ = cup.chief.post_call(Server.progress.advance(cup.id, cup.decision()))
      }

      after = replies(cup)
      expect step is :release or after == before
      expect not after.any(reply => reply.contains("Zed"))
    }
  })
}

test "once the stations open, no new name changes any reply about the contest" (steps: Steps) {
  set_time_limit(5m)
  expect_fixed_names(steps)
}

test "no way to a new name changes a reply, before the release or after it" {
  step = each(Step.rename_student, Step.rename_examiner, Step.invite_again)
  expect_fixed_names(if each(true, false) { [step, :release, step] } else { [:release, step] })
}

test "no reply to an examiner or a student has a student's email address" {
  play(() => {
    cup = fully_marked()
    cup.advance()
    for client in [cup.chief, cup.eve.client, cup.ann.client] {
      has_address = replies_to(client, cup).any(reply => reply.contains("bo@example.com"))
      expect has_address == (client == cup.chief)
    }
  })
}
