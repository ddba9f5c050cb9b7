import calls { Edit }
import test_tabs { css }
import server/scenarios { wait }
import ./account
import ./contests { Details, details_of }
import ./cup { at_demonstration, at_stations, finish_demonstration, prepared }
import ./demonstration
import ./heat
import ./jury
import ./main { play }
import ./people
import ./rows { Mark, UserName }
import ./scene { Actor, Cup }
import ./stations { StationForm, StationView }
import ./marking

with scenarios

test "the demonstration opens once every station has an examiner" with test_tabs {
  play(() => {
    cup = prepared()
    cup.post(cup.eve, cup.dressing(), is_posted: false)
    tab = cup.open(cup.chief)
    expect tab.texts(css(".done p")) == ["Add the stations"]
    expect tab.is_visible("Waiting for Dressing") and not tab.is_visible("Open the demonstration")
    expect cup.advance() fails e and e.message.contains("Post an examiner at every station")

    cup.post(cup.sam, cup.dressing())
    wait(2s)
    tab.click("Open the demonstration")
    tab.click("Go ahead")
    expect tab.texts(css("[aria-current=step]")) == ["Demonstration"]
  })
}

test "the stations don't open while one has only an examiner who can't mark" with test_tabs {
  play(() => {
    cup = at_demonstration()
    finish_demonstration(cup)
    tab = cup.open(cup.chief)
    cup.chief.send(
      each(
        Server.people.set_disabled(cup.eve.id, true),
        Server.people.set_role(cup.eve.id, :student),
      )
    )
    expect cup.advance() fails e and e.message.contains("Post an examiner at every station")
    wait(3s)
    expect tab.is_visible("Waiting for Dressing (eve can't mark now)")

    cup.post(cup.sam, cup.dressing())
    cup.advance()
  })
}

test "a station takes 1 to 5 examiners, and needs that many before it opens" with test_tabs {
  play(() => {
    (cup, _) = jury.with_true_mark()
    tab = cup.open(cup.chief, "/stations")
    tab.click("Edit Injection")
    for number in ["0", "6"] {
      tab.type("Examiners per performance", number)
      tab.click("Save")
      expect tab.is_visible("Choose a whole number from 1 to 5.")
      body = `{"contest_id":"ID","typed":{"title":"Drip","examiners":COUNT}}`
      adding = body.replace("ID", cup.id).replace("COUNT", number)
      expect cup.chief.post("/_calls/stations/add", adding).contains("from 1 to 5")
    }

    tab.type("Examiners per performance", "4")
    tab.click("Save")
    expect tab.is_visible("4 examiners mark each performance.")
    expect cup.advance() fails e and e.message.contains("Post enough examiners")
    tab.click("Overview")
    expect tab.is_visible("Waiting for Injection (3 of 4 examiners)")

    cup.set_examiners(3)
    cup.advance()
    expect cup.set_examiners(2) fails e and e.message.contains("opened")
  })
}

test "the demonstration waits for a station's number of examiners who can mark" with test_tabs {
  play(() => {
    (cup, lee) = jury.prepared(examiners: 3)
    cup.chief.send(Server.people.set_disabled(lee.id, true))
    expect cup.advance() fails e and e.message.contains("Post enough examiners")
    expect cup.open(cup.chief)
      .is_visible("Waiting for Injection (2 of 3 examiners; lee can't mark now)")

    cup.chief.send(Server.people.set_disabled(lee.id, false))
    cup.advance()
  })
}

test "a second press from a screen that's out of date doesn't skip a stage" {
  play(() => {
    cup = prepared()
    advancing = Server.progress.advance(cup.id, cup.decision())
    for person in [cup.eve, cup.ann] {
      expect person.client.send(advancing) fails e and e.kind is :forbidden
    }

    cup.chief.send(advancing)
    expect cup.chief.send(advancing) fails e and e.code == "changed_elsewhere"
  })
}

test "the stations don't open if a safety step went while the chief was confirming" with test_tabs {
  play(() => {
    cup = at_demonstration()
    finish_demonstration(cup)
    tab = cup.open(cup.chief)
    tab.click("Open the stations")
    dressing = copy cup.chief.send(Server.stations.list(cup.id))[1].form
    easing = Edit.of(dressing, StationForm { ..dressing, safety_steps: "" })
    _ = cup.chief.send(Server.stations.update(cup.id, cup.dressing(), easing))
    wait(each(0s, 5s))
    tab.click("Go ahead")
    expect cup.decision().value.stage is :demonstration

    wait(5s)
    tab.click("Open the stations")
    tab.click("Go ahead")
    expect cup.decision().value.stage is :stations
  })
}

test "once the demonstration opens, the maximum is fixed and the contest stays" {
  play(() => {
    (cup, saved) = (at_demonstration(), details_of("Spring Cup"))
    lowering = Server.contests.update(cup.id, Edit.of(saved, Details { ..saved, maximum: 10 }))
    expect cup.chief.send(lowering) fails e and e.message.contains("The maximum is fixed")
    expect cup.chief.send(Server.contests.delete(cup.id, Seen.of(saved))) fails e
      and e.message.contains("can't be deleted")
  })
}

test "once the stations open, they're fixed, and so are the panel and the entries" {
  play(() => {
    (cup, dee, ida) = (at_stations(), Actor("dee"), Actor("ida", :examiner))
    station = copy cup.chief.send(Server.stations.list(cup.id))[0]
    for call in [
      Server.stations.remove(cup.id, Seen.of(station)),
      Server.panel.add(cup.id, [ida.id]),
      Server.panel.remove(cup.id, cup.sam.id),
      Server.students.add(cup.id, [dee.id]),
    ] {
      expect cup.chief.send(call) fails e and e.message.contains("opened")
    }

    easy = StationForm { title: "Easy" }
    easing = Server.stations.update(cup.id, station.id, Edit.of(station.form, easy))
    expect cup.chief.send(easing) fails e and e.message.contains("opened")
    expect cup.chief.send(Server.stations.add(cup.id, easy)) fails e
      and e.message.contains("opened")
    expect dee.client.send(Server.students.enter(cup.id)) fails e and e.message.contains("closed")
    expect cup.ann.client.send(Server.students.leave(cup.id)) fails e
      and e.message.contains("closed")
  })
}

test "a contest is run as it was last prepared" {
  play(() => {
    (cup, saved) = (prepared(), details_of("Spring Cup"))
    raising = Edit.of(saved, Details { ..saved, maximum: 100 })
    _ = cup.chief.send(Server.contests.update(cup.id, raising))
    dressing = copy cup.chief.send(Server.stations.list(cup.id))[1]
    cup.chief.send(Server.stations.remove(cup.id, Seen.of(dressing)))
    cup.set_examiners(2)
    cup.cy.client.send(Server.students.leave(cup.id))

    heat.open_stations(cup)
    for examiner in [cup.eve, cup.sam] {
      expect examiner.client.send(Server.marking.my_queues(cup.id)).size == 1
      cup.mark(examiner, cup.ann, cup.injection, 80)
      cup.mark(examiner, cup.bo, cup.injection, 60)
    }

    cup.advance()
    expect cup.places() == ["1 ann 80 83", "2 bo 60 63"]
  })
}

test "a contest whose date has passed still moves on" {
  play(() => {
    cup = prepared()
    last_year = Edit.of(details_of("Spring Cup"), details_of("Spring Cup", day: "2026-03-12"))
    _ = cup.chief.send(Server.contests.update(cup.id, last_year))
    cup.advance()
    expect cup.decision().value.stage is :demonstration
  })
}

// ## Whatever happens while a chief is deciding

type Meddling =
  | add_station
  | remove_station
  | retitle_station
  | reword_task
  | add_safety_step
  | take_two_examiners
  | add_examiner
  | remove_examiner
  | post_examiner
  | rename_examiner
  | move_true_mark
  | withdraw_student

type Meddlings = List<Meddling> where it.size <= 3

// A change that's refused, such as a second removal of the same examiner, is skipped.
fn meddle(cup: Cup, ida: Actor, meddling: Meddling) {
  listed = cup.chief.send(Server.stations.list(cup.id))
  form = copy listed[0].form
  _ = match meddling {
    :add_station => {
      reply = cup.chief.post_call(Server.stations.add(cup.id, StationForm { title: "Drip" }))
      for station in cup.chief.send(Server.stations.list(cup.id)) { cup.post(cup.eve, station.id) }
      reply
    }
    :remove_station => {
      second = listed.get(1) else return
      cup.chief.post_call(Server.stations.remove(cup.id, Seen.of(second)))
    }
    :retitle_station => edit_injection(cup, form, StationForm { ..form, title: "Jab" })
    :reword_task => edit_injection(cup, form, StationForm { ..form, task: "Give 5 ml" })
    :add_safety_step =>
      edit_injection(cup, form, StationForm { ..form, safety_steps: "{form.safety_steps}\nGloves" })
    :take_two_examiners => edit_injection(cup, form, StationForm { ..form, examiners: 2 })
    :add_examiner => cup.chief.post_call(Server.panel.add(cup.id, [ida.id]))
    :remove_examiner => cup.chief.post_call(Server.panel.remove(cup.id, cup.sam.id))
    :post_examiner => {
      post = panel.Post { contest_id: cup.id, examiner_id: cup.sam.id, station_id: cup.dressing() }
      cup.chief.post_call(Server.panel.set_posted(post, true))
    }
    :rename_examiner =>
      cup.eve.client.post_call(Server.account.rename(Edit.of<UserName>("eve", "Eva")))
    :move_true_mark =>
      cup.chief.post_call(Server.demonstration.set_true_mark(cup.id, Edit.of<Mark?>(30, 31)))
    :withdraw_student => cup.chief.post_call(Server.students.set_withdrawn(cup.id, cup.bo.id, true))
  }
}

fn edit_injection(cup: Cup, was: StationForm, now: StationForm) -> scenarios.Reply {
  cup.chief.post_call(Server.stations.update(cup.id, cup.injection, Edit.of(was, now)))
}

// The true mark, the panel and the stations, as their own screens show them.
fn what_opening_fixes(cup: Cup) -> (demonstration.Demonstration, List<StationView>) {
  marks = cup.chief.send(Server.demonstration.of_contest(cup.id))
  (marks, cup.chief.send(Server.stations.list(cup.id)))
}

fn expect_opens_only_as_seen(meddlings: [Meddling]) {
  play(() => {
    (cup, ida) = (at_demonstration(), Actor("ida", :examiner))

    // Having marked, Ida may come back to the panel after the true mark is set.
    cup.chief.send(Server.panel.add(cup.id, [ida.id]))
    cup.mark_demonstration(ida, 30)
    cup.chief.send(Server.panel.remove(cup.id, ida.id))
    finish_demonstration(cup)
    (seen, opening) = (what_opening_fixes(cup), Server.progress.advance(cup.id, cup.decision()))
    for meddling in meddlings { meddle(cup, ida, meddling) }
    if what_opening_fixes(cup) == seen {
      cup.chief.send(opening)
    } else {
      expect cup.chief.send(opening) fails e and e.code == "changed_elsewhere"
    }
  })
}

test "the stations open just if what that fixes is as it was" (meddlings: Meddlings) {
  set_time_limit(5m)
  expect_opens_only_as_seen(meddlings)
}

test "after any one change, the stations open just if what that fixes is as it was" {
  expect_opens_only_as_seen([Meddling.all[each(0..Meddling.all.size)]])
}
