import calls { Edit }
import test_tabs { css }
import server/scenarios { wait }
import ./contests { Details, details_of }
import ./cup { Actor, at_demonstration, at_stations, prepared }
import ./main { play }
import ./people
import ./stations { StationForm }

with scenarios

test "the demonstration opens once every station has an examiner" with test_tabs {
  play(() => {
    cup = prepared()
    cup.post(cup.eve, cup.dressing, is_posted: false)
    tab = cup.open(cup.chief)
    expect tab.texts(css(".done p")) == ["Add the stations"]
    expect tab.is_visible("Waiting for Dressing") and not tab.is_visible("Open the demonstration")
    expect cup.advance() fails e and e.message.contains("Post an examiner at every station")

    cup.post(cup.sam, cup.dressing)
    wait(2s)
    tab.click("Open the demonstration")
    tab.click("Go ahead")
    expect tab.texts(css("[aria-current=step]")) == ["Demonstration"]
  })
}

test "the stations don't open while one has only an examiner who can't mark" with test_tabs {
  play(() => {
    cup = at_demonstration()
    cup.finish_demonstration()
    tab = cup.open(cup.chief)
    cup.chief.send(
      each(
        Server.people.set_disabled(cup.eve.id, true),
        Server.people.set_role(cup.eve.id, :student),
      )
    )
    expect cup.advance() fails e and e.message.contains("Post an examiner at every station")
    wait(3s)
    expect tab.is_visible("Waiting for Dressing (eve can't mark now)")

    cup.post(cup.sam, cup.dressing)
    cup.advance()
  })
}

test "a second press from a screen that's out of date doesn't skip a stage" {
  play(() => {
    cup = prepared()
    advancing = Server.progress.advance(cup.id, cup.decision())
    for person in [cup.eve, cup.ann] {
      expect person.client.send(advancing) fails e and e.kind is :forbidden
    }

    cup.chief.send(advancing)
    expect cup.chief.send(advancing) fails e and e.code == "changed_elsewhere"
  })
}

test "the stations don't open if a safety step went while the chief was confirming" with test_tabs {
  play(() => {
    cup = at_demonstration()
    cup.finish_demonstration()
    tab = cup.open(cup.chief)
    tab.click("Open the stations")
    dressing = copy cup.chief.send(Server.stations.list(cup.id))[1].form
    easing = Edit.of(dressing, StationForm { ..dressing, safety_steps: "" })
    _ = cup.chief.send(Server.stations.update(cup.id, cup.dressing, easing))
    wait(each(0s, 5s))
    tab.click("Go ahead")
    expect cup.decision().value.stage is :demonstration

    wait(5s)
    tab.click("Open the stations")
    tab.click("Go ahead")
    expect cup.decision().value.stage is :stations
  })
}

test "once the demonstration opens, the maximum is fixed and the contest stays" {
  play(() => {
    (cup, saved) = (at_demonstration(), details_of("Spring Cup"))
    lowering = Server.contests.update(cup.id, Edit.of(saved, Details { ..saved, maximum: 10 }))
    expect cup.chief.send(lowering) fails e and e.message.contains("The maximum is fixed")
    expect cup.chief.send(Server.contests.delete(cup.id, Seen.of(saved))) fails e
      and e.message.contains("can't be deleted")
  })
}

test "once the stations open, they're fixed, and so are the panel and the entries" {
  play(() => {
    (cup, dee, ida) = (at_stations(), Actor("dee"), Actor("ida", :examiner))
    station = copy cup.chief.send(Server.stations.list(cup.id))[0]
    for call in [
      Server.stations.remove(cup.id, Seen.of(station)),
      Server.panel.add(cup.id, [ida.id]),
      Server.panel.remove(cup.id, cup.sam.id),
      Server.students.add(cup.id, [dee.id]),
    ] {
      expect cup.chief.send(call) fails e and e.message.contains("opened")
    }

    easy = StationForm { title: "Easy" }
    easing = Server.stations.update(cup.id, station.id, Edit.of(station.form, easy))
    expect cup.chief.send(easing) fails e and e.message.contains("opened")
    expect cup.chief.send(Server.stations.add(cup.id, easy)) fails e
      and e.message.contains("opened")
    expect dee.client.send(Server.students.enter(cup.id)) fails e and e.message.contains("closed")
    expect cup.ann.client.send(Server.students.leave(cup.id)) fails e
      and e.message.contains("closed")
  })
}

test "a contest whose date has passed still moves on" {
  play(() => {
    cup = prepared()
    last_year = Edit.of(details_of("Spring Cup"), details_of("Spring Cup", day: "2026-03-12"))
    _ = cup.chief.send(Server.contests.update(cup.id, last_year))
    cup.advance()
    expect cup.decision().value.stage is :demonstration
  })
}
