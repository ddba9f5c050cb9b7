import test_tabs { css }
import server/scenarios
import ./account { joined, signed_in }
import ./contests { details_of }
import ./main { play }

with scenarios

test "a chief adds, edits and removes stations" with test_tabs {
  play(() => {
    chief = signed_in("chief")
    id = chief.send(Server.contests.start(details_of("Cup")))
    _ = chief.send(Server.stations.add(id, StationForm { title: "Wound care" }))
    tab = chief.open_tab("/contests/{id}/stations")
    tab.click("New station")
    tab.type("Title", "wound CARE")
    tab.type("Safety steps, one on each line", " Washes hands \n\nChecks the dose\nWashes hands")
    tab.click("Save")
    expect tab.is_visible("Another station has that title.")
    tab.type("Title", "Injection")
    tab.click("Save")
    expect tab.texts(css(".safety-steps li")) == ["Washes hands", "Checks the dose"]

    tab.click("Edit Wound care")
    tab.type("Title", "Wound dressing")
    tab.click("Save")
    expect tab.texts(css("h3")) == ["Wound dressing", "Injection"]
    tab.click("Remove Wound dressing")
    tab.click("Remove")
    expect tab.texts(css("h3")) == ["Injection"] and tab.is_visible("Station 1")
  })
}

test "a student reads a contest's own stations, and can't change them" with test_tabs {
  play(() => {
    (chief, ann) = (signed_in("chief"), joined("ann"))
    id = chief.send(Server.contests.start(details_of("Cup")))
    other_id = chief.send(Server.contests.start(details_of("Shield")))
    (form, easy) = (StationForm { title: "Injection" }, StationForm { title: "Easy" })
    station = StationView { id: chief.send(Server.stations.add(id, form)), form }
    _ = chief.send(Server.stations.add(other_id, easy))

    tab = ann.open_tab("/contests/{id}/stations")
    expect tab.texts(css("h3")) == ["Injection"] and tab.count(css("main button")) == 0
    expect ann.send(Server.stations.add(id, easy)) fails e and e.kind is :forbidden
    expect ann.send(Server.stations.update(id, station.id, Edit.of(form, easy))) fails e
      and e.kind is :forbidden
    expect ann.send(Server.stations.remove(id, Seen.of(station))) fails e and e.kind is :forbidden
  })
}

test "a line that only looks empty isn't a safety step" {
  typed = StationForm { title: "Drip", safety_steps: "Washes hands\n\u{200b}\n \u{2060} " }
  expect read_station(typed).safety_steps == ["Washes hands"]
}
