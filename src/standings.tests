import test_tabs { css }
import server/scenarios { wait }
import ./cup { at_stations, fully_marked }
import ./main { play }
import ./people
import ./contests
import ./scene { Actor, column }

with scenarios

test "the standings show each adjusted mark, and rank the safe students first" with test_tabs {
  play(() => {
    cup = fully_marked()
    tab = cup.open(cup.chief, "/standings")
    expect tab.texts(css("td b")) == ["bo", "ann", "cy"]
    expect tab.texts(css(".person .muted")) == ["#2", "#1", "#3"]
    expect tab.texts(css(".place")) == ["1", "2", "3"]
    expect tab.texts(css(".placing small")) == ["▲1", "▼1"]
    expect column(tab, 3) == ["Safe", "Safe", "Missed 1"]
    expect column(tab, 4) == ["37 → 42", "42 → 38", "48 → 50"]
    expect column(tab, 5) == ["31 → 27", "33 → 29", "49 → 45"]
    expect column(tab, 6) == ["68", "75", "97"]
    expect column(tab, 7) == ["69", "67", "95"]
  })
}

test "a student has no place until they're fully marked, or if they're withdrawn" with test_tabs {
  play(() => {
    cup = at_stations()
    tab = cup.open(cup.chief, "/standings")
    expect column(tab, 1) == ["Not finished", "Not finished", "Not finished"]
    for student in [cup.ann, cup.bo, cup.cy] { cup.mark(cup.eve, student, cup.injection, 40) }
    cup.mark(cup.eve, cup.bo, cup.dressing(), 50)
    cup.mark(cup.eve, cup.cy, cup.dressing(), 3)
    cup.chief.send(Server.students.set_withdrawn(cup.id, cup.bo.id, true))
    wait(2s)
    expect tab.texts(css("td b")) == ["cy", "ann", "bo"]
    expect column(tab, 1) == ["1", "Not finished", "Withdrawn"]
    expect column(tab, 5)[0] == "3 → 0"
  })
}

test "only the contest's chief sees the standings" {
  play(() => {
    cup = fully_marked()
    for person in [cup.eve, cup.ann, Actor("carl", :chief)] {
      expect person.client.send(Server.standings.list(cup.id)) fails e and e.kind is :forbidden
      expect person.client.send(Server.standings.of_student(cup.id, cup.ann.id)) fails e
        and e.kind is :forbidden
    }
  })
}

test "a chief whose role is lowered reads no mark until it's given back" {
  play(() => {
    (cup, carl) = (fully_marked(), Actor("carl", :chief))
    carl.client.send(Server.contests.join_as_chief(cup.id))
    cup.chief.send(Server.people.set_role(carl.id, :examiner))
    expect carl.client.send(Server.standings.list(cup.id)) fails e and e.kind is :forbidden
    expect carl.client.send(Server.demonstration.of_contest(cup.id)) fails e
      and e.kind is :forbidden

    cup.chief.send(Server.people.set_role(carl.id, :chief))
    expect carl.client.send(Server.standings.list(cup.id)).students.size == 3
  })
}

test "the standings download as a spreadsheet" with test_tabs {
  play(() => {
    cup = at_stations()
    cup.mark(cup.eve, cup.ann, cup.dressing(), 33)
    cup.mark(cup.sam, cup.cy, cup.injection, 48, missed: ["Checks identity", "Bins the needle"])
    cup.mark(cup.eve, cup.cy, cup.dressing(), 49)
    cup.chief.send(Server.students.set_withdrawn(cup.id, cup.bo.id, true))
    tab = cup.open(cup.chief, "/standings")
    tab.click("Download")
    text = tab.downloads()[0].text().replace("\u{feff}", "").replace("\"", "")
    expect text.lines() == [
      "Place,Number,Student,Missed steps,Raw total,Adjusted total,Injection raw,Injection adjusted,Dressing raw,Dressing adjusted",
      "1,3,cy,2,97,95,48,50,49,45",
      ",1,ann,0,33,29,,,33,29",
      "Withdrawn,2,bo,0,0,0,,,,",
    ]
  })
}
