// Several examiners mark each performance.
import tasks
import test_tabs { BrowserTab, css }
import server/scenarios { kill, start, wait }
import ./jury
import ./main { play }
import ./scene { column, lapse }
import ./students
import ./turns { SheetForm }

with scenarios

fn downloaded(office: BrowserTab) -> List<Text> {
  office.click("Download")
  office.downloads()[0].text().replace("\"", "").lines()[1..].map(line => Text(line))
}

test "a performance with one of its two marks is shown, but doesn't count yet" with test_tabs {
  play(() => {
    (cup, _) = jury.at_stations()
    cup.mark(cup.eve, cup.ann, cup.injection, 90, missed: ["Checks identity"])
    office = cup.open(cup.chief, "/standings")
    expect column(office, 1) == ["Not finished", "Not finished"]
    expect column(office, 4) == ["1 of 2", ""] and column(office, 6) == ["0", "0"]
    expect downloaded(office) == [",1,ann,1,0,0,,", ",2,bo,0,0,0,,"]
    office.click("ann")
    expect office.is_visible("1 of 2") and office.is_visible("90 adjusted to 86")
    expect office.is_visible("Missed: Checks identity")
    expect cup.open(cup.ann.client).is_visible("Stations done: 1 of 1")

    phone = cup.open(cup.sam.client, "/marking/{cup.injection}")
    expect phone.is_visible("Waiting (2)")
    expect phone.texts(css(".queue small")) == ["1 of 2 marked", "0 of 2 marked"]
    phone.click(css(".queue li:first-child a"))
    expect phone.is_visible("Marked by 1 of 2 examiners.")
    expect phone.value("Mark, out of 100") == "" and not phone.is_checked("Checks identity")
    expect not phone.received_text().contains(`"mark":90`)
  })
}

test "two marks are each adjusted and stopped, and then averaged" with test_tabs {
  play(() => {
    (cup, lee) = jury.at_stations()
    cup.mark(cup.eve, cup.ann, cup.injection, 90)
    cup.mark(cup.sam, cup.ann, cup.injection, 77)
    expect cup.mark(lee, cup.ann, cup.injection, 80) fails e
      and e.message == "2 other examiners have already marked ann here."
    expect cup.open(lee.client, "/marking/{cup.injection}").is_visible("Waiting (1)")
    cup.mark(cup.eve, cup.bo, cup.injection, 96)
    expect cup.advance() fails e and e.message.contains("Finish marking at Injection (1 of 2)")
    cup.mark(cup.sam, cup.bo, cup.injection, 95)

    office = cup.open(cup.chief, "/standings")
    expect office.texts(css("td b")) == ["bo", "ann"] and office.texts(css(".place")) == ["1", "2"]
    expect column(office, 4) == ["95.5 → 96", "83.5 → 86.5"]
    expect downloaded(office) == ["1,2,bo,0,95.5,96,95.5,96", "2,1,ann,0,83.5,86.5,83.5,86.5"]
    office.click("bo")
    expect office.texts(css(".figures")) == ["96 adjusted to 92", "95 adjusted to 100"]
    expect office.is_visible("Marked by eve") and office.is_visible("Marked by sam")

    cup.advance()
    kill()
    start([])
    tab = cup.open(cup.ann.client)
    expect tab.is_visible("You came 2nd of 2")
    expect tab.texts(css(".stats dd")) == ["86.5 of 100", "83.5 of 100", "0"]
    expect tab.texts(css(".sum dd")) == ["83.5", "+3", "86.5"]
    expect tab.texts(css(".figures")) == ["90 adjusted to 86", "77 adjusted to 87"]
    for trace in [`"eve"`, `"sam"`, cup.eve.id, cup.sam.id] {
      expect not tab.received_text().contains(trace)
    }
  })
}

test "places go by exact averages, and not by the rounded ones" with test_tabs {
  play(() => {
    (cup, lee) = jury.at_stations(examiners: 3, has_dressing: true)
    for station in [cup.injection, cup.dressing()] {
      for student in [cup.ann, cup.bo] {
        cup.mark(cup.eve, student, station, 84)
        cup.mark(cup.sam, student, station, 70)
      }

      cup.mark(lee, cup.ann, station, 81)
      cup.mark(lee, cup.bo, station, if station == cup.injection { 80 } else { 82 })
    }

    office = cup.open(cup.chief, "/standings")
    expect office.texts(css("td b")) == ["ann", "bo"] and office.texts(css(".place")) == ["1", "1"]
    expect column(office, 4) == ["78.33 → 80.33", "78 → 80"]
    expect column(office, 5) == ["78.33 → 80.33", "78.67 → 80.67"]
    expect column(office, 7) == ["160.67", "160.67"]
  })
}

fn flags_in_row(office: BrowserTab, row: Int) -> List<Text> {
  office.texts(css("tbody tr:nth-child({row}) td:nth-child(4) .warning"))
}

test "one examiner's tick is a missed step, and a chief is told of disagreement" with test_tabs {
  play(() => {
    cup = jury.with_disputed_lapse()
    office = cup.open(cup.chief, "/standings")
    expect cup.places() == ["1 bo 62 65", "2 ann 83 86"]
    expect office.texts(css("td .success, td .danger")) == ["Safe", "Missed 1"]
    expect flags_in_row(office, 1).is_empty() and flags_in_row(office, 2) == ["Ticks differ"]

    cup.correct(cup.sam, cup.bo, SheetForm { mark: 60 }, SheetForm { mark: 61 })
    cup.correct(cup.sam, cup.ann, SheetForm { mark: 76 }, SheetForm { ..lapse, mark: 76 })
    wait(2s)
    expect cup.places() == ["1 bo 62.5 65.5", "2 ann 83 86"]
    expect office.texts(css("td .success, td .danger")) == ["Safe", "Missed 1"]
    expect flags_in_row(office, 1) == ["Marks differ"] and flags_in_row(office, 2).is_empty()

    cup.advance()
    tab = cup.open(cup.bo.client)
    expect tab.is_visible("You came 1st of 2") and not tab.received_text().contains("_differ")
    expect cup.open(cup.ann.client).texts(css(".stats dd"))[2] == "1"
  })
}

test "a student who is withdrawn part way sees a mark that has no average" with test_tabs {
  play(() => {
    (cup, _) = jury.at_stations(has_dressing: true)
    for station in [cup.injection, cup.dressing()] {
      for examiner in [cup.eve, cup.sam] { cup.mark(examiner, cup.bo, station, 50) }
    }

    cup.mark(cup.eve, cup.ann, cup.injection, 90)
    cup.chief.send(Server.students.set_withdrawn(cup.id, cup.ann.id, true))
    cup.advance()
    tab = cup.open(cup.ann.client)
    expect tab.texts(css(".cards:not(.prizes) .card h3, .figures"))
      == ["Injection", "90 adjusted to 86"]
    expect tab.count(css(".sum")) == 0 and tab.texts(css(".stats dd"))[0] == "0 of 0"
  })
}

test "a withdrawn student's averages stay in the spreadsheet, and a lone mark isn't there"
    with test_tabs {
  play(() => {
    (cup, lee) = jury.at_stations()
    cup.mark(cup.eve, cup.ann, cup.injection, lapse.mark, lapse.missed_steps)
    cup.mark(cup.sam, cup.ann, cup.injection, 77)
    expect cup.open_sheet(lee, cup.ann)
      .is_visible("Other examiners have given all of this student's marks here.")
    cup.mark(cup.eve, cup.bo, cup.injection, 60)
    cup.chief.send(Server.students.set_withdrawn(cup.id, cup.ann.id, true))
    expect downloaded(cup.open(cup.chief, "/standings"))
      == ["Withdrawn,1,ann,1,83.5,86.5,83.5,86.5", ",2,bo,0,0,0,,"]
  })
}

test "of three examiners who mark a student at once, two are accepted" {
  play(() => {
    (cup, lee) = jury.at_stations()
    examiners = [cup.eve, cup.sam, lee]
    marking = cup.marking(cup.ann, cup.injection, 50)
    replies =
      simulate(only: [], () => tasks.map_index(3, i => examiners[i].client.post_call(marking)))
    expect replies.map(reply => reply.status()).sorted() == [200, 200, 400]
    refused = replies.find_where(reply => reply.status() == 400) else panic("one was")
    expect cup.places()[0] == ["1 ann 50 55", "1 ann 50 48", "1 ann 50 53"][refused]
  })
}
