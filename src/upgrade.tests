// Each store_before_… is the data folder of a scene that ran on an earlier version.
//
// store_before_several_examiners/ is from the last version with one examiner per performance. It
// has the Spring Cup of cup.tests, released, and the Shield, whose stations are open. There Ann has
// retaken the injection after missing its step, and Bo hasn't been marked.
//
// store_before_prizes/ is from the last version without prizes. It has the contest of gala.tests
// twice: the Gala is released, and the Second Gala is fully marked.
//
// store_before_choices/ is from the last version that struck out a lone examiner's mark with no
// choice. It has the contest of heat.tests twice: the Plate is released, and the Spring Cup isn't.
// In each, Eve gave Bo 60, and gave Ann 90, struck that out and gave her 80.
//
// sheets_on_a_device.jsonl is what the first page that listed unsaved sheets left in Eve's browser,
// with words for the ids. She had typed 7 for Bo's retake, and 20 and a tick for Ann.
import test_tabs { css }
import server/scenarios { kill, start, wait }
import ./account { signed_in }
import ./contests
import ./jury
import ./main { play, play_on }
import ./prizes
import ./scene { Actor, Cup, column }
import ./stations

with scenarios

const store_before_several_examiners = embed "store_before_several_examiners/"
const store_before_prizes = embed "store_before_prizes/"
const store_before_choices = embed "store_before_choices/"
const sheets_on_a_device: Str = embed "sheets_on_a_device.jsonl"

fn after_upgrade(folder: [(Str, [u8])], title: Str, scene: fn(Cup)) {
  paths = folder.map(((name, _)) => "data/{name}")
  files = List.filled_by(paths.size, i => (paths[i][..], folder[i].1[..]))
  play_on(files, () => {
    // Every scene numbers its requests alike, so the store has to forget those that made it.
    wait(48h, jumps: 4)
    scene(saved_cup(title))
  })
}

fn saved_cup(title: Str) -> Cup {
  chief = signed_in("chief")
  listed = chief.send(Server.contests.list())
  id = copy (listed.first_where(it => it.details.title == title) else panic("it was saved")).id
  station_ids = chief.send(Server.stations.list(id)).map(it => copy it.id)
  Cup {
    id,
    chief,
    injection: station_ids[0],
    dressing_id: copy station_ids.get(1),
    eve: saved_actor("eve"),
    sam: saved_actor("sam"),
    ann: saved_actor("ann"),
    bo: saved_actor("bo"),
    cy: saved_actor("cy"),
  }
}

fn saved_actor(name: Str) -> Actor {
  client = signed_in(name)
  Actor { client, id: client.send(Server.account.me()).id }
}

test "a contest that an earlier version released reads as it did" with test_tabs {
  after_upgrade(store_before_several_examiners, "Spring Cup", cup => {
    office = cup.open(cup.chief, "/standings")
    expect office.texts(css("td b")) == ["bo", "ann", "cy"]
    expect column(office, 4) == ["37 → 42", "42 → 38", "48 → 50"]
    expect column(office, 7) == ["69", "67", "95"]
    expect office.texts(css(".corrections li p")) == [
      "cy #3 at Dressing: 49 (missed: Washes hands) → 49 (missed: Washes hands), with new feedback",
    ]

    tab = cup.open(cup.cy.client)
    expect tab.is_visible("You came 3rd of 3") and tab.is_visible("Missed: Washes hands")
    expect tab.texts(css(".stats dd")) == ["95 of 100", "97 of 100", "1"]
    expect tab.texts(css(".sum dd")) == ["48", "+2", "50", "49", "−4", "45"]
    expect tab.texts(css(".why, blockquote")) == [
      "On the demonstration, this examiner was strict by 5. A mark stops at the maximum.",
      "On the demonstration, this examiner was generous by 4.",
      "Gentle",
    ]
    expect tab.texts(css(".podium b")) == ["bo", "ann", "cy"]
  })
}

test "a contest that an earlier version opened can be finished and released" with test_tabs {
  after_upgrade(store_before_several_examiners, "Shield", cup => {
    office = cup.open(cup.chief, "/standings")
    expect column(office, 1) == ["1", "Not finished"] and column(office, 4) == ["40 → 45", ""]
    expect office.texts(css(".earlier, .corrections li p")) == [
      "Missed on an earlier attempt: Checks identity (Injection)",
      "ann #1 at Injection: 45 (missed: Checks identity) → struck out as “Retake” (The dummy broke)",
    ]

    expect cup.chief.send(Server.stations.list(cup.id)).all(it => it.form.examiners == 1)
    expect cup.mark(cup.eve, cup.ann, cup.injection, 30) fails e
      and e.message == "Another examiner has already marked ann here."
    cup.mark(cup.eve, cup.bo, cup.injection, 30)
    cup.advance()
    kill()
    start([])
    expect cup.open(cup.bo.client).is_visible("You came 1st of 2")
    expect cup.open(cup.ann.client).texts(css(".stats dd")) == ["45 of 50", "40 of 50", "1"]
  })
}

test "a contest that was released before there were prizes reads as it did" with test_tabs {
  after_upgrade(store_before_prizes, "Gala", cup => {
    tab = cup.open(cup.ann.client)
    expect tab.texts(css("main h2"))
      == ["You came 2nd of 3", "The first three places", "How the marking works"]
    expect tab.texts(css(".stats dd")) == ["156.5 of 200", "157.5 of 200", "0"]
    expect tab.texts(css(".card .badge")) == ["Safe", "Safe"]
    expect tab.texts(css(".podium b")) == ["bo", "ann", "cy"]
  })
}

test "a contest that was opened before there were prizes gets them at its release" with test_tabs {
  after_upgrade(store_before_prizes, "Second Gala", cup => {
    cup.advance()
    tab = cup.open(cup.ann.client)
    expect tab.texts(css(".podium b")) == ["bo", "ann", "cy"]
    expect prizes.listed(tab) == ["Injection", "ann #1", "Dressing", "cy #3"]
    expect prizes.cards_that_won(tab) == ["Injection"]
  })
}

const unchosen = "ann #1 at Injection: 90 → struck out (The dummy broke)"

test "a mark that followed a strike-out with no choice can be corrected and released"
    with test_tabs {
  after_upgrade(store_before_choices, "Spring Cup", cup => {
    expect cup.log_lines() == [unchosen]
    phone = cup.open_sheet(cup.eve, cup.ann)
    phone.type("Mark, out of 100", "82")
    phone.click("Save mark")
    cup.advance()
    expect cup.places() == ["1 ann 82 78", "2 bo 60 56"]
    expect cup.log_lines() == ["ann #1 at Injection: 80 → 82", unchosen]
    expect cup.open(cup.ann.client).is_visible("You came 1st of 2")
  })
}

test "a contest that was released after such a strike-out reads as it did" with test_tabs {
  after_upgrade(store_before_choices, "Plate", cup => {
    expect cup.log_lines() == [unchosen]
    tab = cup.open(cup.ann.client)
    expect tab.texts(css(".stats dd")) == ["76 of 100", "80 of 100", "0"]
    expect tab.texts(css(".podium b")) == ["ann", "bo"]
    expect prizes.listed(tab) == ["Injection", "ann #1"]
  })
}

test "the unsaved sheets that an earlier page left are listed, and can be saved" with test_tabs {
  play(() => {
    (cup, _) = jury.at_stations()
    cup.chief.send(cup.retaking(cup.bo))
    phone = cup.open(cup.eve.client, "/marking/{cup.injection}")
    left = sheets_on_a_device.replace("CONTEST", cup.id).replace("STATION", cup.injection)
    for sheet in left.replace("ANN", cup.ann.id).replace("BO", cup.bo.id).lines() {
      id = sheet.split('"').list()[3]
      phone.store(:unsent, "stet-draft/{id}", sheet)
    }

    phone.reload()
    expect phone.texts(css(".unsaved b")) == ["ann", "bo"]
    for _ in 0..2 {
      phone.click(css(".unsaved li:first-child a"))
      phone.click("Save mark")
    }

    phone.click("Marked (2)")
    expect phone.texts(css(".queue .badge, .queue strong")) == ["Missed 1", "20", "Safe", "7"]
    expect not phone.is_visible("Not saved")
  })
}
