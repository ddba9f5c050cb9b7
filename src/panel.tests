import calls { Seen }
import test_tabs { css }
import server/scenarios
import ./cup { prepared }
import ./main { play }
import ./contests
import ./scene { Actor }

with scenarios

test "a chief adds an examiner, posts them at a station, and takes another off" with test_tabs {
  play(() => {
    (cup, _) = (prepared(), Actor("ida", :examiner))
    tab = cup.open(cup.chief, "/panel")
    tab.type("Choose examiners", "id")
    tab.click("ida (ida@example.com)")
    tab.click("Add to panel")
    tab.click("ida marks at Dressing")
    tab.click("eve marks at Dressing")
    tab.click("Remove sam")
    tab.click("Take off")
    tab.reload()
    expect tab.texts(css(".person b")) == ["eve", "ida"]
    expect tab.is_checked("ida marks at Dressing") and not tab.is_checked("ida marks at Injection")
    expect tab.is_checked("eve marks at Injection") and not tab.is_checked("eve marks at Dressing")
  })
}

test "neither a student nor one of the contest's chiefs can be put on the panel" {
  play(() => {
    (cup, carl, dee) = (prepared(), Actor("carl", :chief), Actor("dee"))
    carl.client.send(Server.contests.join_as_chief(cup.id))
    expect cup.chief.send(Server.panel.add(cup.id, [dee.id])) fails e
      and e.message == "dee isn't an examiner."
    expect cup.chief.send(Server.panel.add(cup.id, [carl.id])) fails e
      and e.message == "carl is already in this contest."
    expect cup.chief.send(Server.panel.remove(cup.id, carl.id)) fails e and e.kind is :not_found
  })
}

test "an examiner can't run the panel, even if they're a chief examiner elsewhere" {
  play(() => {
    (cup, carl) = (prepared(), Actor("carl", :chief))
    cup.chief.send(Server.panel.add(cup.id, [carl.id]))
    post = Post { contest_id: cup.id, examiner_id: carl.id, station_id: cup.dressing() }
    for call in [
      Server.contests.join_as_chief(cup.id),
      Server.panel.set_posted(post, true),
      Server.panel.add(cup.id, []),
      Server.panel.remove(cup.id, cup.sam.id),
    ] {
      expect carl.client.send(call) fails e and e.kind is :forbidden
    }
  })
}

test "an examiner's posts go with their station, or when they leave the panel" {
  play(() => {
    cup = prepared()
    dressing = copy cup.chief.send(Server.stations.list(cup.id))[1]
    cup.chief.send(Server.stations.remove(cup.id, Seen.of(dressing)))
    cup.chief.send(Server.panel.remove(cup.id, cup.sam.id))
    cup.chief.send(Server.panel.add(cup.id, [cup.sam.id]))
    [eve, sam] = cup.chief.send(Server.panel.list(cup.id)) else panic("there are two")
    expect eve.station_ids == [cup.injection] and sam.station_ids.is_empty()
  })
}
