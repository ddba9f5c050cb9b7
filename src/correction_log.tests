// The log stays quick to read, however long it gets. Each kind of entry is tested with its rule.
import calls { Edit }
import test_tabs { css }
import server/scenarios
import ./account
import ./contests { details_of }
import ./corrections
import ./cup { fully_marked }
import ./demonstration
import ./main { play }
import ./marking
import ./panel
import ./people
import ./progress
import ./rows { UserName }
import ./scene { Cup }
import ./standings
import ./students

with scenarios

// Eve raises Ann's mark and puts it back, which logs two corrections.
fn waver(cup: Cup) {
  (low, high) = (SheetForm { mark: 42 }, SheetForm { mark: 43, feedback: "Hm. ".repeat(250) })
  for change in [Edit.of<SheetForm?>(low, high), Edit.of<SheetForm?>(high, low)] {
    _ = cup.eve.client.send(Server.marking.save(cup.turn(cup.ann, cup.injection), change))
  }
}

test "the standings come with the newest corrections, and the chief can reach the rest"
    with test_tabs {
  set_time_limit(2m)
  play(() => {
    cup = fully_marked()
    cup.chief.send(cup.striking_out(cup.sam, cup.bo, SheetForm { mark: 37 }, :retake, "First"))
    for _ in 0..25 { waver(cup) }
    tab = cup.open(cup.chief, "/standings")
    expect tab.count(css(".corrections li")) == 50

    tab.click("Older corrections")
    expect tab.count(css(".corrections li")) == 1
    expect tab.has_text(css(".corrections li"), "struck out as “Retake” (First)")
    expect not tab.is_visible("Older corrections")
    tab.click("Newest corrections")
    expect tab.count(css(".corrections li")) == 50
  })
}

// What a student or an examiner can do any number of times. Each ends where it began.
type Fidget = waver | strike_out | enter_and_leave | rename

fn fidget(cup: Cup, open_contest_id: Text, kind: Fidget) {
  match kind {
    :waver => waver(cup)
    :strike_out => {
      cup.sam.client.send(cup.striking_out(cup.sam, cup.bo, SheetForm { mark: 37 }, :wrong_student))
      cup.mark(cup.sam, cup.bo, cup.injection, 37)
    }
    :enter_and_leave => {
      cup.ann.client.send(Server.students.enter(open_contest_id))
      cup.ann.client.send(Server.students.leave(open_contest_id))
    }
    :rename => for change in [Edit.of<UserName>("ann", "amy"), Edit.of<UserName>("amy", "ann")] {
      _ = cup.ann.client.send(Server.account.rename(change))
    }
  }
}

fn sizes_sent_to_chief(cup: Cup, id: Text) -> List<Int> {
  replies = [
    cup.chief.post_call(Server.contests.list()),
    cup.chief.post_call(Server.corrections.log(id)),
    cup.chief.post_call(Server.demonstration.of_contest(id)),
    cup.chief.post_call(Server.panel.list(id)),
    cup.chief.post_call(Server.people.list()),
    cup.chief.post_call(Server.progress.of_contest(id)),
    cup.chief.post_call(Server.standings.list(id)),
    cup.chief.post_call(Server.students.list(id)),
  ]

  replies.map(reply => Int(reply.body.size))
}

test "nothing that someone repeats makes a chief's screens keep growing" {
  set_time_limit(2m)
  kind = Fidget.all[each(0..Fidget.all.size)]
  play(() => {
    cup = fully_marked()
    shield = cup.chief.send(Server.contests.start(details_of("Shield")))
    var sizes = List<List<Int>>()

    // The count of corrections has as many digits after each round.
    for round in [55, 20] {
      for _ in 0..round { fidget(cup, shield, kind) }
      sizes.push(sizes_sent_to_chief(cup, cup.id) + sizes_sent_to_chief(cup, shield))
    }

    expect sizes[0] == sizes[1]
  })
}
