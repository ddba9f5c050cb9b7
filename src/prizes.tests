import server/scenarios { TestClient }
import ./corrections
import ./cup { Actor, Cup }
import ./gala
import ./jury
import ./main { play }
import ./marking { SheetForm }
import ./results
import ./students

with scenarios

fn sent_to(client: TestClient, cup: Cup) -> List<Text> {
  client.send(Server.results.of_contest(cup.id)).prizes.map(prize => {
    "{prize.station}: {prize.winners.map(it => "{it.name} #{it.number}").join(", ")}"
  })
}

// Eve corrects her 90 for Ann at the injection, to say that Ann missed its step.
fn tick_anns_step(cup: Cup) {
  jury.correct(cup, cup.eve, cup.ann, SheetForm { mark: 90 }, jury.lapse)
}

test "prizes are sent only after the release, and only to those in the contest" {
  play(() => {
    ((cup, _), dee) = (gala.fully_marked(), Actor("dee"))
    insiders = [cup.chief, cup.eve.client, cup.ann.client]
    for client in insiders { expect sent_to(client, cup) == [] }
    cup.advance()
    for client in insiders {
      expect sent_to(client, cup) == ["Injection: ann #1", "Dressing: cy #3"]
    }

    for outsider in [dee, Actor("carl", :chief)] {
      expect sent_to(outsider.client, cup) fails e and e.kind is :forbidden
    }
  })
}

test "a student who missed a safety step doesn't win over one who missed none" {
  play(() => {
    (cup, _) = gala.fully_marked()
    tick_anns_step(cup)
    is_retaken = each(false, true)
    if is_retaken {
      cup.chief.send(jury.retaking(cup, cup.ann))
      for examiner in [cup.eve, cup.sam] {
        cup.mark(examiner, cup.ann, cup.injection, 100, retakes: 1)
      }
    }

    cup.advance()
    expect sent_to(cup.chief, cup) == ["Injection: bo #2", "Dressing: cy #3"]
  })
}

test "a step that was missed at one station counts against the prize at another" {
  play(() => {
    (cup, _) = gala.fully_marked()
    jury.correct(cup, cup.eve, cup.cy, SheetForm { mark: 64 }, jury.lapse)
    cup.advance()
    expect sent_to(cup.chief, cup) == ["Injection: ann #1", "Dressing: bo #2"]
  })
}

test "the marks decide if every competing student missed a step" {
  play(() => {
    (cup, _) = gala.fully_marked()
    tick_anns_step(cup)
    jury.correct(cup, cup.eve, cup.bo, SheetForm { mark: 88 }, SheetForm { ..jury.lapse, mark: 88 })
    cup.chief.send(Server.students.set_withdrawn(cup.id, cup.cy.id, true))
    cup.advance()
    expect sent_to(cup.chief, cup) == ["Injection: ann #1", "Dressing: bo #2"]
  })
}

test "half a mark decides a prize" {
  play(() => {
    (cup, lee) = gala.fully_marked()
    (mark, winner) = each((88, "ann #1"), (90, "bo #2"))
    jury.correct(cup, lee, cup.bo, SheetForm { mark: 86 }, SheetForm { mark })
    cup.advance()
    expect sent_to(cup.chief, cup)[0] == "Injection: {winner}"
  })
}
