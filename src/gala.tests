// A contest in which the winner is the best at neither station. It's marked out of 100, the
// injection takes two examiners and the dressing one, and Eve's, Sam's and Lee's gaps are +4, −10
// and 0. Adjusted, Ann has 86.5 and 70, Bo has 85 and 75, and Cy has 60 and 80.
import ./account { signed_in }
import ./contests { Details, details_of }
import ./panel
import ./rows { Title }
import ./scene { Actor, Cup }
import ./stations { StationForm }
import ./students

// Returns the contest, and Lee.
pub fn prepared(first_station: Title = "Injection") -> (Cup, Actor) {
  chief = signed_in("chief")
  id = chief.send(Server.contests.start(Details { ..details_of("Gala"), maximum: 100 }))
  injection = StationForm { title: first_station, safety_steps: "Checks identity", examiners: 2 }
  dressing = StationForm { title: "Dressing", safety_steps: "Washes hands" }
  cup = Cup {
    id,
    chief,
    injection: chief.send(Server.stations.add(id, injection)),
    dressing: chief.send(Server.stations.add(id, dressing)),
    eve: Actor("eve", :examiner),
    sam: Actor("sam", :examiner),
    ann: Actor("ann"),
    bo: Actor("bo"),
    cy: Actor("cy"),
  }

  lee = Actor("lee", :examiner)
  chief.send(Server.students.add(id, [cup.ann.id, cup.bo.id, cup.cy.id]))
  chief.send(Server.panel.add(id, [cup.eve.id, cup.sam.id, lee.id]))
  for examiner in [cup.eve, cup.sam, lee] {
    cup.post(examiner, cup.injection)
    cup.post(examiner, cup.dressing)
  }

  (cup, lee)
}

pub fn open_and_mark(cup: Cup, lee: Actor) {
  cup.advance()
  cup.mark_demonstration(cup.eve, 74)
  cup.mark_demonstration(cup.sam, 60)
  cup.mark_demonstration(lee, 70)
  cup.set_true_mark(70)
  cup.advance()

  cup.mark(cup.eve, cup.ann, cup.injection, 90)
  cup.mark(cup.sam, cup.ann, cup.injection, 77)
  cup.mark(cup.eve, cup.ann, cup.dressing, 74)
  cup.mark(cup.eve, cup.bo, cup.injection, 88)
  cup.mark(lee, cup.bo, cup.injection, 86)
  cup.mark(lee, cup.bo, cup.dressing, 75)
  cup.mark(cup.eve, cup.cy, cup.injection, 64)
  cup.mark(lee, cup.cy, cup.injection, 60)
  cup.mark(cup.sam, cup.cy, cup.dressing, 70)
}

pub fn fully_marked() -> (Cup, Actor) {
  (cup, lee) = prepared()
  open_and_mark(cup, lee)
  (cup, lee)
}
