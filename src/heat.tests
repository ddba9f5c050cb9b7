// The cup, cut down so that a scene's sums are plain. It's marked out of 100, and its one station,
// the injection, has one safety step. Ann is number 1, Bo is number 2, and Cy hasn't entered.
import calls { Edit, Seen }
import ./contests { Details, details_of }
import ./cup
import ./scene { Cup }
import ./stations { StationForm }
import ./students

pub fn prepared() -> Cup {
  heat = cup.prepared()
  details = details_of("Spring Cup")
  raising = Edit.of(details, Details { ..details, maximum: 100 })
  _ = heat.chief.send(Server.contests.update(heat.id, raising))

  [injection, dressing] = heat.chief.send(Server.stations.list(heat.id)) else panic("there are two")
  easing =
    Edit.of(injection.form, StationForm { title: "Injection", safety_steps: "Checks identity" })
  _ = heat.chief.send(Server.stations.update(heat.id, injection.id, easing))
  heat.chief.send(Server.stations.remove(heat.id, Seen.of(dressing)))
  heat.cy.client.send(Server.students.leave(heat.id))
  heat
}

pub fn at_demonstration() -> Cup {
  heat = prepared()
  heat.advance()
  heat
}

// Eve is generous by 4, and Sam is strict by 10.
fn finish_demonstration(heat: Cup) {
  heat.mark_demonstration(heat.eve, 74)
  heat.mark_demonstration(heat.sam, 60)
  heat.set_true_mark(70)
}

pub fn with_true_mark() -> Cup {
  heat = at_demonstration()
  finish_demonstration(heat)
  heat
}

// Takes a heat that's being prepared as far as its stations.
pub fn open_stations(heat: Cup) {
  heat.advance()
  finish_demonstration(heat)
  heat.advance()
}

pub fn at_stations() -> Cup {
  heat = prepared()
  open_stations(heat)
  heat
}
