// A contest whose sums are plain. It's marked out of 100, and its one station, the injection, has
// one safety step and takes one examiner. Ann is number 1, Bo is number 2, and Cy hasn't entered.
import ./contests { Details, details_of }
import ./scene { Actor, Cup, lapse }
import ./stations { StationForm }

pub const injection = StationForm { title: "Injection", safety_steps: "Checks identity" }

// Eve and Sam are posted at every station.
pub fn prepared(first: StationForm = injection, second: StationForm? = none) -> Cup {
  cup = Cup(Details { ..details_of("Spring Cup"), maximum: 100 }, first, second)
  cup.enter([cup.ann, cup.bo])
  cup.add_to_panel([cup.eve, cup.sam])
  for examiner in [cup.eve, cup.sam] { cup.post_everywhere(examiner) }
  cup
}

// Takes a contest that's being prepared as far as its true mark. Eve is generous by 4, Sam is
// strict by 10, and Lee, who isn't on every panel, is spot on.
pub fn hold_demonstration(cup: Cup, lee: Actor? = none) {
  cup.advance()
  cup.mark_demonstration(cup.eve, 74)
  cup.mark_demonstration(cup.sam, 60)
  if lee is some(examiner) { cup.mark_demonstration(examiner, 70) }
  cup.set_true_mark(70)
}

pub fn open_stations(cup: Cup, lee: Actor? = none) {
  hold_demonstration(cup, lee)
  cup.advance()
}

pub fn at_demonstration() -> Cup {
  cup = prepared()
  cup.advance()
  cup
}

pub fn with_true_mark() -> Cup {
  cup = prepared()
  hold_demonstration(cup)
  cup
}

pub fn at_stations() -> Cup {
  cup = prepared()
  open_stations(cup)
  cup
}

// Eve has given Ann 90 with the step missed, and Bo 60.
pub fn with_lone_lapse() -> Cup {
  cup = at_stations()
  cup.mark(cup.eve, cup.ann, cup.injection, lapse.mark, lapse.missed_steps)
  cup.mark(cup.eve, cup.bo, cup.injection, 60)
  cup
}
