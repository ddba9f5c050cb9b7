// The heat, with several examiners to a performance. Lee joins Eve and Sam at every station, and
// is returned with the contest.
import ./heat
import ./rows { ExaminerCount }
import ./scene { Actor, Cup, lapse }
import ./stations { StationForm }

pub const dressing = StationForm { title: "Dressing", safety_steps: "Washes hands" }

pub fn with_stations(first: StationForm, second: StationForm?) -> (Cup, Actor) {
  (cup, lee) = (heat.prepared(first, second), Actor("lee", :examiner))
  cup.add_to_panel([lee])
  cup.post_everywhere(lee)
  (cup, lee)
}

pub fn prepared(examiners: ExaminerCount = 2, has_dressing: Bool = false) -> (Cup, Actor) {
  second = if has_dressing { some(StationForm { ..dressing, examiners }) } else { none }
  with_stations(StationForm { ..heat.injection, examiners }, second)
}

pub fn with_true_mark() -> (Cup, Actor) {
  (cup, lee) = prepared()
  heat.hold_demonstration(cup, lee)
  (cup, lee)
}

pub fn at_stations(examiners: ExaminerCount = 2, has_dressing: Bool = false) -> (Cup, Actor) {
  (cup, lee) = prepared(examiners, has_dressing)
  heat.open_stations(cup, lee)
  (cup, lee)
}

// Eve has given Ann 90 with the step missed, and Sam 76 with no tick. They've given Bo 64 and 60.
pub fn with_disputed_lapse() -> Cup {
  (cup, _) = at_stations()
  cup.mark(cup.eve, cup.ann, cup.injection, lapse.mark, lapse.missed_steps)
  cup.mark(cup.sam, cup.ann, cup.injection, 76)
  cup.mark(cup.eve, cup.bo, cup.injection, 64)
  cup.mark(cup.sam, cup.bo, cup.injection, 60)
  cup
}
