// The heat, with several examiners to a performance. Lee joins Eve and Sam at every station, and
// their gaps are 0, +4 and −10.
import calls
import server/scenarios
import ./heat
import ./panel
import ./rows { ExaminerCount }
import ./scene { Actor, Cup, lapse }
import ./stations { StationForm }

// Returns the contest, and Lee.
pub fn prepared(examiners: ExaminerCount = 2, has_dressing: Bool = false) -> (Cup, Actor) {
  var cup = heat.prepared()
  lee = Actor("lee", :examiner)
  cup.chief.send(Server.panel.add(cup.id, [lee.id]))
  cup.post(lee, cup.injection)
  cup.set_examiners(examiners)
  if has_dressing {
    dressing = StationForm { title: "Dressing", safety_steps: "Washes hands", examiners }
    cup.dressing = cup.chief.send(Server.stations.add(cup.id, dressing))
    for examiner in [cup.eve, cup.sam, lee] { cup.post(examiner, cup.dressing) }
  }

  (cup, lee)
}

pub fn with_true_mark(examiners: ExaminerCount = 2, has_dressing: Bool = false) -> (Cup, Actor) {
  (cup, lee) = prepared(examiners, has_dressing)
  cup.advance()
  cup.mark_demonstration(cup.eve, 74)
  cup.mark_demonstration(cup.sam, 60)
  cup.mark_demonstration(lee, 70)
  cup.set_true_mark(70)
  (cup, lee)
}

pub fn at_stations(examiners: ExaminerCount = 2, has_dressing: Bool = false) -> (Cup, Actor) {
  (cup, lee) = with_true_mark(examiners, has_dressing)
  cup.advance()
  (cup, lee)
}

// Eve has given Ann 90 with the step missed, and Sam has given her 76. They've given Bo 64 and 60.
pub fn after_anns_lapse() -> Cup {
  (cup, _) = at_stations()
  cup.mark(cup.eve, cup.ann, cup.injection, lapse.mark, lapse.missed_steps)
  cup.mark(cup.sam, cup.ann, cup.injection, 76)
  cup.mark(cup.eve, cup.bo, cup.injection, 64)
  cup.mark(cup.sam, cup.bo, cup.injection, 60)
  cup
}
