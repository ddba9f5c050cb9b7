// A contest in which the winner is the best at neither station. It's marked out of 100, the
// injection takes two examiners and the dressing one, and Eve's, Sam's and Lee's gaps are +4, −10
// and 0. Adjusted, Ann has 86.5 and 70, Bo has 85 and 75, and Cy has 60 and 80.
import ./heat
import ./jury
import ./rows { Title }
import ./scene { Actor, Cup }
import ./stations { StationForm }

// Returns the contest, and Lee.
pub fn prepared(first_station: Title = "Injection") -> (Cup, Actor) {
  first = StationForm { ..heat.injection, title: first_station, examiners: 2 }
  (cup, lee) = jury.with_stations(first, jury.dressing)
  cup.enter([cup.cy])
  (cup, lee)
}

pub fn open_and_mark(cup: Cup, lee: Actor) {
  heat.open_stations(cup, lee)
  cup.mark(cup.eve, cup.ann, cup.injection, 90)
  cup.mark(cup.sam, cup.ann, cup.injection, 77)
  cup.mark(cup.eve, cup.ann, cup.dressing(), 74)
  cup.mark(cup.eve, cup.bo, cup.injection, 88)
  cup.mark(lee, cup.bo, cup.injection, 86)
  cup.mark(lee, cup.bo, cup.dressing(), 75)
  cup.mark(cup.eve, cup.cy, cup.injection, 64)
  cup.mark(lee, cup.cy, cup.injection, 60)
  cup.mark(cup.sam, cup.cy, cup.dressing(), 70)
}

pub fn fully_marked() -> (Cup, Actor) {
  (cup, lee) = prepared()
  open_and_mark(cup, lee)
  (cup, lee)
}
