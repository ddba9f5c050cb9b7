// The contest that most scenes share. It's marked out of 50, and has two stations. Eve examines at
// both, and Sam at the injection alone.
import ./contests { details_of }
import ./scene { Cup }
import ./stations { StationForm }

pub fn prepared() -> Cup {
  injection = StationForm { title: "Injection", safety_steps: "Checks identity\nBins the needle" }
  dressing = StationForm { title: "Dressing", safety_steps: "Washes hands" }
  cup = Cup(details_of("Spring Cup"), injection, dressing)
  cup.enter([cup.ann, cup.bo, cup.cy])
  cup.add_to_panel([cup.eve, cup.sam])
  cup.post_everywhere(cup.eve)
  cup.post(cup.sam, cup.injection)
  cup
}

pub fn at_demonstration() -> Cup {
  cup = prepared()
  cup.advance()
  cup
}

pub fn at_stations() -> Cup {
  cup = at_demonstration()
  finish_demonstration(cup)
  cup.advance()
  cup
}

pub fn fully_marked() -> Cup {
  cup = at_stations()
  mark_everyone(cup)
  cup
}

// Eve is generous by 4, and Sam is strict by 5.
pub fn finish_demonstration(cup: Cup) {
  cup.mark_demonstration(cup.eve, 34)
  cup.mark_demonstration(cup.sam, 25)
  cup.set_true_mark(30)
}

// Ann's raw marks beat Bo's, but his adjusted marks beat hers. Cy has the most points, with one
// mark that stops at the maximum, but missed a safety step.
pub fn mark_everyone(cup: Cup) {
  cup.mark(cup.eve, cup.ann, cup.injection, 42)
  cup.mark(cup.eve, cup.ann, cup.dressing(), 33)
  cup.mark(cup.sam, cup.bo, cup.injection, 37)
  cup.mark(cup.eve, cup.bo, cup.dressing(), 31)
  cup.mark(cup.sam, cup.cy, cup.injection, 48)
  cup.mark(cup.eve, cup.cy, cup.dressing(), 49, missed: ["Washes hands"])
}
