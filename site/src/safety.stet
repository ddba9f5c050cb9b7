// How missed safety steps are shown.
import icons { Icon }
import ../../share/bidi { isolated }
import ../../src/rows { EarlierMiss, StationScore }
import ../../src/standings { Standing }

// A station's step counts once, however often it was missed, and however many ticked it.
pub fn count_missed(scores: [StationScore], earlier: [EarlierMiss]) -> Int {
  var missed = Set<(Text, Text)>()
  for score in scores {
    for mark in score.marks {
      for step in mark.missed_steps { _ = missed.add((score.station, step)) }
    }
  }

  for miss in earlier {
    for step in miss.steps { _ = missed.add((miss.station, step)) }
  }

  missed.size
}

pub fn count_missed_in(standing: Standing) -> Int {
  count_missed(
    standing.lines.map(line => copy line.score),
    standing.kept.map(line => copy line.miss),
  )
}

pub fn steps_in_line(steps: [Text]) -> Text { steps.map(it => isolated(it)).join("; ") }

pub view SafetyBadge(missed: Int) {
  if missed == 0 {
    <span class="badge success"><Icon name={icons.shield_check}/>"Safe"</span>
  } else {
    <span class="badge danger"><Icon name={icons.shield_alert}/>"Missed {missed}"</span>
  }
}

pub view MissedSteps(label: Str, steps: [Text]) {
  <ul class="safety-steps missed">
    for step in steps {
      <li><Icon name={icons.shield_alert}/>"{label}: {isolated(step)}"</li>
    }
  </ul>
}
