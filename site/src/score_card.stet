// A student's marks, as both they and the chief see them.
import icons { Icon }
import ../../src/rows { StationScore }
import ./gaps { leaning, signed }
import ./safety { SafetyBadge }

pub view Totals(scores: [StationScore], maximum: Int) {
  live possible = scores.size * maximum

  <dl class="stats">
    <div><dt>"Adjusted total"</dt><dd>"{scores.sum(it => it.adjusted)} of {@possible}"</dd></div>
    <div><dt>"Raw total"</dt><dd>"{scores.sum(it => it.raw)} of {@possible}"</dd></div>
    <div><dt>"Safety steps missed"</dt><dd>"{scores.sum(it => it.missed_steps.size)}"</dd></div>
  </dl>
}

pub view ScoreCard(score: StationScore, children: view()) {
  <li class="card stack">
    <div class="spread">
      <h3>{score.station}</h3><SafetyBadge missed={score.missed_steps.size}/>
    </div>
    <dl class="sum">
      <div><dt>"Raw"</dt><dd>"{score.raw}"</dd></div>
      <div><dt>"Change"</dt><dd>{signed(score.adjusted - score.raw)}</dd></div>
      <div><dt>"Adjusted"</dt><dd>"{score.adjusted}"</dd></div>
    </dl>
    <small class="muted why">{explain(score)}</small>
    if not score.missed_steps.is_empty() {
      <ul class="safety-steps missed">
        for step in score.missed_steps {
          <li><Icon name={icons.shield_alert}/>"Missed: {step}"</li>
        }
      </ul>
    }
    if not score.feedback.is_blank() { <blockquote class="prose">{score.feedback}</blockquote> }
    children()
  </li>
}

fn explain(score: StationScore) -> Text {
  cause = "On the demonstration, this examiner was {leaning(score.gap).lower_ascii()}."
  if score.adjusted == score.raw - score.gap { return cause }
  if score.gap > 0 {
    "{cause} A mark stops at zero."
  } else {
    "{cause} A mark stops at the maximum."
  }
}
