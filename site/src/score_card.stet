// A student's marks, as both they and the chief see them.
import ../../src/rows { EarlierMiss, StationScore }
import ./gaps { leaning, signed }
import ./safety { MissedSteps, SafetyBadge, count_missed }

pub view Totals(scores: [StationScore], earlier: [EarlierMiss], maximum: Int) {
  live possible = scores.size * maximum

  <dl class="stats">
    <div><dt>"Adjusted total"</dt><dd>"{scores.sum(it => it.adjusted)} of {@possible}"</dd></div>
    <div><dt>"Raw total"</dt><dd>"{scores.sum(it => it.raw)} of {@possible}"</dd></div>
    <div><dt>"Safety steps missed"</dt><dd>"{count_missed(scores, earlier)}"</dd></div>
  </dl>
}

// `earlier` is the student's, at every station.
pub view ScoreCard(score: StationScore, earlier: [EarlierMiss], children: view()) {
  live missed = count_missed([score], earlier.filter(it => it.station == score.station))

  <li class="card stack">
    <div class="spread">
      <h3>{score.station}</h3><SafetyBadge missed={@missed}/>
    </div>
    <dl class="sum">
      <div><dt>"Raw"</dt><dd>"{score.raw}"</dd></div>
      <div><dt>"Change"</dt><dd>{signed(score.adjusted - score.raw)}</dd></div>
      <div><dt>"Adjusted"</dt><dd>"{score.adjusted}"</dd></div>
    </dl>
    <small class="muted why">{explain(score)}</small>
    if not score.missed_steps.is_empty() {
      <MissedSteps label="Missed" steps={score.missed_steps}/>
    }
    if not score.feedback.is_blank() { <blockquote class="prose">{score.feedback}</blockquote> }
    children()
  </li>
}

pub view EarlierMissCard(miss: EarlierMiss, children: view()) {
  <li class="card stack">
    <h3>"{miss.station}, before a retake"</h3>
    <MissedSteps label="Missed on an earlier attempt" steps={miss.steps}/>
    children()
  </li>
}

fn explain(score: StationScore) -> Text {
  cause = "On the demonstration, this examiner was {leaning(score.gap).lower_ascii()}."
  if score.adjusted == score.raw - score.gap { return cause }
  if score.gap > 0 {
    "{cause} A mark stops at zero."
  } else {
    "{cause} A mark stops at the maximum."
  }
}
