// A student's marks, as both they and the chief see them.
import icons { Icon }
import ../../share/bidi { isolated }
import ../../share/points { shown }
import ../../src/rows { AdjustedMark, EarlierMiss, Points, StationScore }
import ../../src/standings { Line }
import ./gaps { leaning }
import ./safety { MissedSteps, SafetyBadge, count_missed }

// A performance adds nothing until it's complete.
pub fn total_of(scores: [StationScore]) -> Points {
  complete = scores.filter_map(it => it.averages)
  Points { raw: complete.sum(it => it.raw), adjusted: complete.sum(it => it.adjusted) }
}

pub view Totals(scores: [StationScore], earlier: [EarlierMiss], maximum: Int) {
  live total = total_of(scores)
  live possible = scores.count(it => it.averages is not none) * maximum

  <dl class="stats">
    <div>
      <dt>"Adjusted total"</dt>
      <dd>"{shown(@total.adjusted)} "<small class="out-of">"of {@possible}"</small></dd>
    </div>
    <div>
      <dt>"Raw total"</dt>
      <dd>"{shown(@total.raw)} "<small class="out-of">"of {@possible}"</small></dd>
    </div>
    <div><dt>"Safety steps missed"</dt><dd>"{count_missed(scores, earlier)}"</dd></div>
  </dl>
}

// `earlier` is the student's, at every station. `signature` goes below the mark at that position.
pub view ScoreCard(
  score: StationScore,
  earlier: [EarlierMiss],
  alerts: view(),
  signature: view(Int),
  children: view(),
) {
  live missed = count_missed([score], earlier.filter(it => it.station == score.station))

  <li class="card stack">
    <div class="spread">
      <h3>{score.station}</h3>
      if not score.marks.is_empty() { <SafetyBadge missed={@missed}/> }
    </div>
    alerts()
    if score.averages is some(averages) {
      if score.marks.size > 1 {
        <small class="muted">"The average of {score.marks.size} marks"</small>
      }
      <dl class="sum">
        <div><dt>"Raw"</dt><dd>{shown(averages.raw)}</dd></div>
        <div><dt>"Change"</dt><dd>{change_in(averages)}</dd></div>
        <div><dt>"Adjusted"</dt><dd>{shown(averages.adjusted)}</dd></div>
      </dl>
    } else if score.marks.is_empty() {
      <small class="muted">"This has no marks yet."</small>
    } else {
      <small class="muted">"This isn't fully marked, so it adds nothing to the totals."</small>
    }
    <ul class="marks">
      for i, mark in score.marks key i {
        // The figures above already give a mark that stands alone.
        is_alone = score.marks.size == 1 and score.averages is not none
        <li class="stack" class.sheet={not is_alone}>
          if not is_alone {
            <b class="figures">"{mark.raw} adjusted to {mark.adjusted}"</b>
          }
          <small class="muted why">{explain(mark)}</small>
          if not mark.missed_steps.is_empty() {
            <MissedSteps label="Missed" steps={mark.missed_steps}/>
          }
          if not mark.feedback.is_blank() { <blockquote class="prose">{mark.feedback}</blockquote> }
          signature(i)
        </li>
      }
    </ul>
    children()
  </li>
}

// Tells a chief that a performance has only some of its marks, or that its examiners disagree.
pub view Alerts(line: Line) {
  if 0 < line.markers.size < line.examiners {
    note = if line.score.averages is none { "" } else { ", accepted" }
    <span class="badge">"{line.markers.size} of {line.examiners}{note}"</span>
  }
  if line.flags.marks_differ {
    <span class="badge warning"><Icon name={icons.flag}/>"Marks differ"</span>
  }
  if line.flags.ticks_differ {
    <span class="badge warning"><Icon name={icons.flag}/>"Ticks differ"</span>
  }
}

pub fn has_alerts(line: Line) -> Bool {
  0 < line.markers.size < line.examiners or line.flags.marks_differ or line.flags.ticks_differ
}

fn change_in(averages: Points) -> Text {
  change = averages.adjusted - averages.raw
  if change > 0 { "+{shown(change)}" } else if change < 0 { "−{shown(-change)}" } else { "0" }
}

pub view EarlierMissCard(miss: EarlierMiss, children: view()) {
  <li class="card stack">
    <h3>"{isolated(miss.station)}, before a retake"</h3>
    <MissedSteps label="Missed on an earlier attempt" steps={miss.steps}/>
    children()
  </li>
}

fn explain(mark: AdjustedMark) -> Text {
  cause = "On the demonstration, this examiner was {leaning(mark.gap).lower_ascii()}."
  if mark.adjusted == mark.raw - mark.gap { return cause }
  if mark.gap > 0 {
    "{cause} A mark stops at zero."
  } else {
    "{cause} A mark stops at the maximum."
  }
}
