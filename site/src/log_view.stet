// The chief's log of corrections, and how each kind of entry is worded.
import locale
import ../../share/bidi { isolated }
import ../../src/correction_log { LogPage, LoggedOutcome }
import ../../src/turns { SheetForm }
import ./safety { steps_in_line }
import ./strike_outs { label_of }

pub view CorrectionLog(log: LogPage, edit cursor: Text) {
  <section class="corrections">
    <h2>"Corrections"</h2>
    if log.entries.is_empty() {
      <p class="muted">"No mark has been changed or struck out."</p>
    }
    <ul class="list">
      for entry in log.entries {
        whose = if entry.examiner is some(name) { "{isolated(name)}'s " } else { "" }
        <li>
          <div>
            <p>"{entry.student} at {isolated(entry.station)}: {whose}{summary(entry.outcome)}"</p>
            <small>"{isolated(entry.author)}, {locale.date_time(entry.at)}"</small>
          </div>
        </li>
      }
    </ul>
    <div class="row">
      if not @cursor.is_empty() {
        <button class="small" on.click={@cursor = ""}>"Newest corrections"</button>
      }
      if log.older is some(older) {
        <button class="small" on.click={@cursor = older}>"Older corrections"</button>
      }
    </div>
  </section>
}

fn describe(sheet: SheetForm) -> Text {
  if sheet.missed_steps.is_empty() { return "{sheet.mark}" }
  "{sheet.mark} (missed: {steps_in_line(sheet.missed_steps)})"
}

fn summary(outcome: LoggedOutcome) -> Text {
  match outcome {
    :changed(was, now) if now.feedback == was.feedback => "{describe(was)} → {describe(now)}"
    :changed(was, now) => "{describe(was)} → {describe(now)}, with new feedback"
    :struck_out(was, none, reason) => "{describe(was)} → struck out ({isolated(reason)})"
    :struck_out(was, some(grounds), reason) =>
      "{describe(was)} → struck out as “{label_of(grounds)}” ({isolated(reason)})"
    :cleared(steps, reason) =>
      "missed on an earlier attempt: {steps_in_line(steps)} → cleared ({isolated(reason)})"
    :accepted(mark_count, examiners, reason) =>
      "{mark_count} of {examiners} marks → accepted ({isolated(reason)})"
    :retaken(marks, reason) => {
      given = marks.map(it => "{isolated(it.examiner)}'s {describe(it.sheet)}")
      "{if given.is_empty() { "no marks" } else { given.join(", ") }} → retake ordered ({isolated(reason)})"
    }
  }
}
