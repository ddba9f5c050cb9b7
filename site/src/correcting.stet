// The buttons that strike out a mark, order a retake, accept a performance and clear kept steps,
// and the chief's log of them.
import calls
import locale
import widgets/dialog
import ../../share/bidi { isolated }
import ../../share/striking
import ../../src/correction_log { LogPage, LoggedOutcome }
import ../../src/corrections { GivenMark, ShownPerformance }
import ../../src/rows { AdjustedMark, Grounds }
import ../../src/standings { KeptLine, Line }
import ../../src/turns { SheetForm, Turn }
import ./layout { Field }
import ./safety { MissedSteps, steps_in_line }

// `is_shared` says that several examiners mark each performance there. `is_own` is for an
// examiner's own sheet, and `has_changes` says that it has some that aren't saved.
pub view StrikeOut(
  turn: Turn,
  examiner_id: Text,
  sheet: SheetForm,
  is_shared: Bool,
  is_own: Bool = false,
  has_changes: Bool = false,
  on.struck_out,
) {
  live decision = calls.deciding_on(GivenMark { examiner_id, sheet })
  live is_ticked = not sheet.missed_steps.is_empty()
  var is_asking = false

  <div><button class="small" on.click={@is_asking = true}>"Strike out this mark"</button></div>
  if @is_asking and has_changes {
    <dialog.Dialog aria-label="Strike out a mark" class="stack" on.close={@is_asking = false}>
      <hgroup>
        <h2>"Save or discard your changes first"</h2>
        <p>"This sheet has changes that aren't saved, and a strike-out would lose them."</p>
      </hgroup>
      <footer><button on.click={@is_asking = false}>"Back to the sheet"</button></footer>
    </dialog.Dialog>
  } else if @is_asking {
    <dialog.Dialog aria-label="Strike out a mark" on.close={@is_asking = false}>
      <form
        on.submit={
          await Server.corrections.strike_out(turn, @decision.seen, form)
          await on.struck_out()
        }
      >
        <hgroup>
          <h2>"Strike out this mark of {sheet.mark}?"</h2>
          if is_shared {
            <p>
              "This removes only this mark and its ticks, and the chief examiner sees why. A retake needs a chief examiner."
            </p>
          } else {
            <p>"The student goes back in the station's queue, and the chief examiner sees why."</p>
          }
        </hgroup>
        if striking.needs_choice(is_shared, is_own, @is_ticked) {
          <GroundsField is_shared={is_shared} is_ticked={@is_ticked}/>
        }
        <Field label="Reason" name="reason" autocomplete="off" required autofocus/>
        <footer>
          <button class="danger">"Strike out"</button>
          <button type="button" on.click={@is_asking = false}>"Cancel"</button>
        </footer>
      </form>
    </dialog.Dialog>
  }
}

table label_of(grounds: Grounds) -> Str {
  :wrong_student => "Wrong student"
  :retake        => "Retake"
}

fn effect_of(grounds: Grounds, is_shared: Bool, is_ticked: Bool) -> Text {
  refusal = "A sheet that an examiner has begun will be refused, and its ticks won't be kept."
  match grounds {
    :wrong_student if is_ticked => "This mark's missed safety steps are removed with it."
    :wrong_student => "This mark wasn't for this student, whose attempt can still be marked."
    :retake if is_shared => "Nothing is removed, since a chief examiner must order it."
    :retake if is_ticked => "This mark's missed safety steps still count against the student, unless a chief examiner clears them. {refusal}"
    :retake => "The student has a new attempt. {refusal}"
  }
}

// The choice decides a student's place, so neither is ever chosen for them.
view GroundsField(is_shared: Bool, is_ticked: Bool) {
  <fieldset name="grounds" class="grounds" data-never-store="">
    <legend>
      if is_ticked {
        "This mark has a missed safety step. Why is it being struck out?"
      } else {
        "Why is this mark being struck out?"
      }
    </legend>
    for grounds in Grounds.all {
      <label class="tick">
        <input
          type="radio"
          name="grounds"
          value={grounds.name}
          aria-label={label_of(grounds)}
          aria-describedby="effect-{grounds.name}"
          required
        />
        <span>
          <b>{label_of(grounds)}</b>
          <small id="effect-{grounds.name}">{effect_of(grounds, is_shared, is_ticked)}</small>
        </span>
      </label>
    }
  </fieldset>
}

pub fn sheet_of(mark: AdjustedMark) -> SheetForm {
  SheetForm { mark: mark.raw, missed_steps: mark.missed_steps, feedback: mark.feedback }
}

fn performance_in(line: Line) -> ShownPerformance {
  marks = List.filled_by(line.markers.size, i => GivenMark {
    examiner_id: line.markers[i].id,
    sheet: sheet_of(line.score.marks[i]),
  })

  ShownPerformance { retakes: line.retakes, marks }
}

pub view OrderRetake(turn: Turn, line: Line) {
  live decision = calls.deciding_on(performance_in(line))
  live missing = line.examiners - line.markers.size
  var is_asking = false

  <button class="small" on.click={@is_asking = true}>"Order a retake"</button>
  if @is_asking {
    <dialog.Dialog aria-label="Order a retake" on.close={@is_asking = false}>
      <form
        on.submit={
          await Server.corrections.order_retake(turn, @decision.seen, form)
          @is_asking = false
        }
      >
        <hgroup>
          <h2>"Order a retake at {isolated(line.score.station)}?"</h2>
          <p>
            "Every mark for this performance is struck out. Their missed safety steps still count against the student, unless a chief examiner clears them."
          </p>
        </hgroup>
        if @missing > 0 {
          <p class="alert warning">
            "{@missing.with_noun("mark is", "marks are")} still missing. A sheet that an examiner has begun will be refused, and its ticks won't be kept."
          </p>
        }
        <Field label="Reason" name="reason" autocomplete="off" required autofocus/>
        <footer>
          <button class="danger">"Order the retake"</button>
          <button type="button" on.click={@is_asking = false}>"Cancel"</button>
        </footer>
      </form>
    </dialog.Dialog>
  }
}

pub view AcceptPerformance(turn: Turn, line: Line) {
  live decision = calls.deciding_on(performance_in(line))
  var is_asking = false

  <button class="small" on.click={@is_asking = true}>"Accept with fewer marks"</button>
  if @is_asking {
    <dialog.Dialog aria-label="Accept a performance" on.close={@is_asking = false}>
      <form on.submit={await Server.corrections.accept(turn, @decision.seen, form)}>
        <hgroup>
          <h2>
            "Accept {isolated(line.score.station)} with {line.markers.size} of {line.examiners} marks?"
          </h2>
          <p>
            "It then counts toward the student's total. A later mark still counts, and a strike-out or a retake cancels this."
          </p>
        </hgroup>
        <Field label="Reason" name="reason" autocomplete="off" required autofocus/>
        <footer>
          <button class="primary">"Accept"</button>
          <button type="button" on.click={@is_asking = false}>"Cancel"</button>
        </footer>
      </form>
    </dialog.Dialog>
  }
}

pub view ClearKeptSteps(turn: Turn, line: KeptLine) {
  live decision = calls.deciding_on(line.revision)
  var is_asking = false

  <div><button class="small" on.click={@is_asking = true}>"Clear these steps"</button></div>
  if @is_asking {
    <dialog.Dialog aria-label="Clear kept steps" on.close={@is_asking = false}>
      <form on.submit={await Server.corrections.clear_kept_steps(turn, @decision.seen, form)}>
        <hgroup>
          <h2>"Clear the kept steps at {isolated(line.miss.station)}?"</h2>
          <p>
            "They'll no longer count against the student. A step that's ticked on their present mark still does."
          </p>
        </hgroup>
        <MissedSteps label="Missed on an earlier attempt" steps={line.miss.steps}/>
        <Field label="Reason" name="reason" autocomplete="off" required autofocus/>
        <footer>
          <button class="danger">"Clear"</button>
          <button type="button" on.click={@is_asking = false}>"Cancel"</button>
        </footer>
      </form>
    </dialog.Dialog>
  }
}

pub view CorrectionLog(log: LogPage, edit cursor: Text) {
  <section class="corrections">
    <h2>"Corrections"</h2>
    if log.entries.is_empty() {
      <p class="muted">"No mark has been changed or struck out."</p>
    }
    <ul class="list">
      for entry in log.entries {
        whose = if entry.examiner is some(name) { "{isolated(name)}'s " } else { "" }
        <li>
          <div>
            <p>"{entry.student} at {isolated(entry.station)}: {whose}{summary(entry.outcome)}"</p>
            <small>"{isolated(entry.author)}, {locale.date_time(entry.at)}"</small>
          </div>
        </li>
      }
    </ul>
    <div class="row">
      if not @cursor.is_empty() {
        <button class="small" on.click={@cursor = ""}>"Newest corrections"</button>
      }
      if log.older is some(older) {
        <button class="small" on.click={@cursor = older}>"Older corrections"</button>
      }
    </div>
  </section>
}

fn describe(sheet: SheetForm) -> Text {
  if sheet.missed_steps.is_empty() { return "{sheet.mark}" }
  "{sheet.mark} (missed: {steps_in_line(sheet.missed_steps)})"
}

fn summary(outcome: LoggedOutcome) -> Text {
  match outcome {
    :changed(was, now) if now.feedback == was.feedback => "{describe(was)} → {describe(now)}"
    :changed(was, now) => "{describe(was)} → {describe(now)}, with new feedback"
    :struck_out(was, none, reason) => "{describe(was)} → struck out ({isolated(reason)})"
    :struck_out(was, some(grounds), reason) =>
      "{describe(was)} → struck out as “{label_of(grounds)}” ({isolated(reason)})"
    :cleared(steps, reason) =>
      "missed on an earlier attempt: {steps_in_line(steps)} → cleared ({isolated(reason)})"
    :accepted(mark_count, examiners, reason) =>
      "{mark_count} of {examiners} marks → accepted ({isolated(reason)})"
    :retaken(marks, reason) => {
      given = marks.map(it => "{isolated(it.examiner)}'s {describe(it.sheet)}")
      "{if given.is_empty() { "no marks" } else { given.join(", ") }} → retake ordered ({isolated(reason)})"
    }
  }
}
