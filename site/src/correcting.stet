// A chief's buttons that order a retake, accept a performance and clear kept steps.
import calls
import ../../share/bidi { isolated }
import ../../src/corrections { GivenMark, ShownPerformance }
import ../../src/rows { AdjustedMark }
import ../../src/standings { KeptLine, Line }
import ../../src/turns { SheetForm, Turn }
import ./reasons { ReasonButton }
import ./safety { MissedSteps }

pub fn sheet_of(mark: AdjustedMark) -> SheetForm {
  SheetForm { mark: mark.raw, missed_steps: mark.missed_steps, feedback: mark.feedback }
}

fn performance_in(line: Line) -> ShownPerformance {
  marks = List.filled_by(line.markers.size, i => GivenMark {
    examiner_id: line.markers[i].id,
    sheet: sheet_of(line.score.marks[i]),
  })

  ShownPerformance { retakes: line.retakes, marks }
}

pub view OrderRetake(turn: Turn, line: Line) {
  live decision = calls.deciding_on(performance_in(line))
  live missing = line.examiners - line.markers.size
  var is_asking = false

  <ReasonButton
    kind={:retake}
    is_asking={edit @is_asking}
    on.submit={
      await Server.corrections.order_retake(turn, @decision.seen, form)
      @is_asking = false
    }
  >
    <hgroup>
      <h2>"Order a retake at {isolated(line.score.station)}?"</h2>
      <p>
        "Every mark for this performance is struck out. Their missed safety steps still count against the student, unless a chief examiner clears them."
      </p>
    </hgroup>
    if @missing > 0 {
      <p class="alert warning">
        "{@missing.with_noun("mark is", "marks are")} still missing. A sheet that an examiner has begun will be refused, and its ticks won't be kept."
      </p>
    }
  </ReasonButton>
}

pub view AcceptPerformance(turn: Turn, line: Line) {
  live decision = calls.deciding_on(performance_in(line))

  <ReasonButton
    kind={:acceptance}
    on.submit={await Server.corrections.accept(turn, @decision.seen, form)}
  >
    <hgroup>
      <h2>
        "Accept {isolated(line.score.station)} with {line.markers.size} of {line.examiners} marks?"
      </h2>
      <p>
        "It then counts toward the student's total. A later mark still counts, and a strike-out or a retake cancels this."
      </p>
    </hgroup>
  </ReasonButton>
}

pub view ClearKeptSteps(turn: Turn, line: KeptLine) {
  live decision = calls.deciding_on(line.revision)

  <div>
    <ReasonButton
      kind={:clearing}
      on.submit={await Server.corrections.clear_kept_steps(turn, @decision.seen, form)}
    >
      <hgroup>
        <h2>"Clear the kept steps at {isolated(line.miss.station)}?"</h2>
        <p>
          "They'll no longer count against the student. A step that's ticked on their present mark still does."
        </p>
      </hgroup>
      <MissedSteps label="Missed on an earlier attempt" steps={line.miss.steps}/>
    </ReasonButton>
  </div>
}
