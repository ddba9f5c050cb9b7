// The mark sheet that an examiner fills in for one student, often on a phone.
import drafts
import editing { Draft }
import icons
import router
import widgets/toasts
import ../../share/bidi { isolated }
import ../../src/account
import ../../src/contests
import ../../src/corrections { GivenMark }
import ../../src/marking { Candidate }
import ../../src/turns { Turn }
import ./addresses
import ./layout { BackLink, Field, Shell }
import ./notice { Notice }
import ./strike_outs { OwnStrikeOut }
import ./unsaved_sheets

view SheetScreen(
  id: Text,
  station_id: Text,
  student_id: Text,
) at "/contests/{id}/marking/{station_id}/{student_id}" in Shell {
  live queue = await Server.marking.queue(id, station_id)
  live contest = await Server.contests.one(id)
  live me = await Server.account.me()
  live turn = Turn { contest_id: id, student_id, station_id }
  live found = copy @queue.candidates.first_where(it => it.student.id == student_id)
  live unsaved = unsaved_sheets.of_turn(@turn, @found?.retakes else 0)

  <title>"Mark sheet"</title>
  <div class="stack clipboard">
    <BackLink href={addresses.queue(id, station_id)}>{@queue.title}</BackLink>
    if @found is some(candidate) {
      <hgroup>
        <span class="eyebrow">"Number {candidate.student.number}"</span>
        <h1>{candidate.student.name}</h1>
        <p class="prose">{@queue.task}</p>
      </hgroup>
      if @queue.examiners > 1 {
        <p class="muted">"Marked by {candidate.mark_count} of {@queue.examiners} examiners."</p>
      }
      if candidate.is_marked and candidate.my_sheet is none {
        <Notice
          icon={icons.users}
          title="Already marked"
          text={
            if @queue.examiners == 1 {
              "Another examiner has marked this student here."
            } else {
              "Other examiners have given all of this student's marks here."
            }
          }
        />
      } else {
        <MarkSheet
          key={@unsaved.sheet_key}
          turn={@turn}
          candidate={candidate}
          steps={@queue.safety_steps}
          maximum={@contest.details.maximum}
          is_open={@contest.stage is :stations}
          is_shared={@queue.examiners > 1}
        />
        if candidate.my_sheet is some(sheet) and @contest.stage is :stations {
          <OwnStrikeOut
            turn={@turn}
            mark={GivenMark { examiner_id: @me.id, sheet }}
            is_shared={@queue.examiners > 1}
            has_changes={@unsaved.has_changes}
            on.struck_out={@unsaved.start_afresh()}
          />
        }
      }
    } else {
      <p class="empty">"That student isn't competing."</p>
    }
  </div>
}

view MarkSheet(
  turn: Turn,
  candidate: Candidate,
  steps: [Text],
  maximum: Int,
  is_open: Bool,
  is_shared: Bool,
) {
  var draft = Draft.of(candidate.my_sheet)

  // This stays as it was when the sheet was begun, so that the server refuses it after a retake.
  var retakes = candidate.retakes

  // A strike-out that's on its way would lose whatever was entered meanwhile.
  live is_locked = not is_open or Server.corrections.strike_out.pending_for(turn) is not none
  live news = if is_shared {
    "A chief examiner has ordered a retake"
  } else {
    "There's been a retake"
  }

  <form
    id={unsaved_sheets.form_id}
    class="card"
    edits={edit @draft}
    key={(turn.student_id, @retakes)}
    on.submit={
      await Server.marking.save(turn, form, retakes: @retakes)
      toasts.show("{isolated(candidate.student.name)}'s mark is saved.", kind: :success)
      router.push(addresses.queue(turn.contest_id, turn.station_id))
    }
  >
    if @retakes != candidate.retakes {
      <div class="alert warning stack" role="alert">
        <p>"{@news}, so this sheet can't be saved."</p>
        <button
          type="button"
          on.click={
            form.reset()
            @retakes = candidate.retakes
          }
        >
          "Start a fresh sheet"
        </button>
      </div>
    } else if @retakes > 0 and candidate.my_sheet is none {
      <p class="alert">
        "{@news}. Mark only the new attempt. A sheet that was begun before it can't be saved."
      </p>
    }
    if not steps.is_empty() {
      <fieldset class="missed-steps" disabled={@is_locked}>
        <legend>"Tick any safety step that they missed"</legend>
        for step in steps {
          <label class="tick">
            <input type="checkbox" value={step} checked={edit @draft.missed_steps}/>{step}
          </label>
        }
      </fieldset>
    }
    <Field
      label="Mark, out of {maximum}"
      class="mark"
      inputmode="numeric"
      autocomplete="off"
      value={edit @draft.mark}
      disabled={@is_locked}
      required
    />
    <div>
      <label>
        "Feedback for the student"
        <textarea value={edit @draft.feedback} disabled={@is_locked}></textarea>
      </label>
    </div>
    // By itself, the page keeps only the text of a form that's taken away, and not its ticks.
    <drafts.Autosave name={unsaved_sheets.draft_name(@retakes)}/>
    if is_open {
      <button class="primary">"Save mark"</button>
      if unsaved_sheets.is_form_edited() {
        <div>
          <button type="button" class="small" on.click={form.reset()}>"Discard changes"</button>
        </div>
      }
    } else {
      <p class="muted">"Marks can only change while the stations are open."</p>
    }
  </form>
}
