// The mark sheet that an examiner fills in for one student, often on a phone.
import drafts
import editing { Draft }
import icons
import router
import widgets/toasts
import ../../src/account
import ../../src/contests
import ../../src/marking { Candidate, Turn }
import ./correcting { StrikeOut }
import ./layout { BackLink, Field, Shell }
import ./notice { Notice }

view SheetScreen(
  id: Text,
  station_id: Text,
  student_id: Text,
) at "/contests/{id}/marking/{station_id}/{student_id}" in Shell {
  live queue = await Server.marking.queue(id, station_id)
  live contest = await Server.contests.one(id)
  live me = await Server.account.me()
  live turn = Turn { contest_id: id, student_id, station_id }

  <title>"Mark sheet"</title>
  <div class="stack clipboard">
    <BackLink href="/contests/{id}/marking/{station_id}">{@queue.title}</BackLink>
    if @queue.candidates.first_where(it => it.student.id == student_id) is some(candidate) {
      <hgroup>
        <span class="eyebrow">"Number {candidate.student.number}"</span>
        <h1>{candidate.student.name}</h1>
        <p class="prose">{@queue.task}</p>
      </hgroup>
      if @queue.examiners > 1 {
        <p class="muted">"Marked by {candidate.mark_count} of {@queue.examiners} examiners."</p>
      }
      if candidate.is_marked and candidate.my_sheet is none {
        <Notice
          icon={icons.users}
          title="Already marked"
          text={
            if @queue.examiners == 1 {
              "Another examiner has marked this student here."
            } else {
              "Other examiners have given all of this student's marks here."
            }
          }
        />
      } else {
        <MarkSheet
          turn={@turn}
          candidate={candidate}
          steps={@queue.safety_steps}
          maximum={@contest.details.maximum}
          is_open={@contest.stage is :stations}
        />
        if candidate.my_sheet is some(sheet) and @contest.stage is :stations {
          <StrikeOut
            turn={@turn}
            examiner_id={@me.id}
            sheet={sheet}
            is_shared={@queue.examiners > 1}
          />
        }
      }
    } else {
      <p class="empty">"That student isn't competing."</p>
    }
  </div>
}

view MarkSheet(turn: Turn, candidate: Candidate, steps: [Text], maximum: Int, is_open: Bool) {
  var draft = Draft.of(candidate.my_sheet)

  <form
    class="card"
    edits={edit @draft}
    key={turn.student_id}
    on.submit={
      await Server.marking.save(turn, form)
      toasts.show("{candidate.student.name}'s mark is saved.", kind: :success)
      router.push("/contests/{turn.contest_id}/marking/{turn.station_id}")
    }
  >
    if not steps.is_empty() {
      <fieldset class="missed-steps" disabled={not is_open}>
        <legend>"Tick any safety step that they missed"</legend>
        for step in steps {
          <label class="tick">
            <input type="checkbox" value={step} checked={edit @draft.missed_steps}/>{step}
          </label>
        }
      </fieldset>
    }
    <Field
      label="Mark, out of {maximum}"
      class="mark"
      inputmode="numeric"
      autocomplete="off"
      value={edit @draft.mark}
      disabled={not is_open}
      required
    />
    <div>
      <label>
        "Feedback for the student"
        <textarea value={edit @draft.feedback} disabled={not is_open}></textarea>
      </label>
    </div>
    // By itself, the page keeps only the text of a form that's taken away, and not its ticks.
    <drafts.Autosave name="mark sheet"/>
    if is_open {
      <button class="primary">"Save mark"</button>
    } else {
      <p class="muted">"Marks can only change while the stations are open."</p>
    }
  </form>
}
