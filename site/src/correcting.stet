// The button that strikes out a mark, and the chief's log of corrections.
import calls
import locale
import widgets/dialog
import ../../src/corrections { GivenMark, LogEntry, LogPage }
import ../../src/marking { SheetForm, Turn }
import ./layout { Field }

pub view StrikeOut(turn: Turn, examiner_id: Text, sheet: SheetForm) {
  live decision = calls.deciding_on(GivenMark { examiner_id, sheet })
  var is_asking = false

  <div><button class="small" on.click={@is_asking = true}>"Strike out this mark"</button></div>
  if @is_asking {
    <dialog.Dialog aria-label="Strike out a mark" on.close={@is_asking = false}>
      <form on.submit={await Server.corrections.strike_out(turn, @decision.seen, form)}>
        <hgroup>
          <h2>"Strike out this mark of {sheet.mark}?"</h2>
          <p>"The student goes back in the station's queue, and the chief examiner sees why."</p>
        </hgroup>
        <Field label="Reason" name="reason" autocomplete="off" required autofocus/>
        <footer>
          <button class="danger">"Strike out"</button>
          <button type="button" on.click={@is_asking = false}>"Cancel"</button>
        </footer>
      </form>
    </dialog.Dialog>
  }
}

pub view CorrectionLog(log: LogPage, edit cursor: Text) {
  <section class="corrections">
    <h2>"Corrections"</h2>
    if log.entries.is_empty() {
      <p class="muted">"No mark has been changed or struck out."</p>
    }
    <ul class="list">
      for entry in log.entries {
        <li>
          <div>
            <p>"{entry.student} at {entry.station}: {describe(entry.was)} → {outcome(entry)}"</p>
            <small>"{entry.author}, {locale.date_time(entry.at)}"</small>
          </div>
        </li>
      }
    </ul>
    <div class="row">
      if not @cursor.is_empty() {
        <button class="small" on.click={@cursor = ""}>"Newest corrections"</button>
      }
      if log.older is some(older) {
        <button class="small" on.click={@cursor = older}>"Older corrections"</button>
      }
    </div>
  </section>
}

fn describe(sheet: SheetForm) -> Text {
  if sheet.missed_steps.is_empty() { return "{sheet.mark}" }
  "{sheet.mark} (missed: {sheet.missed_steps.join("; ")})"
}

fn outcome(entry: LogEntry) -> Text {
  sheet = entry.now else return "struck out ({entry.reason else ""})"
  if sheet.feedback == entry.was.feedback {
    describe(sheet)
  } else {
    "{describe(sheet)}, with new feedback"
  }
}
