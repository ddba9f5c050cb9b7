// Striking out a mark, from a chief's screen or from an examiner's own sheet. `is_shared` says that
// several examiners mark each performance there.
import calls
import widgets/dialog
import ../../share/striking
import ../../src/corrections { GivenMark }
import ../../src/rows { Grounds }
import ../../src/turns { SheetForm, Turn }
import ./reasons { Kind, ReasonButton, ReasonDialog }

pub view ChiefsStrikeOut(turn: Turn, mark: GivenMark, is_shared: Bool) {
  live decision = calls.deciding_on(mark)

  <div>
    <ReasonButton
      kind={:strike_out}
      on.submit={await Server.corrections.strike_out(turn, @decision.seen, form)}
    >
      <Question sheet={mark.sheet} is_shared={is_shared} is_own={false}/>
    </ReasonButton>
  </div>
}

// `has_changes` says that the sheet has some that aren't saved. Another tab can make one while the
// dialog is open.
pub view OwnStrikeOut(
  turn: Turn,
  mark: GivenMark,
  is_shared: Bool,
  has_changes: Bool,
  on.struck_out,
) {
  live decision = calls.deciding_on(mark)
  var is_asking = false

  <div><button class="small" on.click={@is_asking = true}>{Kind.strike_out.label}</button></div>
  if @is_asking and has_changes {
    <SaveFirst on.close={@is_asking = false}/>
  } else if @is_asking {
    <ReasonDialog
      kind={:strike_out}
      on.close={@is_asking = false}
      on.submit={
        await Server.corrections.strike_out(turn, @decision.seen, form)
        await on.struck_out()
      }
    >
      <Question sheet={mark.sheet} is_shared={is_shared} is_own/>
    </ReasonDialog>
  }
}

view SaveFirst(on.close) {
  <dialog.Dialog aria-label={Kind.strike_out.title} class="stack" on.close={on.close()}>
    <hgroup>
      <h2>"Save or discard your changes first"</h2>
      <p>"This sheet has changes that aren't saved, and a strike-out would lose them."</p>
    </hgroup>
    <footer><button on.click={on.close()}>"Back to the sheet"</button></footer>
  </dialog.Dialog>
}

view Question(sheet: SheetForm, is_shared: Bool, is_own: Bool) {
  live is_ticked = not sheet.missed_steps.is_empty()

  <hgroup>
    <h2>"Strike out this mark of {sheet.mark}?"</h2>
    if is_shared {
      <p>
        "This removes only this mark and its ticks, and the chief examiner sees why. A retake needs a chief examiner."
      </p>
    } else {
      <p>"The student goes back in the station's queue, and the chief examiner sees why."</p>
    }
  </hgroup>
  if striking.needs_choice(is_shared, is_own, @is_ticked) {
    <GroundsField is_shared={is_shared} is_ticked={@is_ticked}/>
  }
}

pub table label_of(grounds: Grounds) -> Str {
  :wrong_student => "Wrong student"
  :retake        => "Retake"
}

fn effect_of(grounds: Grounds, is_shared: Bool, is_ticked: Bool) -> Text {
  refusal = "A sheet that an examiner has begun will be refused, and its ticks won't be kept."
  match grounds {
    :wrong_student if is_ticked => "This mark's missed safety steps are removed with it."
    :wrong_student => "This mark wasn't for this student, whose attempt can still be marked."
    :retake if is_shared => "Nothing is removed, since a chief examiner must order it."
    :retake if is_ticked => "This mark's missed safety steps still count against the student, unless a chief examiner clears them. {refusal}"
    :retake => "The student has a new attempt. {refusal}"
  }
}

// The choice decides a student's place, so neither is ever chosen for them.
view GroundsField(is_shared: Bool, is_ticked: Bool) {
  <fieldset name="grounds" class="grounds" data-never-store="">
    <legend>
      if is_ticked {
        "This mark has a missed safety step. Why is it being struck out?"
      } else {
        "Why is this mark being struck out?"
      }
    </legend>
    for grounds in Grounds.all {
      <label class="tick">
        <input
          type="radio"
          name="grounds"
          value={grounds.name}
          aria-label={label_of(grounds)}
          aria-describedby="effect-{grounds.name}"
          required
        />
        <span>
          <b>{label_of(grounds)}</b>
          <small id="effect-{grounds.name}">{effect_of(grounds, is_shared, is_ticked)}</small>
        </span>
      </label>
    }
  </fieldset>
}
