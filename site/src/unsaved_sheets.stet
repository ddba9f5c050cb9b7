// How a mark sheet is kept on its examiner's device until it's saved.
//
// The sheet's form keeps its changes as one of Stet's drafts. A draft is known by its screen's
// address, which says whose turn it is, and by its name, which says which attempt. It only comes
// back to a form with the same key and fields. Devices have drafts from earlier versions, so none
// of those can change.
//
// A draft goes when it's saved or discarded, or once there has been a retake since. As app.stet
// asks, it also goes at a sign-out, or at a reload after the session has ended.
import drafts
import form_state
import ../../src/turns { Turn }
import ./addresses

pub const form_id = "mark-sheet"

// Each attempt has its own name, so that an earlier one's sheet isn't brought back.
pub fn draft_name(retakes: Int) -> Text {
  if retakes == 0 { "mark sheet" } else { "mark sheet for retake {retakes}" }
}

pub fn is_form_edited() -> Bool { form_state.is_dirty(form_id) }

// The ids of the students who have an unsaved sheet at a station, for its queue to list.
pub fn students_at(contest_id: Str, station_id: Str) -> Set<Text> {
  turns = drafts.on_other_screens().filter_map(it => addresses.turn_at(it.path))
  here = turns.filter(it => it.contest_id == contest_id and it.station_id == station_id)
  Set.of(here.map(it => copy it.student_id))
}

// Looks after the drafts of the sheet that's on the screen. `retakes` is how many its student has
// had there.
pub helper of_turn(turn: Turn, retakes: Int) {
  var fresh_starts = 0

  // The sheet is begun again, in the present attempt, whenever this changes.
  pub live sheet_key = @fresh_starts

  // A draft may also be in another tab.
  pub live has_changes = is_form_edited() or drafts.exists(draft_name(retakes))

  // The layout would quote an earlier attempt's sheet below this one's, as if it were to be copied.
  live outdated = drafts.all.filter(
    it => addresses.turn_at(it.path) == turn and not it.has_form and is_from_before(it, retakes)
  )

  task discard_outdated {
    restart on @outdated

    for draft in @outdated { drafts.discard(draft) }
  }

  pub fn start_afresh() { @fresh_starts += 1 }
}

fn is_from_before(draft: drafts.Summary, retakes: Int) -> Bool {
  for earlier in 0..retakes {
    if draft.place.ends_with(draft_name(earlier)) { return true }
  }

  false
}
