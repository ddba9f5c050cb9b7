// Striking out a mark, ordering a retake, clearing the steps that one kept, and accepting a
// performance that lacks marks. Each is written in the log, which a chief can ask for.
import calls { Seen }
import server/backend { Tx, User }
import ../share/striking
import ./access { Viewer }
import ./correction_log { LogPage }
import ./performance { Performance }
import ./rows { Grounds, Outcome, Reason, SignedSheet }
import ./rules
import ./state { State }
import ./stations
import ./students
import ./turns { SheetForm, Turn }

// ## Striking out a mark

// A colleague's retake may come to the same mark, so whoever strikes one out says whose it was.
pub data GivenMark { examiner_id: Text, sheet: SheetForm }

fn GivenMark.new(mark: SignedSheet) -> GivenMark {
  GivenMark { examiner_id: mark.examiner_id, sheet: SheetForm(mark.sheet) }
}

// For a mark that was given to the wrong student. At a station with one examiner per performance,
// it's also for a turn that has to be taken again.
export mutation strike_out(
  edit db: State,
  edit tx: Tx,
  turn: Turn,
  seen: Seen<GivenMark>,
  reason: Reason,
  grounds: Grounds? = none,
) {
  // `marking.save` refuses a sheet for any other attempt.
  spec attempt = (old db).performance(turn.contest_id, turn.student_id, turn.station_id).retakes
  claim if succeeds {
    db.performance(turn.contest_id, turn.student_id, turn.station_id).retakes
      == if grounds is some(:retake) { attempt + 1 } else { attempt }
  }

  caller = access.writer(db, tx, turn.contest_id)
  if not caller.is_chief() { caller.check_is_posted(db, turn.station_id) }
  caller.check_stations_are_open()
  mark = mark_to_strike_out(db, caller, turn, seen)
  check_grounds(db, caller, turn, mark, grounds)

  if grounds is some(:retake) {
    retake(edit db, edit tx, turn, [mark])
  } else {
    remove_mark(edit db, turn, mark.examiner_id)
  }

  outcome: Outcome = match grounds {
    some(chosen) => :struck_out_for(chosen, reason)
    none => :struck_out(reason)
  }

  correction_log.record(edit db, edit tx, turn, outcome, mark.examiner_id, mark.sheet)
  prove rules.is_newly_logged(old db, db, turn.contest_id, turn.student_id, turn.station_id)
}

// That's an examiner's own, or the one that a chief saw.
fn mark_to_strike_out(db: State, caller: Viewer, turn: Turn, seen: Seen<GivenMark>) -> SignedSheet {
  Turn { contest_id, student_id, station_id } = turn
  performance = db.performance(contest_id, student_id, station_id)
  examiner_id = if caller.is_chief() { whose_mark(performance, seen.value) } else { copy caller.id }
  sheet = access.sheet(db, caller, student_id, station_id, examiner_id)
    else fail calls.not_found("There's no mark here that you can strike out.")
  spec saved = db.performances.row((caller.contest_id, student_id, station_id))
  prove rules.sheet_in(saved, examiner_id) == sheet  // For the log's rules.

  mark = SignedSheet { examiner_id, sheet }
  seen.check_unchanged(GivenMark(mark))
  mark
}

// If the mark that a chief saw has gone, this names another, so that they're told of the change.
fn whose_mark(performance: Performance, seen: GivenMark) -> Text {
  if performance.sheets.has(seen.examiner_id) { return seen.examiner_id }
  performance.sheets.keys().first() else ""
}

fn check_grounds(db: State, caller: Viewer, turn: Turn, mark: SignedSheet, grounds: Grounds?) {
  is_shared = stations.find(db, turn.contest_id, turn.station_id).examiners > 1
  (is_own, is_ticked) = (mark.examiner_id == caller.id, not mark.sheet.missed_steps.is_empty())
  if grounds is none and striking.needs_choice(is_shared, is_own, is_ticked) {
    fail calls.invalid("Choose Wrong student or Retake.", field: "grounds")
  }

  if grounds is some(:retake) and is_shared {
    fail calls.forbidden("A chief examiner must order a retake here, so this mark stays.")
  }
}

fn remove_mark(edit db: State, turn: Turn, examiner_id: Str) {
  Turn { contest_id, student_id, station_id } = turn
  var performance = db.performance(contest_id, student_id, station_id)
  performance.sheets.retain((id, _) => id != examiner_id)
  performance.is_accepted = false
  db.performances.put((contest_id, student_id, station_id), performance)

  // For the log's rules: only this mark has gone.
  spec old_row = (old db).performances.row((contest_id, student_id, station_id))
  spec new_row = db.performances.row((contest_id, student_id, station_id))
  prove rules.sheet_in(new_row, examiner_id) is none
  prove rules.keeps_marks(old_row, new_row, except: examiner_id)
}

// ## Retakes

// Keeps the missed steps of `marks`, which are all of the performance's, and begins a new attempt.
fn retake(edit db: State, edit tx: Tx, turn: Turn, marks: [SignedSheet]) {
  Turn { contest_id, student_id, station_id } = turn
  ended = db.performance(contest_id, student_id, station_id)
  if marks.size != ended.sheets.size { panic("a retake is given every mark") }

  missed = marks.flat_map(it => copy it.sheet.missed_steps)
  if not missed.is_empty() {
    access.keep_steps(edit db, (contest_id, student_id, station_id), missed, tx.new_id())
  }

  next = Performance { retakes: ended.retakes + 1 }
  db.performances.put((contest_id, student_id, station_id), next)

  // For the log's rules: just those marks' steps have been added to the ones that are kept.
  spec was_kept = rules.steps_in((old db).kept_steps.row((contest_id, student_id, station_id)))
  spec now_kept = rules.steps_in(db.kept_steps.row((contest_id, student_id, station_id)))
  prove every it in marks {
    every step in it.sheet.missed_steps { now_kept.has(step) }
  }

  prove every step in now_kept {
    was_kept.has(step) or any it in marks { it.sheet.missed_steps.has(step) }
  }
}

// This works even with no mark, since examiners may have begun their sheets.
export mutation order_retake(
  edit db: State,
  edit tx: Tx,
  turn: Turn,
  seen: Seen<ShownPerformance>,
  reason: Reason,
) {
  Turn { contest_id, student_id, station_id } = turn
  chief = access.chief(db, tx, contest_id)
  chief.check_stations_are_open()
  _ = students.find(db, contest_id, student_id)
  if stations.find(db, contest_id, station_id).examiners == 1 {
    fail calls.invalid("For a retake at this station, strike out its mark.")
  }

  marks = check_performance(db, chief, turn, seen)
  prove rules.are_all_marks_of(marks, db.performances.row((contest_id, student_id, station_id)))
  retake(edit db, edit tx, turn, marks)
  correction_log.record(edit db, edit tx, turn, :retaken(marks, reason))
}

// `seen` is the revision of the kept steps that the chief was shown.
export mutation clear_kept_steps(
  edit db: State,
  edit tx: Tx,
  turn: Turn,
  seen: Seen<Text>,
  reason: Reason,
) {
  Turn { contest_id, student_id, station_id } = turn
  chief = access.chief(db, tx, contest_id)
  chief.check_stations_are_open()
  kept = access.kept_steps(db, chief, student_id, station_id)
    else fail calls.not_found("No steps are kept against that student here.")
  seen.check_unchanged(kept.revision)
  db.kept_steps.remove((contest_id, student_id, station_id))
  correction_log.record(edit db, edit tx, turn, :cleared(kept.steps, reason))
}

// ## Accepting a performance

// For when an examiner has been called away.
export mutation accept(
  edit db: State,
  edit tx: Tx,
  turn: Turn,
  seen: Seen<ShownPerformance>,
  reason: Reason,
) {
  Turn { contest_id, student_id, station_id } = turn
  chief = access.chief(db, tx, contest_id)
  chief.check_stations_are_open()
  _ = check_performance(db, chief, turn, seen)
  performance = db.performance(contest_id, student_id, station_id)
  if performance.sheets.is_empty() {
    fail calls.invalid("That performance has no mark to accept.")
  }

  if performance.is_complete(stations.find(db, contest_id, station_id)) {
    fail calls.invalid("That performance is already complete.")
  }

  db.performances.put((contest_id, student_id, station_id), Performance {
    ..performance,
    is_accepted: true,
  })

  correction_log.record(edit db, edit tx, turn, :accepted(performance.sheets.size, reason))
}

// ## What a chief is shown

// A performance as a chief saw it when they decided on it.
pub data ShownPerformance { retakes: Int, marks: List<GivenMark> }

// Returns its marks.
fn check_performance(
  db: State,
  chief: Viewer,
  turn: Turn,
  seen: Seen<ShownPerformance>,
) -> List<SignedSheet> {
  Turn { contest_id, student_id, station_id } = turn
  performance = db.performance(contest_id, student_id, station_id)
  marks = performance.sheets.keys().map(examiner_id => SignedSheet {
    examiner_id,
    sheet: access.sheet(db, chief, student_id, station_id, examiner_id)
      else panic("a chief reads every sheet"),
  })

  shown = ShownPerformance { retakes: performance.retakes, marks: marks.map(it => GivenMark(it)) }
  seen.check_unchanged(shown)
  marks
}

export query log(user: User, db: State, contest_id: Text, cursor: Text = "") -> LogPage {
  chief = access.viewer(db, user, contest_id)
  chief.check_is_chief()
  correction_log.page(db, chief, cursor)
}
