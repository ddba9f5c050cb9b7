// Striking out a mark, ordering a retake, clearing the steps that one kept, accepting a performance
// that lacks marks, and the log of them all.
import calls { Seen }
import server/backend { Tx, User }
import server/private_rows { Private }
import ../share/naming
import ../share/striking
import ./access { Viewer }
import ./marking { SheetForm, Turn }
import ./names
import ./performance { Performance }
import ./rows { Correction, Grounds, Outcome, Reason, Sheet, SignedSheet }
import ./rules
import ./state { State }
import ./stations
import ./students

pub data LogEntry {
  key id: Text,
  at: Moment,
  author: Text,
  student: Text,
  station: Text,
  examiner: Text?,  // Whose mark it was, where several examiners mark.
  outcome: LoggedOutcome,
}

pub type LoggedOutcome =
  | changed(was: SheetForm, now: SheetForm)
  | struck_out(was: SheetForm, grounds: Grounds?, reason: Text)
  | cleared(steps: List<Text>, reason: Text)
  | retaken(marks: List<LoggedMark>, reason: Text)
  | accepted(mark_count: Int, examiners: Int, reason: Text)

pub data LoggedMark { examiner: Text, sheet: SheetForm }

// The newest comes first. `older` is the cursor for the next page, if there is one.
pub data LogPage { entries: List<LogEntry>, older: Text? }

// An examiner can make the log as long as they like, and nobody can shorten it.
const page_size = 50

export query log(user: User, db: State, contest_id: Text, cursor: Text = "") -> LogPage {
  chief = access.viewer(db, user, contest_id)
  chief.check_is_chief()
  page = db.corrections.all().under(contest_id).reversed().page(cursor, page_size, (key, _) => {
    access.correction(db, chief, key.1).map(it => shown(db, contest_id, key.1, it))
  })

  LogPage { entries: page.items, older: page.next }
}

fn shown(db: State, contest_id: Str, id: Str, correction: Correction) -> LogEntry {
  student = students.find(db, contest_id, correction.student_id)
  station = stations.find(db, contest_id, correction.station_id)
  examiner_id = if station.examiners > 1 { copy correction.examiner_id } else { none }
  LogEntry {
    id,
    at: correction.at,
    author: names.in_contest(db, contest_id, correction.author_id),
    student: naming.student(student.name, student.number),
    station: station.title,
    examiner: examiner_id.map(it => names.in_contest(db, contest_id, it)),
    outcome: match (correction.was, correction.outcome) {
      (_, :cleared(steps, reason)) => :cleared(steps, reason)
      (_, :retaken(marks, reason)) =>
        :retaken(marks.map(it => shown_mark(db, contest_id, it)), reason)
      (_, :accepted(mark_count, reason)) => :accepted(mark_count, station.examiners, reason)
      (some(was), :changed_to(now)) => :changed(SheetForm(was), SheetForm(now))
      (some(was), :struck_out(reason)) => :struck_out(SheetForm(was), none, reason)
      (some(was), :struck_out_for(grounds, reason)) => :struck_out(SheetForm(was), grounds, reason)
      (none, _) => panic("a change to one mark is logged with it")
    },
  }
}

fn shown_mark(db: State, contest_id: Str, mark: SignedSheet) -> LoggedMark {
  LoggedMark {
    examiner: names.in_contest(db, contest_id, mark.examiner_id),
    sheet: SheetForm(mark.sheet),
  }
}

// A colleague's retake may come to the same mark, so whoever strikes one out says whose it was.
pub data GivenMark { examiner_id: Text, sheet: SheetForm }

// For a mark that was given to the wrong student. At a station with one examiner per performance,
// it's also for a turn that has to be taken again.
export mutation strike_out(
  edit db: State,
  edit tx: Tx,
  turn: Turn,
  seen: Seen<GivenMark>,
  reason: Reason,
  grounds: Grounds? = none,
) {
  // `marking.save` refuses a sheet for any other attempt.
  spec attempt = (old db).performance(turn.contest_id, turn.student_id, turn.station_id).retakes
  claim if succeeds {
    db.performance(turn.contest_id, turn.student_id, turn.station_id).retakes
      == if grounds is some(:retake) { attempt + 1 } else { attempt }
  }

  Turn { contest_id, student_id, station_id } = turn
  caller = access.writer(db, tx, contest_id)
  if not caller.is_chief() { caller.check_is_posted(db, station_id) }
  caller.check_stations_are_open()
  var performance = db.performance(contest_id, student_id, station_id)
  examiner_id = if caller.is_chief() { whose_mark(performance, seen.value) } else { copy caller.id }
  sheet = access.sheet(db, caller, student_id, station_id, examiner_id)
    else fail calls.not_found("There's no mark here that you can strike out.")
  seen.check_unchanged(GivenMark { examiner_id, sheet: SheetForm(sheet) })
  is_shared = stations.find(db, contest_id, station_id).examiners > 1
  is_ticked = not sheet.missed_steps.is_empty()
  if grounds is none and striking.needs_choice(is_shared, examiner_id == caller.id, is_ticked) {
    fail calls.invalid("Choose Wrong student or Retake.", field: "grounds")
  }

  if grounds is some(:retake) {
    if is_shared {
      fail calls.forbidden("A chief examiner must order a retake here, so this mark stays.")
    }

    if is_ticked {
      access.keep_steps(
        edit db,
        (contest_id, student_id, station_id),
        sheet.missed_steps,
        tx.new_id(),
      )
    }
  }

  performance.sheets.retain((id, _) => id != examiner_id)
  performance.is_accepted = false
  if grounds is some(:retake) {
    if not performance.sheets.is_empty() { panic("a station with one examiner has one mark") }
    performance.retakes += 1
  }

  db.performances.put((contest_id, student_id, station_id), performance)

  // For the log's rules: only this mark has gone, and only a retake has kept its steps.
  spec key = (contest_id, student_id, station_id)
  spec old_row = (old db).performances.row(key)
  spec was_kept = rules.steps_in((old db).kept_steps.row(key))
  spec now_kept = rules.steps_in(db.kept_steps.row(key))
  prove rules.sheet_in(old_row, examiner_id) == sheet
  prove rules.sheet_in(db.performances.row(key), examiner_id) is none
  prove rules.keeps_marks(old_row, db.performances.row(key), except: examiner_id)
  prove grounds is some(:retake) or now_kept == was_kept
  prove if grounds is some(:retake) {
    every step in sheet.missed_steps { now_kept.has(step) }
  }

  prove every step in now_kept { was_kept.has(step) or sheet.missed_steps.has(step) }

  outcome: Outcome = if grounds is some(chosen) {
    :struck_out_for(chosen, reason)
  } else {
    :struck_out(reason)
  }

  record(edit db, edit tx, turn, outcome, examiner_id, sheet)
  prove rules.is_newly_logged(old db, db, contest_id, student_id, station_id)
}

// If the mark that a chief saw has gone, this names another, so that they're told of the change.
fn whose_mark(performance: Performance, seen: GivenMark) -> Text {
  if performance.sheets.has(seen.examiner_id) { return seen.examiner_id }
  performance.sheets.keys().first() else ""
}

// A performance as a chief saw it when they decided on it.
pub data Attempt { retakes: Int, marks: List<GivenMark> }

// Returns its marks.
fn check_attempt(db: State, chief: Viewer, turn: Turn, seen: Seen<Attempt>) -> List<SignedSheet> {
  Turn { contest_id, student_id, station_id } = turn
  performance = db.performance(contest_id, student_id, station_id)
  marks = performance.sheets.keys().map(examiner_id => SignedSheet {
    examiner_id,
    sheet: access.sheet(db, chief, student_id, station_id, examiner_id)
      else panic("a chief reads every sheet"),
  })

  seen.check_unchanged(Attempt {
    retakes: performance.retakes,
    marks: marks.map(it => GivenMark { examiner_id: it.examiner_id, sheet: SheetForm(it.sheet) }),
  })

  marks
}

// This works even with no mark, since examiners may have begun their sheets.
export mutation order_retake(
  edit db: State,
  edit tx: Tx,
  turn: Turn,
  seen: Seen<Attempt>,
  reason: Reason,
) {
  Turn { contest_id, student_id, station_id } = turn
  chief = access.chief(db, tx, contest_id)
  chief.check_stations_are_open()
  _ = students.find(db, contest_id, student_id)
  if stations.find(db, contest_id, station_id).examiners == 1 {
    fail calls.invalid("For a retake at this station, strike out its mark.")
  }

  marks = check_attempt(db, chief, turn, seen)
  missed = marks.flat_map(it => copy it.sheet.missed_steps)
  if not missed.is_empty() {
    access.keep_steps(edit db, (contest_id, student_id, station_id), missed, tx.new_id())
  }

  retakes = db.performance(contest_id, student_id, station_id).retakes + 1
  db.performances.put((contest_id, student_id, station_id), Performance { retakes })

  // For the log's rules: every mark is logged, and just their steps have been added to those kept.
  spec key = (contest_id, student_id, station_id)
  spec was_kept = rules.steps_in((old db).kept_steps.row(key))
  spec now_kept = rules.steps_in(db.kept_steps.row(key))
  prove rules.are_all_marks_of(marks, (old db).performances.row(key))
  prove every it in marks {
    every step in it.sheet.missed_steps { now_kept.has(step) }
  }

  prove every step in now_kept {
    was_kept.has(step) or any it in marks { it.sheet.missed_steps.has(step) }
  }

  record(edit db, edit tx, turn, :retaken(marks, reason))
}

// For when an examiner has been called away.
export mutation accept(
  edit db: State,
  edit tx: Tx,
  turn: Turn,
  seen: Seen<Attempt>,
  reason: Reason,
) {
  Turn { contest_id, student_id, station_id } = turn
  chief = access.chief(db, tx, contest_id)
  chief.check_stations_are_open()
  _ = check_attempt(db, chief, turn, seen)
  performance = db.performance(contest_id, student_id, station_id)
  if performance.sheets.is_empty() {
    fail calls.invalid("That performance has no mark to accept.")
  }

  if performance.is_complete(stations.find(db, contest_id, station_id)) {
    fail calls.invalid("That performance is already complete.")
  }

  db.performances.put((contest_id, student_id, station_id), Performance {
    ..performance,
    is_accepted: true,
  })

  record(edit db, edit tx, turn, :accepted(performance.sheets.size, reason))
}

// `seen` is the revision of the kept steps that the chief was shown.
export mutation clear_kept_steps(
  edit db: State,
  edit tx: Tx,
  turn: Turn,
  seen: Seen<Text>,
  reason: Reason,
) {
  Turn { contest_id, student_id, station_id } = turn
  chief = access.chief(db, tx, contest_id)
  chief.check_stations_are_open()
  kept = access.kept_steps(db, chief, student_id, station_id)
    else fail calls.not_found("No steps are kept against that student here.")
  seen.check_unchanged(kept.revision)
  db.kept_steps.remove((contest_id, student_id, station_id))
  record(edit db, edit tx, turn, :cleared(kept.steps, reason))
}

pub fn record(
  edit db: State,
  edit tx: Tx,
  turn: Turn,
  outcome: Outcome,
  examiner_id: Text? = none,
  was: Sheet? = none,
) {
  Turn { contest_id, student_id, station_id } = turn
  correction = Correction {
    at: tx.now,
    author_id: tx.user_id,
    student_id,
    station_id,
    examiner_id,
    was,
    outcome,
  }

  db.corrections.insert((contest_id, tx.new_id()), Private(contest_id, correction))
}
