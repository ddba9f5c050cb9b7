// The log of every change to a performance but a new mark: how it's written, and how it's shown.
import server/backend { Tx }
import server/private_rows { Private }
import ../share/naming
import ./access { Viewer }
import ./names
import ./rows { Correction, Grounds, Outcome, Sheet, SignedSheet }
import ./state { State }
import ./stations
import ./students
import ./turns { SheetForm, Turn }

// `examiner_id` and `was` are for a change to one mark.
pub fn record(
  edit db: State,
  edit tx: Tx,
  turn: Turn,
  outcome: Outcome,
  examiner_id: Text? = none,
  was: Sheet? = none,
) {
  Turn { contest_id, student_id, station_id } = turn
  correction = Correction {
    at: tx.now,
    author_id: tx.user_id,
    student_id,
    station_id,
    examiner_id,
    was,
    outcome,
  }

  db.corrections.insert((contest_id, tx.new_id()), Private(contest_id, correction))
}

// ## Showing it

pub data LogEntry {
  key id: Text,
  at: Moment,
  author: Text,
  student: Text,
  station: Text,
  examiner: Text?,  // Whose mark it was, where several examiners mark.
  outcome: LoggedOutcome,
}

pub type LoggedOutcome =
  | changed(was: SheetForm, now: SheetForm)
  | struck_out(was: SheetForm, grounds: Grounds?, reason: Text)
  | cleared(steps: List<Text>, reason: Text)
  | retaken(marks: List<LoggedMark>, reason: Text)
  | accepted(mark_count: Int, examiners: Int, reason: Text)

pub data LoggedMark { examiner: Text, sheet: SheetForm }

// The newest comes first. `older` is the cursor for the next page, if there is one.
pub data LogPage { entries: List<LogEntry>, older: Text? }

// An examiner can make the log as long as they like, and nobody can shorten it.
const page_size = 50

pub fn page(db: State, chief: Viewer, cursor: Str) -> LogPage {
  contest_id = chief.contest_id
  found = db.corrections.all().under(contest_id).reversed().page(cursor, page_size, (key, _) => {
    access.correction(db, chief, key.1).map(it => shown(db, contest_id, key.1, it))
  })

  LogPage { entries: found.items, older: found.next }
}

fn shown(db: State, contest_id: Str, id: Str, correction: Correction) -> LogEntry {
  student = students.find(db, contest_id, correction.student_id)
  station = stations.find(db, contest_id, correction.station_id)
  examiner_id = if station.examiners > 1 { copy correction.examiner_id } else { none }
  LogEntry {
    id,
    at: correction.at,
    author: names.in_contest(db, contest_id, correction.author_id),
    student: naming.student(student.name, student.number),
    station: station.title,
    examiner: examiner_id.map(it => names.in_contest(db, contest_id, it)),
    outcome: match (correction.was, correction.outcome) {
      (_, :cleared(steps, reason)) => :cleared(steps, reason)
      (_, :retaken(marks, reason)) =>
        :retaken(marks.map(it => shown_mark(db, contest_id, it)), reason)
      (_, :accepted(mark_count, reason)) => :accepted(mark_count, station.examiners, reason)
      (some(was), :changed_to(now)) => :changed(SheetForm(was), SheetForm(now))
      (some(was), :struck_out(reason)) => :struck_out(SheetForm(was), none, reason)
      (some(was), :struck_out_for(grounds, reason)) => :struck_out(SheetForm(was), grounds, reason)
      (none, _) => panic("a change to one mark is logged with it")
    },
  }
}

fn shown_mark(db: State, contest_id: Str, mark: SignedSheet) -> LoggedMark {
  LoggedMark {
    examiner: names.in_contest(db, contest_id, mark.examiner_id),
    sheet: SheetForm(mark.sheet),
  }
}
