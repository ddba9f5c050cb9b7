// Marking students at the stations.
import calls { Edit }
import server/backend { Tx, User }
import server/private_rows { Private }
import ../share/bidi { isolated }
import ./access { Viewer }
import ./correction_log
import ./panel
import ./rows { Mark, Sheet, Station }
import ./rules
import ./state { State }
import ./stations
import ./students { Student }
import ./turns { SheetForm, Turn }

// An examiner learns how many have marked a student, but not what a colleague gave. `is_marked`
// says that the student is no longer waiting for this examiner.
pub data Candidate {
  student: Student,
  retakes: Int,
  mark_count: Int,
  is_marked: Bool,
  my_sheet: SheetForm?,
}

pub data Queue {
  key station_id: Text,
  title: Text,
  task: Text,
  safety_steps: List<Text>,
  examiners: Int,
  candidates: List<Candidate>,
}

// The queue at each station where the examiner is posted.
export query my_queues(user: User, db: State, contest_id: Text) -> List<Queue> {
  claim if succeeds {
    every shown in result {
      every it in shown.candidates {
        it.my_sheet
          == access.saved_sheet(db, contest_id, it.student.id, shown.station_id, user.id)
            .map(sheet => SheetForm(sheet))
      }
    }
  }

  examiner = access.viewer(db, user, contest_id)
  examiner.check_is_examiner()
  panel.posts_of(db, contest_id, examiner.id).map(id => queue_at(db, examiner, id))
}

export query queue(user: User, db: State, contest_id: Text, station_id: Text) -> Queue {
  examiner = access.viewer(db, user, contest_id)
  examiner.check_is_posted(db, station_id)
  queue_at(db, examiner, station_id)
}

fn queue_at(db: State, examiner: Viewer, station_id: Str) -> Queue {
  contest_id = examiner.contest_id
  Station { title, task, safety_steps, examiners } = stations.find(db, contest_id, station_id)
  candidates = students.competing(db, contest_id).map(student => {
    mine = access.sheet(db, examiner, student.id, station_id, examiner.id)
    performance = db.performance(contest_id, student.id, station_id)
    mark_count = performance.sheets.size
    Candidate {
      student,
      retakes: performance.retakes,
      mark_count,
      is_marked: mine is not none or mark_count >= examiners,
      my_sheet: mine.map(sheet => SheetForm(sheet)),
    }
  })

  Queue { station_id, title, task, safety_steps, examiners, candidates }
}

// Enters a mark if the form began empty, and otherwise corrects one. `retakes` is how many the
// student had had when the sheet was begun.
export mutation save(
  edit db: State,
  edit tx: Tx,
  turn: Turn,
  change: Edit<SheetForm?>,
  retakes: Int = 0,
) -> SheetForm? {
  spec shown = sheet_for(old db, turn, old tx.user_id).map(it => SheetForm(it))
  claim if succeeds {
    change.over(shown) returns some(form)
      and sheet_for(db, turn, tx.user_id) is some(now)
      and is_as_typed(now, form)
  }

  // Two attempts never mix.
  claim if succeeds {
    db.performance(turn.contest_id, turn.student_id, turn.station_id).retakes == retakes
  }

  Turn { contest_id, student_id, station_id } = turn
  examiner = access.writer(db, tx, contest_id)
  examiner.check_is_posted(db, station_id)
  examiner.check_stations_are_open()
  student = students.find(db, contest_id, student_id)
  if student.is_withdrawn {
    fail calls.invalid("{isolated(student.name)} has been withdrawn.")
  }

  var performance = db.performance(contest_id, student_id, station_id)
  station = stations.find(db, contest_id, station_id)
  if retakes != performance.retakes {
    news = if station.examiners == 1 {
      "There's been a retake since"
    } else {
      "A chief examiner ordered a retake after"
    }

    fail calls.invalid("{news} you began this sheet. Start a fresh one.")
  }

  saved = access.sheet(db, examiner, student_id, station_id, examiner.id)
  if saved is none and performance.sheets.size >= station.examiners {
    others = if station.examiners == 1 {
      "Another examiner has"
    } else {
      "{station.examiners} other examiners have"
    }

    fail calls.invalid("{others} already marked {isolated(student.name)} here.")
  }

  typed = change.over(saved.map(it => SheetForm(it)))
    else fail calls.invalid("Enter a mark.", field: "mark")
  examiner.contest.check_mark(typed.mark)
  sheet = read_sheet(typed, station)
  performance.sheets[examiner.id] = Private(examiner.id, sheet)
  db.performances.put((contest_id, student_id, station_id), performance)

  // For the log's rules: no colleague's mark has changed, and nor has this one unless it's logged.
  spec old_row = (old db).performances.row((contest_id, student_id, station_id))
  spec new_row = db.performances.row((contest_id, student_id, station_id))
  prove rules.sheet_in(old_row, examiner.id) == saved
    and rules.sheet_in(new_row, examiner.id) == sheet
  prove rules.keeps_marks(old_row, new_row, except: examiner.id)
  prove if saved is none or saved == sheet { rules.keeps_marks(old_row, new_row) }

  if saved is some(was) and was != sheet {
    correction_log.record(edit db, edit tx, turn, :changed_to(sheet), examiner.id, was)
    prove rules.is_newly_logged(old db, db, contest_id, student_id, station_id)
  }

  SheetForm(sheet)
}

spec fn sheet_for(db: State, turn: Turn, examiner_id: Str) -> Sheet? {
  access.saved_sheet(db, turn.contest_id, turn.student_id, turn.station_id, examiner_id)
}

// The missed steps are saved once each, in the station's order.
fn read_sheet(typed: SheetForm, station: Station) -> Sheet {
  claim succeeds == every step in typed.missed_steps { station.safety_steps.has(step) }
  claim if succeeds { is_as_typed(result, typed) }

  if not typed.missed_steps.all(step => station.safety_steps.has(step)) {
    fail calls.invalid("That isn't one of this station's safety steps.")
  }

  missed_steps = station.safety_steps.filter(step => typed.missed_steps.has(step))
  Sheet { mark: typed.mark, missed_steps, feedback: typed.feedback }
}

// A tick that was lost would lift its student above everyone else who missed a step.
spec fn is_as_typed(sheet: Sheet, typed: SheetForm) -> Bool {
  sheet.mark == typed.mark
    and sheet.feedback == typed.feedback
    and (every step in typed.missed_steps { sheet.missed_steps.has(step) })
    and every step in sheet.missed_steps { typed.missed_steps.has(step) }
}

pub data Visit { key station: Text, is_done: Bool }

// Tells a student which stations they still have to go to.
export query my_round(user: User, db: State, contest_id: Text) -> List<Visit> {
  student = access.viewer(db, user, contest_id)
  student.check_has_part()
  stations.of_contest(db, contest_id).map((id, station) => Visit {
    station: station.title,
    is_done: not db.performance(contest_id, student.id, id).sheets.is_empty(),
  })
}
