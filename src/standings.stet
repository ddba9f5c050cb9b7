// Every student's adjusted marks and place, which only a chief sees.
import calls
import server/backend { User }
import ./access { Viewer }
import ./demonstration
import ./rows { Station, StationScore }
import ./scoring { Score }
import ./state { State }
import ./stations
import ./students { Student }

pub data Line { key station_id: Text, examiner: Text, score: StationScore }

// A student has a place once they've been marked everywhere, unless they're withdrawn. `raw_place`
// is the one that they'd have if no mark were adjusted.
pub data Standing {
  student: Student,
  lines: List<Line>,
  place: Int? = none,
  raw_place: Int? = none,
}

pub data Heading { key id: Text, title: Text }
pub data Standings { stations: List<Heading>, students: List<Standing> }

export query list(user: User, db: State, contest_id: Text) -> Standings {
  of_contest(db, access.viewer(db, user, contest_id))
}

export query of_student(user: User, db: State, contest_id: Text, student_id: Text) -> Standing {
  all = of_contest(db, access.viewer(db, user, contest_id)).students
  all.first_where(it => it.student.id == student_id)
    else fail calls.not_found("That student hasn't entered.")
}

// The best come first, and those with no place come last.
pub fn of_contest(db: State, chief: Viewer) -> Standings {
  chief.check_is_chief()
  all_stations = stations.of_contest(db, chief.contest_id)
  var finished = List<Standing>(), others = List<Standing>()
  for student in students.of_contest(db, chief.contest_id) {
    var lines = List<Line>()
    for id, station in all_stations {
      if line_for(db, chief, student.id, id, station) is some(line) { lines.push(line) }
    }

    edit group = if student.is_withdrawn or lines.is_empty() or lines.size < all_stations.size {
      others
    } else {
      finished
    }

    group.push(Standing { student, lines })
  }

  Standings {
    stations: all_stations.map((id, station) => Heading { id, title: station.title }),
    students: with_places(finished).sorted_by(it => it.place else 0) + others,
  }
}

fn line_for(db: State, chief: Viewer, student_id: Str, station_id: Str, station: Station) -> Line? {
  claim if result is some(line) { 0 <= line.score.adjusted <= chief.contest.maximum }

  sheet = try access.sheet(db, chief, student_id, station_id)
  examiner_id = (try db.sheets.get((chief.contest_id, student_id, station_id))).owner
  examiner = demonstration.calibration(db, chief, examiner_id)
  gap = examiner.gap else panic("nobody marks until they have a gap")
  score = StationScore {
    station: station.title,
    raw: sheet.mark,
    gap,
    adjusted: scoring.adjust(sheet.mark, gap, chief.contest.maximum),
    missed_steps: sheet.missed_steps,
    feedback: sheet.feedback,
  }

  Line { station_id, examiner: examiner.name, score }
}

// Nothing calls this. It's here to prove that `line_for` can't panic on a server's rows.
pub fn line_never_panics(
  db: State,
  chief: Viewer,
  student_id: Str,
  station_id: Str,
  station: Station,
) {
  proved require db.has_every_gap() and chief.is_chief()
  claim never panics

  _ = line_for(db, chief, student_id, station_id, station)
}

fn with_places(finished: [Standing]) -> List<Standing> {
  claim result.size == finished.size
  claim every i, given in finished {
    result[i].student == given.student and result[i].lines == given.lines
  }

  claim every safe in result {
    every other in result {
      if has_missed_a_step(other) and not has_missed_a_step(safe) {
        safe.place is some(higher) and other.place is some(lower) and higher < lower
      }
    }
  }

  places = scoring.places(finished.map(it => it.score(marks => marks.adjusted)))
  raw_places = scoring.places(finished.map(it => it.score(marks => marks.raw)))
  List.filled_by(finished.size, i => Standing {
    ..finished[i],
    place: places[i],
    raw_place: raw_places[i],
  })
}

spec fn has_missed_a_step(standing: Standing) -> Bool {
  any line in standing.lines { line.score.missed_steps.size > 0 }
}

fn Standing.score(self, mark_of: fn(StationScore) -> Int) -> Score {
  Score {
    is_safe: @lines.all(line => line.score.missed_steps.is_empty()),
    points: @lines.sum(line => mark_of(line.score)),
  }
}
