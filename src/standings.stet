// Every student's adjusted marks and place, which only a chief sees.
import calls
import server/backend { User }
import ../share/roles { Role }
import ./access { Viewer }
import ./demonstration
import ./fairness { are_kept_steps_of, are_marks_of, has_finished, students_in }
import ./names
import ./rows { AdjustedMark, EarlierMiss, Points, Station, StationScore }
import ./scoring { Flags, Score }
import ./state { State }
import ./stations
import ./students { Student }

pub data Marker { key id: Text, name: Text }

// A student's performance at one station, even if it has no mark yet. `markers` has who gave each
// of the score's marks. They're kept apart since the student is given the score.
pub data Line {
  key station_id: Text,
  examiners: Int,  // How many the station takes.
  retakes: Int,
  markers: List<Marker>,
  score: StationScore,
  flags: Flags,
}

// These count even while the student has no mark at that station, so they aren't part of a Line.
pub data KeptLine { key station_id: Text, revision: Text, miss: EarlierMiss }

// A student has a place once every performance is complete, unless they're withdrawn. `raw_place`
// is the one that they'd have if no mark were adjusted.
pub data Standing {
  student: Student,
  lines: List<Line>,
  kept: List<KeptLine>,
  place: Int? = none,
  raw_place: Int? = none,
}

pub data Heading { key id: Text, title: Text }
pub data Standings { stations: List<Heading>, students: List<Standing> }

export query list(user: User, db: State, contest_id: Text) -> Standings {
  claim succeeds == access.is_chief_of(db, user.id, user.role, contest_id)
  claim if succeeds { fairness.are_fair(result.students, db, contest_id) }

  of_contest(db, access.viewer(db, user, contest_id))
}

export query of_student(user: User, db: State, contest_id: Text, student_id: Text) -> Standing {
  claim if succeeds { access.is_chief_of(db, user.id, user.role, contest_id) }
  claim if succeeds { are_marks_of(result.lines, db, contest_id, student_id) }
  claim if succeeds { are_kept_steps_of(result.kept, db, contest_id, student_id) }

  all = of_contest(db, access.viewer(db, user, contest_id)).students
  all.first_where(it => it.student.id == student_id)
    else fail calls.not_found("That student hasn't entered.")
}

// The best come first, and those with no place come last.
pub fn of_contest(db: State, chief: Viewer) -> Standings {
  proved require db.contests.row(chief.contest_id) == chief.contest
  claim succeeds == chief.is_chief()
  claim if succeeds { fairness.are_fair(result.students, db, chief.contest_id) }

  chief.check_is_chief()
  all_stations = stations.of_contest(db, chief.contest_id)
  entered = students.of_contest(db, chief.contest_id)
  var finished = List<Standing>(), others = List<Standing>()
  for done, student in entered {
    invariant is_permutation(students_in(finished) + students_in(others), entered[..done])
    invariant every it in finished {
      are_marks_of(it.lines, db, chief.contest_id, it.student.id)
        and are_kept_steps_of(it.kept, db, chief.contest_id, it.student.id)
        and has_finished(db, chief.contest_id, it.student.id)
    }

    invariant every it in others {
      are_marks_of(it.lines, db, chief.contest_id, it.student.id)
        and are_kept_steps_of(it.kept, db, chief.contest_id, it.student.id)
        and not has_finished(db, chief.contest_id, it.student.id)
        and it.place is none
    }

    lines = lines_for(db, chief, student.id, all_stations)
    is_complete = not lines.is_empty() and lines.all(line => line.score.averages is not none)
    edit group = if is_complete and not student.is_withdrawn { finished } else { others }
    group.push(Standing { student, lines, kept: kept_for(db, chief, student.id, all_stations) })
  }

  Standings {
    stations: all_stations.map((id, station) => Heading { id, title: station.title }),
    students: ranked(finished, others),
  }
}

fn lines_for(
  db: State,
  chief: Viewer,
  student_id: Str,
  all_stations: Map<Text, Station>,
) -> List<Line> {
  proved require chief.is_chief() and db.contests.row(chief.contest_id) == chief.contest
  proved require every id: Text {
    all_stations.get(id) == db.stations.row((chief.contest_id, id))
  }

  claim are_marks_of(result, db, chief.contest_id, student_id)

  all_stations.map((id, station) => line_for(db, chief, student_id, id, station))
}

fn kept_for(
  db: State,
  chief: Viewer,
  student_id: Str,
  all_stations: Map<Text, Station>,
) -> List<KeptLine> {
  proved require chief.is_chief()
  proved require every id: Text {
    all_stations.get(id) == db.stations.row((chief.contest_id, id))
  }

  claim are_kept_steps_of(result, db, chief.contest_id, student_id)

  var lines = List<KeptLine>()
  for station_id, station in all_stations {
    kept = access.kept_steps(db, chief, student_id, station_id) else continue
    miss = EarlierMiss { station: station.title, steps: kept.steps }
    lines.push(KeptLine { station_id, revision: kept.revision, miss })
  }

  lines
}

fn line_for(db: State, chief: Viewer, student_id: Str, station_id: Str, station: Station) -> Line {
  claim every mark in result.score.marks { 0 <= mark.adjusted <= chief.contest.maximum }
  claim result.station_id == station_id
  claim if chief.is_chief()
      and db.contests.row(chief.contest_id) == chief.contest
      and db.stations.row((chief.contest_id, station_id)) == station {
    fairness.is_line_of(result, db, chief.contest_id, student_id)
  }

  performance = db.performance(chief.contest_id, student_id, station_id)
  examiner_ids = performance.sheets.keys()
  marks = examiner_ids.map(id => mark_by(db, chief, student_id, station_id, id))
  averages = if performance.is_complete(station) { some(averages_of(marks)) } else { none }
  flags = scoring.flags(marks, chief.contest.maximum)
  Line {
    station_id,
    examiners: station.examiners,
    retakes: performance.retakes,
    markers: examiner_ids.map(id => Marker {
      id,
      name: names.in_contest(db, chief.contest_id, id),
    }),
    score: StationScore { station: station.title, marks, averages },
    flags,
  }
}

fn mark_by(
  db: State,
  chief: Viewer,
  student_id: Str,
  station_id: Str,
  examiner_id: Str,
) -> AdjustedMark {
  sheet = access.sheet(db, chief, student_id, station_id, examiner_id)
    else panic("a chief reads every sheet")
  gap = demonstration.gap_of(db, chief, examiner_id)
    else panic("nobody marks until they have a gap")
  AdjustedMark {
    raw: sheet.mark,
    gap,
    adjusted: scoring.adjust(sheet.mark, gap, chief.contest.maximum),
    missed_steps: sheet.missed_steps,
    feedback: sheet.feedback,
  }
}

fn averages_of(marks: [AdjustedMark]) -> Points {
  Points {
    raw: scoring.average(marks.map(it => Int(it.raw))),
    adjusted: scoring.average(marks.map(it => Int(it.adjusted))),
  }
}

// Nothing calls this. It's here to prove that `line_for` can't panic on a server's rows.
pub fn line_never_panics(
  db: State,
  chief: Viewer,
  student_id: Str,
  station_id: Str,
  station: Station,
) {
  proved require db.has_every_gap() and chief.is_chief()
  proved require chief.describes(db, chief.id, Role.chief.rank, chief.contest_id)
  claim never panics

  _ = line_for(db, chief, student_id, station_id, station)
}

fn ranked(finished: [Standing], take others: List<Standing>) -> List<Standing> {
  proved require every it in others { it.place is none }
  claim fairness.are_ranked(result)
  claim is_permutation(students_in(result), students_in(finished) + students_in(others))
  claim every it in result {
    if it.place is none {
      others.has(it)
    } else {
      any given in finished {
        it.student == given.student and it.lines == given.lines and it.kept == given.kept
      }
    }
  }

  placed = with_places(finished)
  spec unsorted = placed
  prove students_in(placed) == students_in(finished)
  best_first = placed.sorted_by(it => it.place else 0)
  proof permutation_map(best_first, unsorted, it => it.student)
  prove students_in(best_first + others) == students_in(best_first) + students_in(others)
  best_first + others
}

fn with_places(finished: [Standing]) -> List<Standing> {
  claim result.size == finished.size
  claim every i, given in finished {
    result[i].student == given.student
      and result[i].lines == given.lines
      and result[i].kept == given.kept
  }

  claim every it in result { it.place is not none }
  claim fairness.are_ranked(result)

  places = scoring.places(finished.map(it => it.score(points => points.adjusted)))
  raw_places = scoring.places(finished.map(it => it.score(points => points.raw)))
  List.filled_by(finished.size, i => Standing {
    ..finished[i],
    place: places[i],
    raw_place: raw_places[i],
  })
}

pub fn Standing.is_safe(self) -> Bool {
  @lines.all(line => line.score.marks.all(mark => mark.missed_steps.is_empty()))
    and @kept.all(line => line.miss.steps.is_empty())
}

fn Standing.score(self, counted: fn(Points) -> Int) -> Score {
  Score {
    is_safe: @is_safe(),
    total: @lines.sum(line => if line.score.averages is some(points) {
      counted(points)
    } else {
      0
    }),
  }
}
