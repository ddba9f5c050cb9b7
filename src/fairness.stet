// What the brief asks of the standings and the results, in terms of the saved rows. Only claims use
// this. It calls none of the code that works them out, so that it would notice a mistake there.
import server/private_rows { Private }
import server/store
import ./access { inside, saved_sheet }
import ./rows { AdjustedMark, Prize, Report, StationScore, Winner }
import ./standings { KeptLine, Line, Standing }
import ./state { State }
import ./students { Student }

// The list has each of the contest's students once, with their own marks and their rightful place.
pub spec fn are_fair(everyone: [Standing], db: State, contest_id: Str) -> Bool {
  opaque

  students.are_all_entered(students_in(everyone), db, contest_id)
    and (every it in everyone { are_marks_of(it.lines, db, contest_id, it.student.id) })
    and (every it in everyone { are_kept_steps_of(it.kept, db, contest_id, it.student.id) })
    and (every it in everyone {
      (it.place is not none) == has_finished(db, contest_id, it.student.id)
    })
    and are_ranked(everyone)
}

pub spec fn students_in(standings: [Standing]) -> [Student] { standings.map(it => it.student) }

// ## Marks

// There's one line for each station.
pub spec fn are_marks_of(lines: [Line], db: State, contest_id: Str, student_id: Str) -> Bool {
  opaque

  (every line in lines { is_line_of(line, db, contest_id, student_id) })
    and lines.all_distinct(line => line.station_id)
    and every id: Text {
      if db.stations.row((contest_id, id)) is not none {
        any line in lines { line.station_id == id }
      }
    }
}

// The line has one mark from each examiner who gave one, and their averages if it's complete.
pub spec fn is_line_of(line: Line, db: State, contest_id: Str, student_id: Str) -> Bool {
  opaque

  Line { station_id, markers, score, .. } = line
  db.stations.row((contest_id, station_id))?.title == score.station
    and markers.all_distinct(it => it.id)
    and (every id: Text {
      if saved_sheet(db, contest_id, student_id, station_id, id) is not none {
        any it in markers { it.id == id }
      }
    })
    and score.marks.size == markers.size
    and (every i, mark in score.marks {
      is_mark_of(mark, db, contest_id, student_id, station_id, markers[i].id)
    })
    and (score.averages is not none) == is_complete(db, contest_id, student_id, station_id)
    and has_exact_averages(score)
}

// It has what the examiner entered, and is adjusted by that examiner's gap.
pub spec fn is_mark_of(
  mark: AdjustedMark,
  db: State,
  contest_id: Str,
  student_id: Str,
  station_id: Str,
  examiner_id: Str,
) -> Bool {
  opaque

  contest = db.contests.row(contest_id) else return false
  sheet = saved_sheet(db, contest_id, student_id, station_id, examiner_id) else return false
  their_mark = inside(db.demonstration_marks.row((contest_id, examiner_id))) else return false
  true_mark = inside(db.true_marks.row(contest_id)) else return false
  gap = their_mark - true_mark

  mark.raw == sheet.mark
    and mark.gap == gap
    and mark.adjusted == max(0, min(sheet.mark - gap, contest.maximum))
    and mark.missed_steps == sheet.missed_steps
    and mark.feedback == sheet.feedback
}

// They're in sixtieths, and nothing is lost to rounding.
pub spec fn has_exact_averages(score: StationScore) -> Bool {
  opaque

  averages = score.averages else return true
  score.marks.size > 0
    and averages.raw * score.marks.size == score.marks.sum(it => Int(it.raw)) * 60
    and averages.adjusted * score.marks.size == score.marks.sum(it => Int(it.adjusted)) * 60
}

pub spec fn is_complete(db: State, contest_id: Str, student_id: Str, station_id: Str) -> Bool {
  station = db.stations.row((contest_id, station_id)) else return false
  saved = db.performances.row((contest_id, student_id, station_id)) else return false
  saved.sheets.size >= station.examiners or (saved.is_accepted and saved.sheets.size > 0)
}

// The lines have the steps that are kept against the student at each station, and no others.
pub spec fn are_kept_steps_of(
  kept: [KeptLine],
  db: State,
  contest_id: Str,
  student_id: Str,
) -> Bool {
  opaque

  (every line in kept {
    db.stations.row((contest_id, line.station_id))?.title == line.miss.station
      and inside(db.kept_steps.row((contest_id, student_id, line.station_id)))?.steps
        == line.miss.steps
  })
    and every id: Text {
      if db.stations.row((contest_id, id)) is not none
          and db.kept_steps.row((contest_id, student_id, id)) is not none {
        any line in kept { line.station_id == id }
      }
    }
}

// ## Places

pub spec fn has_finished(db: State, contest_id: Str, student_id: Str) -> Bool {
  opaque

  db.parts.row((contest_id, student_id)) is some(:student(entry))
    and not entry.is_withdrawn
    and (any id: Text { db.stations.row((contest_id, id)) is not none })
    and every id: Text {
      db.stations.row((contest_id, id)) is none or is_complete(db, contest_id, student_id, id)
    }
}

// A place is one more than the number of students who are ahead, which gives 1, 2, 2, 4.
pub spec fn are_ranked(everyone: [Standing]) -> Bool {
  every it in everyone {
    if it.place is some(place) {
      place == 1 + everyone.count(other => other.place is not none and is_ahead(other, it))
    }
  }
}

pub spec fn is_ahead(a: Standing, b: Standing) -> Bool {
  (is_safe(a) and not is_safe(b)) or (is_safe(a) == is_safe(b) and total(a.lines) > total(b.lines))
}

pub spec fn is_safe(standing: Standing) -> Bool {
  (every line in standing.lines {
    every mark in line.score.marks { mark.missed_steps.size == 0 }
  }) and every line in standing.kept { line.miss.steps.size == 0 }
}

pub spec fn total(lines: [Line]) -> Int { lines.sum(line => line.score.averages?.adjusted else 0) }

// ## Results

pub type Reports = store.Table<(Text, Text), Private<Report>>

// The reports and the podium are those of fair standings.
pub spec fn are_fair_results(
  reports: Reports,
  podium: List<Winner>?,
  db: State,
  contest_id: Str,
) -> Bool {
  opaque

  any everyone: List<Standing> {
    are_fair(everyone, db, contest_id)
      and (every it in everyone { has_report(reports, contest_id, it, everyone) })
      and podium is some(winners)
      and is_podium_of(winners, everyone)
  }
}

pub spec fn has_report(
  reports: Reports,
  contest_id: Str,
  standing: Standing,
  everyone: [Standing],
) -> Bool {
  stored = reports.row((contest_id, standing.student.id))
  stored?.owner == standing.student.id
    and inside(stored) is some(report)
    and is_report_of(report, standing, everyone)
}

pub spec fn is_report_of(report: Report, standing: Standing, everyone: [Standing]) -> Bool {
  opaque

  report.scores == standing.lines.filter(line => line.score.marks.size > 0).map(line => line.score)
    and report.earlier_misses == standing.kept.map(line => line.miss)
    and report.placing?.place == standing.place
    and if report.placing is some(placing) {
      placing.out_of == everyone.count(it => it.place is not none)
        and placing.is_tied == (everyone.count(it => it.place == placing.place) > 1)
    }
}

pub spec fn is_podium_of(winners: [Winner], everyone: [Standing]) -> Bool {
  opaque

  winners.map(it => (some(it.place), it.student_id))
    == everyone
      .filter(it => it.place is some(place) and place <= 3)
      .map(it => (it.place, it.student.id))
}

// ## Prizes

// Each station has one prize, which is that of fair standings.
pub spec fn are_fair_prizes(saved: List<Prize>?, db: State, contest_id: Str) -> Bool {
  opaque

  prizes = saved else return false
  prizes.all_distinct(it => it.station_id)
    and (every id: Text {
      (db.stations.row((contest_id, id)) is not none) == any it in prizes { it.station_id == id }
    })
    and any everyone: List<Standing> {
      are_fair(everyone, db, contest_id) and every it in prizes { is_prize_of(it, everyone) }
    }
}

// It goes to all who are the best at its station, and to nobody else.
pub spec fn is_prize_of(prize: Prize, everyone: [Standing]) -> Bool {
  opaque

  (every id in prize.student_ids {
    any it in everyone {
      it.student.id == id and is_best_at(prize.station_id, it, everyone)
    }
  })
    and every it in everyone {
      if is_best_at(prize.station_id, it, everyone) { prize.student_ids.has(it.student.id) }
    }
}

pub spec fn is_best_at(station_id: Str, standing: Standing, everyone: [Standing]) -> Bool {
  mine = mark_at(station_id, standing) else return false
  every other in everyone {
    if mark_at(station_id, other) is some(theirs) {
      if is_safe(standing) == is_safe(other) { mine >= theirs } else { is_safe(standing) }
    }
  }
}

// A student who has no place isn't in the running.
pub spec fn mark_at(station_id: Str, standing: Standing) -> Int? {
  opaque

  if standing.place is none { return none }
  standing.lines.first_where(it => it.station_id == station_id)?.score.averages?.adjusted
}

// ## What must never happen

// However many points they have, a student who missed a step, on a saved sheet or before a retake,
// is placed below one who missed none.
pub proof fn safety_comes_first(
  everyone: [Standing],
  db: State,
  contest_id: Str,
  safe: Standing,
  lapsed: Standing,
  station_id: Str,
) {
  require are_fair(everyone, db, contest_id), everyone.has(safe), everyone.has(lapsed)
  require every id: Text { not has_missed_a_step(db, contest_id, safe.student.id, id) }
  require has_missed_a_step(db, contest_id, lapsed.student.id, station_id)
  claim if safe.place is some(higher) and lapsed.place is some(lower) { higher < lower }

  is_safe_without_a_miss(everyone, db, contest_id, safe)
  is_unsafe_after_a_miss(everyone, db, contest_id, lapsed, station_id)
}

// A prize never goes to someone who is withdrawn, or who isn't one of the contest's students.
pub proof fn only_competing_students_win(
  prizes: List<Prize>,
  db: State,
  contest_id: Str,
  prize: Prize,
  winner_id: Text,
) {
  require are_fair_prizes(prizes, db, contest_id),
    prizes.has(prize),
    prize.student_ids.has(winner_id)
  claim db.parts.row((contest_id, winner_id)) is some(:student(entry)) and not entry.is_withdrawn
}

// Whatever their mark, a student who missed a step at any station wins nothing, so long as someone
// finished without missing one.
pub proof fn no_prize_after_a_missed_step(
  prize: Prize,
  everyone: [Standing],
  db: State,
  contest_id: Str,
  safe: Standing,
  lapsed: Standing,
  station_id: Str,
) {
  require are_fair(everyone, db, contest_id), everyone.has(safe), everyone.has(lapsed)
  require is_prize_of(prize, everyone), db.stations.row((contest_id, prize.station_id)) is not none
  require has_finished(db, contest_id, safe.student.id)
  require every id: Text { not has_missed_a_step(db, contest_id, safe.student.id, id) }
  require has_missed_a_step(db, contest_id, lapsed.student.id, station_id)
  claim not prize.student_ids.has(lapsed.student.id)

  prove are_marks_of(safe.lines, db, contest_id, safe.student.id)
  prove mark_at(prize.station_id, safe) is not none

  is_safe_without_a_miss(everyone, db, contest_id, safe)
  is_unsafe_after_a_miss(everyone, db, contest_id, lapsed, station_id)
}

proof fn is_safe_without_a_miss(everyone: [Standing], db: State, contest_id: Str, safe: Standing) {
  require are_fair(everyone, db, contest_id), everyone.has(safe)
  require every id: Text { not has_missed_a_step(db, contest_id, safe.student.id, id) }
  claim is_safe(safe)

  prove are_marks_of(safe.lines, db, contest_id, safe.student.id)
}

proof fn is_unsafe_after_a_miss(
  everyone: [Standing],
  db: State,
  contest_id: Str,
  lapsed: Standing,
  station_id: Str,
) {
  require are_fair(everyone, db, contest_id), everyone.has(lapsed)
  require has_missed_a_step(db, contest_id, lapsed.student.id, station_id)
  claim not is_safe(lapsed)

  prove are_marks_of(lapsed.lines, db, contest_id, lapsed.student.id)
  prove are_kept_steps_of(lapsed.kept, db, contest_id, lapsed.student.id)
}

spec fn has_missed_a_step(db: State, contest_id: Str, student_id: Str, station_id: Str) -> Bool {
  is_on_sheet = any id: Text {
    saved_sheet(db, contest_id, student_id, station_id, id) is some(sheet)
      and sheet.missed_steps.size > 0
  }

  is_kept = inside(db.kept_steps.row((contest_id, student_id, station_id))) is some(kept)
    and kept.steps.size > 0
  db.stations.row((contest_id, station_id)) is not none and (is_on_sheet or is_kept)
}
