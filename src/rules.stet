// The rules that every change has to follow. Each compares the State before a change with the State
// after it, and `State.rules` gives each its name.
import server/members { Members }
import server/private_rows { Private }
import server/saved_state { Tx }
import ../share/roles { Role }
import ../share/stage { Stage }
import ./fairness
import ./performance { Performance }
import ./rows { Correction, KeptSteps, Mark, Part, Sheet, SignedSheet }
import ./state { State }

fn is_by_chief(db: State, tx: Tx, contest_id: Str) -> Bool {
  tx.role >= Role.chief.rank and db.parts.get((contest_id, tx.user_id)) is some(:chief)
}

fn is_by_examiner(db: State, tx: Tx, contest_id: Str) -> Bool {
  tx.role >= Role.examiner.rank and db.parts.get((contest_id, tx.user_id)) is some(:examiner)
}

fn stage_of(db: State, contest_id: Str) -> Stage? { db.contests.get(contest_id)?.stage }

fn is_before_stations(db: State, contest_id: Str) -> Bool {
  stage_of(db, contest_id) is some(:preparing | :demonstration)
}

fn unseal<T: Copy + Owned>(row: Private<T>?) -> T? {
  stored = try row
  stored.read(private_rows.read_as(stored.owner))
}

fn is_within_maximum(db: State, contest_id: Str, mark: Mark?) -> Bool {
  mark is some(given) and db.contests.get(contest_id) is some(contest) and given <= contest.maximum
}

// ## Running a contest

pub fn only_chiefs_run_contests(before: State, after: State, tx: Tx) -> Bool {
  after.contests.all_changes(before.contests, (id, previous, _) => {
    if previous is none { is_by_chief(after, tx, id) } else { is_by_chief(before, tx, id) }
  })
}

pub fn maximum_is_fixed(before: State, after: State) -> Bool {
  after.contests.all_changes(before.contests, (_, previous, next) => {
    contest = previous else return true
    contest.stage is :preparing or next?.maximum == contest.maximum
  })
}

// A chief knows the true mark, so they must never be free to take another part.
pub fn chiefs_stay_chiefs(before: State, after: State) -> Bool {
  after.parts.all_changes(before.parts, ((contest_id, _), previous, _) => {
    previous is not some(:chief) or not after.contests.has(contest_id)
  })
}

pub fn stations_are_fixed(before: State, after: State, tx: Tx) -> Bool {
  after.stations.all_changes(before.stations, ((contest_id, _), _, _) => {
    is_by_chief(before, tx, contest_id) and is_before_stations(before, contest_id)
  })
}

pub fn only_chiefs_post_examiners(before: State, after: State, tx: Tx) -> Bool {
  after.posts.all_changes(
    before.posts,
    ((contest_id, _, _), _, _) => is_by_chief(before, tx, contest_id),
  )
}

pub fn nobody_appoints_themselves(before: State, after: State, tx: Tx) -> Bool {
  after.parts.all_changes(before.parts, ((contest_id, user_id), previous, next) => {
    is_own_choice = match (previous, next) {
      (none, some(:chief)) => tx.role >= Role.chief.rank
      (none, some(:student(_))) => is_before_stations(before, contest_id)
      (some(:student(entry)), none) =>
        is_before_stations(before, contest_id) and not entry.is_withdrawn
      else => false
    }

    is_by_chief(before, tx, contest_id) or (user_id == tx.user_id and is_own_choice)
  })
}

// A chief may still step in, and a student may be withdrawn or reinstated.
pub fn panel_and_entries_close(before: State, after: State) -> Bool {
  after.parts.all_changes(before.parts, ((contest_id, _), previous, next) => {
    match (previous, next) {
      (none, some(:chief)) => true
      (some(:student(was)), some(:student(now))) if was.number == now.number => true
      else => is_before_stations(before, contest_id)
    }
  })
}

pub fn names_are_fixed(before: State, after: State) -> Bool {
  keeps_on_renaming = after.names.all_changes(before.names, (user_id, previous, _) => {
    previous is none or before.contests.keys_in(:all).all(id => {
      not has_fixed_name(before, id, user_id)
        or name_in(after, id, user_id) == name_in(before, id, user_id)
    })
  })

  keeps_on_renaming and after.fixed_names.all_changes(before.fixed_names, ((id, user_id), _, _) => {
    has_fixed_name(before, id, user_id)
      and name_in(after, id, user_id) == name_in(before, id, user_id)
  })
}

fn has_fixed_name(db: State, contest_id: Str, user_id: Str) -> Bool {
  stage_of(db, contest_id) is some(:stations | :released)
    and db.parts.get((contest_id, user_id)) is some(:examiner | :student(_))
}

pub fn name_in(db: State, contest_id: Str, user_id: Str) -> Text {
  db.fixed_names.get((contest_id, user_id)) else db.names.get(user_id) else ""
}

// This one is only proved, since testing it would read every entry again for each new one.
pub spec fn numbers_stay_apart(before: State, after: State) -> Bool {
  every id: Text {
    if have_different_numbers(before, id) { have_different_numbers(after, id) }
  }
}

pub spec fn have_different_numbers(db: State, contest_id: Str) -> Bool {
  every a: Text {
    every b: Text {
      if db.parts.row((contest_id, a)) is some(:student(first))
          and db.parts.row((contest_id, b)) is some(:student(second)) {
        a == b or first.number != second.number
      }
    }
  }
}

// This doesn't use `Stage.next`, so that it would notice a mistake there.
pub fn stages_go_in_order(before: State, after: State) -> Bool {
  after.contests.all_changes(
    before.contests,
    (_, previous, next) => match (previous?.stage, next?.stage) {
      (some(from), some(to)) => 0 <= Int(to) - Int(from) <= 1
      (none, stage) | (stage, none) => stage is some(:preparing)
    },
  )
}

// The panel closes when the stations open, so it's then too late to find an examiner.
pub spec fn stages_wait_for_examiners(before: State, after: State, accounts: Members) -> Bool {
  every id: Text {
    if stage_of(after, id) != stage_of(before, id)
        and stage_of(after, id) is some(:demonstration | :stations) {
      is_staffed(after, accounts, id)
    }
  }
}

pub spec fn is_staffed(db: State, accounts: Members, contest_id: Str) -> Bool {
  every id: Text {
    if db.stations.row((contest_id, id)) is some(station) {
      has_examiners(db, accounts, contest_id, id, station.examiners)
    }
  }
}

// That many different people could sign in and mark at the station.
pub spec fn has_examiners(
  db: State,
  accounts: Members,
  contest_id: Str,
  station_id: Str,
  count: Int,
) -> Bool {
  any ids: List<Text> {
    ids.size >= count and can_all_mark(ids, db, accounts, contest_id, station_id)
  }
}

pub spec fn can_all_mark(
  ids: [Text],
  db: State,
  accounts: Members,
  contest_id: Str,
  station_id: Str,
) -> Bool {
  ids.all_distinct(id => id) and every id in ids {
    db.posts.row((contest_id, id, station_id)) is not none
      and db.parts.row((contest_id, id)) is some(:examiner)
      and accounts.get(id) is some(account)
      and not account.disabled
      and account.role >= Role.examiner.rank
  }
}

// ## The demonstration

pub fn demonstration_marks_are_final(before: State, after: State) -> Bool {
  after.demonstration_marks.all_old_rows(before.demonstration_marks, _ => false)
}

pub fn examiners_mark_for_themselves(before: State, after: State, tx: Tx) -> Bool {
  after.demonstration_marks.all_changes(before.demonstration_marks, ((contest_id, id), _, mark) => {
    id == tx.user_id
      and is_by_examiner(before, tx, contest_id)
      and stage_of(before, contest_id) is some(:demonstration)
      and is_within_maximum(before, contest_id, unseal(mark))
  })
}

pub fn true_mark_is_fixed(before: State, after: State, tx: Tx) -> Bool {
  after.true_marks.all_changes(before.true_marks, (contest_id, _, mark) => {
    is_by_chief(before, tx, contest_id)
      and stage_of(before, contest_id) is some(:demonstration)
      and is_within_maximum(before, contest_id, unseal(mark))
  })
}

// It can still be corrected if the whole panel has since been taken off.
pub fn true_mark_waits_for_panel(before: State, after: State) -> Bool {
  after.true_marks.all_changes(before.true_marks, (id, previous, _) => {
    has_no_one_to_wait_for(after, id) and (previous is not none or has_panel(after, id))
  })
}

fn has_no_one_to_wait_for(db: State, contest_id: Str) -> Bool {
  db.parts.keys_in(:under(contest_id)).all(key => {
    db.parts.get(key) is not some(:examiner) or db.demonstration_marks.has(key)
  })
}

fn has_panel(db: State, contest_id: Str) -> Bool {
  claim every id: Text {
    if db.parts.row((contest_id, id)) is some(:examiner) { result }
  }

  db.parts.keys_in(:under(contest_id)).any(key => db.parts.get(key) is some(:examiner))
}

pub fn true_mark_closes_panel(before: State, after: State) -> Bool {
  after.parts.all_changes(before.parts, (key, _, part) => {
    part is not some(:examiner)
      or not after.true_marks.has(key.0)
      or after.demonstration_marks.has(key)
  })
}

pub fn stations_wait_for_demonstration(before: State, after: State) -> Bool {
  after.contests.all_changes(before.contests, (id, previous, next) => {
    if previous?.stage != :demonstration or next?.stage != :stations { return true }
    after.true_marks.has(id) and has_no_one_to_wait_for(after, id)
  })
}

// Until this is true, privacy.stet shows that no account is told the true mark or another's mark.
pub spec fn is_demonstration_over(db: State, contest_id: Str) -> Bool {
  stage_of(db, contest_id) is some(:stations | :released)
    or (db.true_marks.row(contest_id) is not none and has_whole_panel_marked(db, contest_id))
}

pub spec fn has_whole_panel_marked(db: State, contest_id: Str) -> Bool {
  every id: Text {
    if db.parts.row((contest_id, id)) is some(:examiner) {
      db.demonstration_marks.row((contest_id, id)) is not none
    }
  }
}

// So whatever someone learns afterward, and by whichever account, it's too late to mark with it.
pub spec fn nobody_marks_once_it_is_over(before: State, after: State) -> Bool {
  every id: Text {
    if is_demonstration_over(before, id) {
      is_demonstration_over(after, id) and every examiner_id: Text {
        before.demonstration_marks.row((id, examiner_id)) is not none
          or after.demonstration_marks.row((id, examiner_id)) is none
      }
    }
  }
}

// ## The stations

pub fn marks_change_only_while_open(before: State, after: State) -> Bool {
  after.performances.all_changes(
    before.performances,
    ((contest_id, _, _), _, _) => stage_of(before, contest_id) is some(:stations),
  )
}

pub fn sheet_in(row: Performance?, examiner_id: Str) -> Sheet? {
  saved = try row
  unseal(some(copy try saved.sheets.get(examiner_id)))
}

// Tests each sheet that `row` has and `other` lacks, or has with other contents.
fn all_differing(row: Performance?, other: Performance?, rule: fn(Text, Sheet) -> Bool) -> Bool {
  saved = row else return true
  saved.sheets.all((examiner_id, _) => {
    sheet = sheet_in(row, examiner_id) else return false
    sheet_in(other, examiner_id) == sheet or rule(examiner_id, sheet)
  })
}

pub fn posted_examiners_give_marks(before: State, after: State, tx: Tx) -> Bool {
  after.performances.all_changes(before.performances, ((contest_id, _, station_id), was, now) => {
    all_differing(now, was, (examiner_id, sheet) => {
      examiner_id == tx.user_id
        and is_by_examiner(before, tx, contest_id)
        and before.posts.has((contest_id, tx.user_id, station_id))
        and before.demonstration_marks.has((contest_id, tx.user_id))
        and is_within_maximum(before, contest_id, sheet.mark)
    })
  })
}

pub fn marks_stop_at_the_number(before: State, after: State) -> Bool {
  after.performances.all_changes(before.performances, ((contest_id, _, station_id), was, now) => {
    mark_count(now) <= max(mark_count(was), number_at(before, contest_id, station_id))
  })
}

fn mark_count(row: Performance?) -> Int { row?.sheets.size else 0 }

// How many examiners mark each performance there.
fn number_at(db: State, contest_id: Str, station_id: Str) -> Int {
  db.stations.get((contest_id, station_id))?.examiners else 0
}

pub fn marks_are_for_competing_students(before: State, after: State) -> Bool {
  after.performances.all_changes(before.performances, ((contest_id, student_id, _), was, now) => {
    all_differing(now, was, (_, _) => is_competing(before.parts.get((contest_id, student_id))))
  })
}

fn is_competing(part: Part?) -> Bool { part is some(:student(entry)) and not entry.is_withdrawn }

pub fn missed_steps_are_the_stations(before: State, after: State) -> Bool {
  after.performances.all_changes(before.performances, ((contest_id, _, station_id), was, now) => {
    all_differing(now, was, (_, sheet) => {
      station = before.stations.get((contest_id, station_id)) else return false
      sheet.missed_steps.all(step => station.safety_steps.has(step))
    })
  })
}

pub fn marks_stay_their_examiners(before: State, after: State, tx: Tx) -> Bool {
  after.performances.all_changes(before.performances, ((contest_id, _, station_id), was, now) => {
    is_posted = is_by_examiner(before, tx, contest_id)
      and before.posts.has((contest_id, tx.user_id, station_id))
    all_differing(was, now, (examiner_id, _) => {
      (examiner_id == tx.user_id and is_posted)
        or (sheet_in(now, examiner_id) is none and is_by_chief(before, tx, contest_id))
    })
  })
}

// None of the last attempt's marks stay. Where one examiner marks, a retake is their mark's
// strike-out.
pub fn retakes_end_attempts(before: State, after: State, tx: Tx) -> Bool {
  after.performances.all_changes(before.performances, ((contest_id, _, station_id), was, now) => {
    retakes_of(now) == retakes_of(was)
      or (retakes_of(now) > retakes_of(was)
        and mark_count(now) == 0
        and if number_at(before, contest_id, station_id) > 1 {
          is_by_chief(before, tx, contest_id)
        } else {
          mark_count(was) > 0
        })
  })
}

fn retakes_of(row: Performance?) -> Int { row?.retakes else 0 }

// An acceptance doesn't outlast a strike-out or a retake.
pub fn only_chiefs_accept_performances(before: State, after: State, tx: Tx) -> Bool {
  after.performances.all_changes(before.performances, ((contest_id, _, _), was, now) => {
    if not is_accepted(now) { return true }
    has_every_mark = all_differing(was, now, (id, _) => sheet_in(now, id) is not none)
    has_every_mark
      and retakes_of(now) == retakes_of(was)
      and (is_accepted(was) or (mark_count(now) > 0 and is_by_chief(before, tx, contest_id)))
  })
}

fn is_accepted(row: Performance?) -> Bool { row?.is_accepted else false }

pub fn keeps_marks(was: Performance?, now: Performance?, except: Text? = none) -> Bool {
  claim result == every id: Text {
    id == except or sheet_in(was, id) is none or sheet_in(now, id) == sheet_in(was, id)
  }

  all_differing(was, now, (id, _) => id == except)
}

pub fn corrections_are_logged(before: State, after: State) -> Bool {
  after.performances.all_changes(before.performances, (key, was, now) => {
    is_only_a_new_mark = keeps_marks(was, now)
      and retakes_of(now) == retakes_of(was)
      and is_accepted(now) == is_accepted(was)
    is_only_a_new_mark or is_newly_logged(before, after, key.0, key.1, key.2)
  })
}

pub fn is_newly_logged(
  before: State,
  after: State,
  contest_id: Str,
  student_id: Str,
  station_id: Str,
) -> Bool {
  // This spares each mutation's proof from following the walk.
  claim every key: (Text, Text) {
    if key.0 == contest_id
        and before.corrections.row(key) is none
        and is_about(after.corrections.row(key), student_id, station_id) {
      result
    }
  }

  after.corrections.keys_in(:under(contest_id)).any(key => {
    not before.corrections.has(key) and is_about(after.corrections.get(key), student_id, station_id)
  })
}

fn is_about(row: Private<Correction>?, student_id: Str, station_id: Str) -> Bool {
  unseal(row) is some(logged)
    and logged.student_id == student_id
    and logged.station_id == station_id
}

pub fn log_says_what_happened(before: State, after: State, tx: Tx) -> Bool {
  after.corrections.all_changes(before.corrections, ((contest_id, _), _, row) => {
    logged = unseal(row) else return true
    key: (Text, Text, Text) = (contest_id, logged.student_id, logged.station_id)
    logged.author_id == tx.user_id
      and logged.at == tx.now
      and is_true_of(logged, Effect(before, after, key))
  })
}

// What each kind of entry promises. One that's about a single mark says whose it was and what it
// was, though earlier versions didn't say whose.
fn is_true_of(logged: Correction, effect: Effect) -> Bool {
  match (logged.outcome, logged.examiner_id, logged.was) {
    (:changed_to(sheet), some(id), some(was)) =>
      effect.replaces(id, was, sheet) and sheet != was and effect.is_only_to_marks()

    // With no choice, a mark only goes where several mark, and a tick never by its examiner's hand.
    (:struck_out(_), some(id), some(was)) => effect.replaces(id, was, none)
      and effect.is_only_to_marks()
      and effect.is_shared
      and (was.missed_steps.is_empty() or id != logged.author_id)

    (:struck_out_for(:wrong_student, _), some(id), some(was)) =>
      effect.replaces(id, was, none) and effect.is_only_to_marks()

    (:struck_out_for(:retake, _), some(id), some(was)) => effect.replaces(id, was, none)
      and effect.is_retake_of([SignedSheet { examiner_id: id, sheet: was }])
      and not effect.is_shared

    (:retaken(marks, _), _, none) =>
      are_all_marks_of(marks, effect.old_row) and effect.is_retake_of(marks) and effect.is_shared

    (:accepted(count, _), _, none) => effect.accepts()
      and count == mark_count(effect.new_row)
      and keeps_marks(effect.old_row, effect.new_row)
      and effect.leaves_attempt_and_steps()

    (:cleared(steps, _), _, none) => steps == steps_in(effect.old_kept)
      and effect.new_kept is none
      and effect.new_row == effect.old_row

    else => false
  }
}

// What a change did to one performance, and to the steps that are kept against its student there.
data Effect {
  old_row: Performance?,
  new_row: Performance?,
  old_kept: Private<KeptSteps>?,
  new_kept: Private<KeptSteps>?,
  is_shared: Bool,  // Several examiners mark there.
}

fn Effect.new(before: State, after: State, key: (Text, Text, Text)) -> Effect {
  Effect {
    old_row: before.performances.get(key),
    new_row: after.performances.get(key),
    old_kept: before.kept_steps.get(key),
    new_kept: after.kept_steps.get(key),
    is_shared: number_at(before, key.0, key.2) > 1,
  }
}

// That examiner's mark went from `was` to `now`, and their colleagues' marks stayed.
fn Effect.replaces(self, examiner_id: Str, was: Sheet, now: Sheet?) -> Bool {
  sheet_in(@old_row, examiner_id) == was
    and sheet_in(@new_row, examiner_id) == now
    and keeps_marks(@old_row, @new_row, except: examiner_id)
}

fn Effect.accepts(self) -> Bool { is_accepted(@new_row) and not is_accepted(@old_row) }

fn Effect.begins_attempt(self) -> Bool { retakes_of(@new_row) != retakes_of(@old_row) }

fn Effect.leaves_attempt_and_steps(self) -> Bool {
  not @begins_attempt() and steps_in(@new_kept) == steps_in(@old_kept)
}

// It may also have cancelled an acceptance.
fn Effect.is_only_to_marks(self) -> Bool { @leaves_attempt_and_steps() and not @accepts() }

// A new attempt began. Those marks' missed steps are all kept, and no other step is newly kept.
fn Effect.is_retake_of(self, marks: [SignedSheet]) -> Bool {
  (was_kept, now_kept) = (steps_in(@old_kept), steps_in(@new_kept))
  @begins_attempt()
    and not @accepts()
    and marks.all(it => it.sheet.missed_steps.all(step => now_kept.has(step)))
    and now_kept.all(step => was_kept.has(step) or marks.any(it => it.sheet.missed_steps.has(step)))
}

pub fn are_all_marks_of(marks: [SignedSheet], row: Performance?) -> Bool {
  marks.size == mark_count(row)
    and all_differing(
      row,
      none,
      (id, sheet) => marks.any(it => it.examiner_id == id and it.sheet == sheet),
    )
}

pub fn steps_in(row: Private<KeptSteps>?) -> List<Text> { copy unseal(row)?.steps else [] }

pub fn kept_steps_stay(before: State, after: State, tx: Tx) -> Bool {
  after.kept_steps.all_changes(
    before.kept_steps,
    ((contest_id, student_id, station_id), previous, next) => {
      stage_of(before, contest_id) is some(:stations)
        and is_newly_logged(before, after, contest_id, student_id, station_id)
        and (steps_in(previous).all(step => steps_in(next).has(step))
          or (next is none and is_by_chief(before, tx, contest_id)))
    },
  )
}

pub fn log_is_fixed(before: State, after: State) -> Bool {
  after.corrections.all_old_rows(before.corrections, _ => false)
}

// ## The results

// This reads every mark, so it's for a start, and not for each change.
pub fn marks_have_gaps(db: State) -> Bool {
  claim result == db.has_every_gap()

  has_true_marks = db.contests.all().to_list().all(((id, contest)) => {
    not contest.stage.has_opened_stations() or db.true_marks.has(id)
  })

  has_true_marks and db.performances.keys_in(:all).all(key => {
    saved = db.performances.get(key) else return true
    saved.sheets.all((examiner_id, _) => {
      stage_of(db, key.0) is some(:stations | :released)
        and db.demonstration_marks.has((key.0, examiner_id))
    })
  })
}

pub fn release_waits_for_marks(before: State, after: State) -> Bool {
  after.contests.all_changes(before.contests, (id, _, _) => {
    if not is_release(before, after, id) { return true }
    stations = after.stations.keys_in(:under(id))
    after.parts.keys_in(:under(id)).all(person => {
      not is_competing(after.parts.get(person))
        or stations.all(station => is_complete(after, id, person.1, station.1))
    })
  })
}

fn is_complete(db: State, contest_id: Str, student_id: Str, station_id: Str) -> Bool {
  saved = db.performances.get((contest_id, student_id, station_id)) else return false
  saved.sheets.size >= number_at(db, contest_id, station_id)
    or (saved.is_accepted and saved.sheets.size > 0)
}

pub fn entries_are_final(before: State, after: State) -> Bool {
  after.parts.all_changes(before.parts, ((contest_id, _), previous, next) => {
    stage_of(before, contest_id) is not some(:released)
      or (previous is none and next is some(:chief))
  })
}

pub fn results_are_written_once(before: State, after: State) -> Bool {
  after.reports.all_changes(before.reports, ((id, _), _, _) => is_release(before, after, id))
    and after.podiums.all_changes(before.podiums, (id, _, _) => is_release(before, after, id))
    and after.prizes.all_changes(before.prizes, (id, _, _) => is_release(before, after, id))
}

pub fn only_students_get_reports(before: State, after: State) -> Bool {
  after.reports.all_changes(
    before.reports,
    (key, _, _) => before.parts.get(key) is some(:student(_)),
  )
}

// This one is only proved, since testing it would mean working the results out a second time.
pub spec fn released_results_are_fair(before: State, after: State) -> Bool {
  every id: Text {
    if is_release(before, after, id) {
      fairness.are_fair_results(after.reports, after.podiums.row(id), before, id)
        and fairness.are_fair_prizes(after.prizes.row(id), before, id)
    }
  }
}

fn is_release(before: State, after: State, contest_id: Str) -> Bool {
  stage_of(before, contest_id) is some(:stations) and stage_of(after, contest_id) is some(:released)
}
