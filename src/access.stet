// Who may see and do what. Queries and mutations ask these functions, and don't test the user
// themselves.
import calls
import server/backend { Tx, User }
import server/private_rows { Private }
import ../share/bidi { isolated }
import ../share/roles { Role }
import ./account
import ./panel
import ./rows { Contest, Correction, KeptSteps, Mark, Part, Prize, Report, Sheet, Winner }
import ./rules
import ./state { State }

// Someone who has opened a contest. Only this module can make one, so nobody can ask as another.
pub check Viewer {
  pub readonly id: Text,
  pub readonly contest_id: Text,
  pub readonly contest: Contest,
  pub readonly part: Part?,
  role: Role,

  // A chief may be an examiner's second account, so they wait until nobody can mark any more.
  pub readonly may_see_demonstration: Bool,
}

// The caller of a query.
pub fn viewer(db: State, user: User, contest_id: Str) -> Viewer {
  claim succeeds == db.contests.has(contest_id)
  claim if succeeds { result.describes(db, user.id, user.role, contest_id) }

  look_up(db, user.id, roles.with_rank(user.role), contest_id)
}

// The caller of a mutation. They come from `tx`, since that's who `State.rules` is about.
pub fn writer(db: State, tx: Tx, contest_id: Str) -> Viewer {
  claim succeeds == db.contests.has(contest_id)
  claim if succeeds { result.describes(db, tx.user_id, tx.role, contest_id) }

  look_up(db, tx.user_id, roles.with_rank(tx.role), contest_id)
}

// The caller of a mutation that's only for this contest's chiefs.
pub fn chief(db: State, tx: Tx, contest_id: Str) -> Viewer {
  claim succeeds == is_chief_of(db, tx.user_id, tx.role, contest_id)
  claim if succeeds { result.describes(db, tx.user_id, tx.role, contest_id) }

  caller = writer(db, tx, contest_id)
  caller.check_is_chief()
  caller
}

fn look_up(db: State, id: Str, role: Role, contest_id: Str) -> Viewer {
  contest = db.contests.get(contest_id) else fail calls.not_found("There's no such contest.")

  // A part only counts while the account still has the role that it needs.
  var part = db.parts.get((contest_id, id))
  if part is some(saved) and role.rank < role_for(saved).rank { part = none }
  may_see_demonstration = part is some(:chief)
    and (contest.stage.has_opened_stations()
      or (db.true_marks.has(contest_id) and panel.yet_to_mark(db, contest_id).is_empty()))
  Viewer { id, contest_id, contest, part, role, may_see_demonstration }
}

table role_for(part: Part) -> Role {
  :chief      => :chief
  :examiner   => :examiner
  :student(_) => :student
}

// What `look_up` has to find. This uses neither `role_for` nor `roles.with_rank`, so that it would
// notice a mistake in them.
pub spec fn Viewer.describes(self, db: State, id: Str, rank: Int, contest_id: Str) -> Bool {
  saved = db.parts.row((contest_id, id))
  is_demoted = (saved is some(:chief) and rank < Role.chief.rank)
    or (saved is some(:examiner) and rank < Role.examiner.rank)

  @id == id
    and @contest_id == contest_id
    and db.contests.row(contest_id) == @contest
    and (if is_demoted { @part is none } else { @part == saved })
    and @is_chief() == is_chief_of(db, id, rank, contest_id)
    and @may_see_demonstration == (@is_chief() and rules.is_demonstration_over(db, contest_id))
    and (@role is :chief) == (rank >= Role.chief.rank)
    and (@role is :student) == (rank < Role.examiner.rank)
}

pub spec fn is_chief_of(db: State, id: Str, rank: Int, contest_id: Str) -> Bool {
  rank >= Role.chief.rank
    and db.contests.has(contest_id)
    and db.parts.row((contest_id, id)) is some(:chief)
}

pub fn Viewer.check_has_part(self) {
  if @part is none { fail calls.forbidden("You aren't in this contest.") }
}

pub fn Viewer.is_chief(self) -> Bool { @part is some(:chief) }

pub fn Viewer.check_is_chief(self) {
  claim succeeds == @is_chief()

  if not @is_chief() {
    fail calls.forbidden("That's only for this contest's chief examiner.")
  }
}

pub fn Viewer.is_examiner(self) -> Bool { @part is some(:examiner) }

pub fn Viewer.check_is_examiner(self) {
  if not @is_examiner() {
    fail calls.forbidden("That's only for this contest's examiners.")
  }
}

pub fn Viewer.check_is_posted(self, db: State, station_id: Str) {
  @check_is_examiner()
  if not db.posts.has((@contest_id, @id, station_id)) {
    fail calls.forbidden("You aren't posted at that station.")
  }

  if not db.demonstration_marks.has((@contest_id, @id)) {
    fail calls.forbidden("You have to mark the demonstration first.")
  }
}

pub fn Viewer.check_has_student_role(self) {
  if @role is not :student { fail calls.forbidden("Only students can enter a contest.") }
}

// Any chief examiner can step in, so that a contest isn't stuck if its own chief is away.
pub fn Viewer.may_join_as_chief(self, db: State) -> Bool {
  @role is :chief and not db.parts.has((@contest_id, @id))
}

pub fn Viewer.check_not_released(self) {
  if @contest.stage is :released {
    fail calls.invalid("The results have been released, so that can't change now.")
  }
}

pub fn Viewer.check_stations_are_open(self) {
  @check_not_released()
  if @contest.stage is not :stations { fail calls.invalid("The stations haven't opened yet.") }
}

pub fn check_has_no_part(db: State, contest_id: Str, user_id: Str) {
  if db.parts.has((contest_id, user_id)) {
    fail calls.invalid("{isolated(account.name_of(db, user_id))} is already in this contest.")
  }
}

// Anyone can make an account, so students' names are only for those who are in the contest.
pub fn podium(db: State, asker: Viewer) -> List<Winner> {
  claim succeeds == (asker.part is not none)
  claim if succeeds { result == (db.podiums.row(asker.contest_id) else []) }

  asker.check_has_part()
  db.podiums.get(asker.contest_id) else []
}

// These are for the same people as the podium.
pub fn prizes(db: State, asker: Viewer) -> List<Prize> {
  claim succeeds == (asker.part is not none)
  claim if succeeds and asker.contest.stage is not :released { result.is_empty() }

  asker.check_has_part()
  if asker.contest.stage is :released { db.prizes.get(asker.contest_id) else [] } else { [] }
}

// ## Private rows
// These are the only ways to read one, as main.stet claims. Each gives none for a row that the
// viewer may not see, just as it does for one that isn't there.

pub fn true_mark(db: State, asker: Viewer) -> Mark? {
  claim if result is not none and not asker.may_see_demonstration {
    db.demonstration_marks.has((asker.contest_id, asker.id))
      and asker.contest.stage is :released
      and asker.part is some(:examiner)
  }

  claim if result is not none or asker.may_see_demonstration {
    result == inside(db.true_marks.row(asker.contest_id))
  }

  // An examiner who knew their gap might correct for it, and so be corrected twice.
  has_marked = asker.is_examiner() and db.demonstration_marks.has((asker.contest_id, asker.id))
  may_see = asker.may_see_demonstration or (has_marked and asker.contest.stage is :released)
  if may_see { unseal(try db.true_marks.get(asker.contest_id)) } else { none }
}

pub fn demonstration_mark(db: State, asker: Viewer, examiner_id: Str) -> Mark? {
  claim if result is not none { asker.may_see_demonstration or asker.id == examiner_id }
  claim if asker.may_see_demonstration or asker.id == examiner_id {
    result == inside(db.demonstration_marks.row((asker.contest_id, examiner_id)))
  }

  if not asker.may_see_demonstration and asker.id != examiner_id { return none }
  unseal(try db.demonstration_marks.get((asker.contest_id, examiner_id)))
}

pub fn sheet(
  db: State,
  asker: Viewer,
  student_id: Str,
  station_id: Str,
  examiner_id: Str,
) -> Sheet? {
  claim if result is not none { asker.is_chief() or asker.id == examiner_id }
  claim if asker.is_chief() or asker.id == examiner_id {
    result == saved_sheet(db, asker.contest_id, student_id, station_id, examiner_id)
  }

  if not asker.is_chief() and asker.id != examiner_id { return none }
  unseal(try db.performance(asker.contest_id, student_id, station_id).sheets.get(examiner_id))
}

pub fn correction(db: State, asker: Viewer, id: Str) -> Correction? {
  claim if result is not none { asker.is_chief() }
  claim if asker.is_chief() { result == inside(db.corrections.row((asker.contest_id, id))) }

  if asker.is_chief() { unseal(try db.corrections.get((asker.contest_id, id))) } else { none }
}

pub fn kept_steps(db: State, asker: Viewer, student_id: Str, station_id: Str) -> KeptSteps? {
  claim if result is not none { asker.is_chief() }
  claim if asker.is_chief() {
    result == inside(db.kept_steps.row((asker.contest_id, student_id, station_id)))
  }

  if not asker.is_chief() { return none }
  unseal(try db.kept_steps.get((asker.contest_id, student_id, station_id)))
}

pub fn own_report(db: State, asker: Viewer) -> Report? {
  claim if result is not none {
    asker.contest.stage is :released
      and db.reports.row((asker.contest_id, asker.id))?.owner == asker.id
  }

  spec saved = db.reports.row((asker.contest_id, asker.id))
  claim if asker.contest.stage is :released and saved?.owner == asker.id { result == inside(saved) }

  if asker.contest.stage is not :released { return none }
  stored = try db.reports.get((asker.contest_id, asker.id))
  stored.read(private_rows.read_as(asker.id))
}

// Adds to the steps that are kept against a student. An examiner does this without seeing them.
pub fn keep_steps(edit db: State, key: (Text, Text, Text), missed: [Text], revision: Str) {
  spec had = rules.steps_in((old db).kept_steps.row(key))
  claim every step: Text {
    rules.steps_in(db.kept_steps.row(key)).has(step) == (had.has(step) or missed.has(step))
  }

  claim db.kept_steps.differs_only_at((old db).kept_steps, key)

  var steps: List<Text> = if db.kept_steps.get(key) is some(stored) {
    unseal(stored)?.steps else []
  } else {
    []
  }

  for done, step in missed {
    invariant every it: Text { steps.has(it) == (had.has(it) or missed[..done].has(it)) }

    if not steps.has(step) { steps.push(step) }
  }

  db.kept_steps.put(key, Private(key.0, KeptSteps { steps, revision }))
}

fn unseal<T: Copy + Owned>(stored: Private<T>) -> T? {
  stored.read(private_rows.read_as(stored.owner))
}

// What a private row holds. Only claims can ask this.
pub spec fn inside<T: Copy + Owned>(row: Private<T>?) -> T? {
  stored = try row
  stored.read(private_rows.read_as(stored.owner))
}

pub spec fn saved_sheet(
  db: State,
  contest_id: Str,
  student_id: Str,
  station_id: Str,
  examiner_id: Str,
) -> Sheet? {
  saved = try db.performances.row((contest_id, student_id, station_id))
  inside(some(try saved.sheets.get(examiner_id)))
}
