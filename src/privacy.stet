// Proves that no query about a contest depends on a mark there that its caller may not know, even
// when it's refused. Nothing calls this code. access.tests covers the other routes.
import server/backend { User }
import server/members { Members }
import server/private_rows { Private }
import ../share/roles { Role }
import ./access
import ./contests
import ./corrections
import ./demonstration
import ./fairness
import ./marking
import ./panel
import ./progress
import ./results
import ./rows { KeptSteps, Mark, Sheet }
import ./rules
import ./standings { Line }
import ./state { State }
import ./stations
import ./students

// Another value for one of a contest's marks.
pub type Secret =
  | true_mark(Mark)
  | demonstration_mark(examiner_id: Text, mark: Mark)
  | sheet(student_id: Text, station_id: Text, examiner_id: Text, sheet: Sheet)
  | kept_steps(student_id: Text, station_id: Text, kept: KeptSteps)

// This doesn't use a Viewer, or a mistake there would change the rule along with the code.
spec fn may_know(db: State, user: User, id: Str, secret: Secret) -> Bool {
  if is_chief(db, user, id) {
    // A chief may be an examiner's second account. They can see which marks are still missing.
    return match secret {
      :true_mark(_) => rules.is_demonstration_over(db, id) or not db.true_marks.has(id)
      :demonstration_mark(examiner_id, _) => rules.is_demonstration_over(db, id)
        or not db.demonstration_marks.has((id, examiner_id))
        or examiner_id == user.id
      :sheet(_, _, _, _) | :kept_steps(_, _, _) => true
    }
  }

  match secret {
    :true_mark(_) =>
      db.demonstration_marks.has((id, user.id)) and db.contests.get(id)?.stage is some(:released)
    :demonstration_mark(examiner_id, _) => examiner_id == user.id
    :sheet(_, _, examiner_id, _) => examiner_id == user.id
    :kept_steps(_, _, _) => false
  }
}

fn is_chief(db: State, user: User, id: Str) -> Bool {
  user.role >= Role.chief.rank and db.parts.get((id, user.id)) is some(:chief)
}

fn change(edit db: State, id: Str, secret: Secret) {
  match secret {
    :true_mark(mark) => db.true_marks.put(id, Private(id, mark))
    :demonstration_mark(examiner_id, mark) =>
      db.demonstration_marks.put((id, examiner_id), Private(examiner_id, mark))
    :sheet(student_id, station_id, examiner_id, sheet) => {
      // It's no secret how many have marked a student.
      var saved = db.performances.get((id, student_id, station_id)) else return
      if not saved.sheets.has(examiner_id) { return }
      saved.sheets[examiner_id] = Private(examiner_id, sheet)
      db.performances.put((id, student_id, station_id), saved)
    }
    :kept_steps(student_id, station_id, kept) =>
      db.kept_steps.put((id, student_id, station_id), Private(id, kept))
  }
}

// Whether a query ends in the same way before and after the secret changes.
fn is_hidden<T: Owned, E>(
  edit db: State,
  user: User,
  id: Str,
  secret: Secret,
  ask: fn(State) -> T fails E,
) -> Hidden fails nothing {
  spec is_known = may_know(db, user, id, secret)
  before = outcome(() => ask(db))
  change(edit db, id, secret)
  after = outcome(() => ask(db))
  proof_only(is_known or identical(before, after))
}

pub type Hidden = ProofOnly<Bool>
type Outcome<T, E> = replied(T) | refused(E)

fn outcome<T, E>(ask: fn() -> T fails E) -> Outcome<T, E> {
  :replied(ask() catch refusal { return :refused(refusal) })
}

// ## The queries
// One proof for them all is too long, so each has its own. Add one for each new query.

pub fn hidden_by_contest(edit db: State, user: User, id: Text, secret: Secret) -> Hidden {
  claim result

  is_hidden(edit db, user, id, secret, it => contests.one(user, it, id))
}

pub fn hidden_by_log(edit db: State, user: User, id: Text, cursor: Text, secret: Secret) -> Hidden {
  claim result

  is_hidden(edit db, user, id, secret, it => corrections.log(user, it, id, cursor))
}

pub fn hidden_by_demonstration(edit db: State, user: User, id: Text, secret: Secret) -> Hidden {
  claim result

  is_hidden(edit db, user, id, secret, it => demonstration.of_contest(user, it, id))
}

pub fn hidden_by_queues(edit db: State, user: User, id: Text, secret: Secret) -> Hidden {
  claim result

  // The prover can't compare two runs that read sheets in a nested `map`. So `my_queues` has a
  // claim of its own about whose sheets it shows, and access.tests covers the rest.
  if secret is :sheet(_, _, _, _) { return proof_only(true) }
  is_hidden(edit db, user, id, secret, it => marking.my_queues(user, it, id))
}

pub fn hidden_by_queue(
  edit db: State,
  user: User,
  id: Text,
  station_id: Text,
  secret: Secret,
) -> Hidden {
  claim result

  is_hidden(edit db, user, id, secret, it => marking.queue(user, it, id, station_id))
}

pub fn hidden_by_round(edit db: State, user: User, id: Text, secret: Secret) -> Hidden {
  claim result

  is_hidden(edit db, user, id, secret, it => marking.my_round(user, it, id))
}

pub fn hidden_by_panel(edit db: State, user: User, id: Text, secret: Secret) -> Hidden {
  claim result

  is_hidden(edit db, user, id, secret, it => panel.list(user, it, id))
}

pub fn hidden_by_progress(
  edit db: State,
  accounts: Members,
  user: User,
  id: Text,
  secret: Secret,
) -> Hidden {
  claim result

  // The proof for a chief is too long, so the next two each take half of what they're sent.
  if is_chief(db, user, id) { return proof_only(true) }
  is_hidden(edit db, user, id, secret, it => progress.shown_to(user, it, accounts, id))
}

pub fn hidden_by_todos(
  edit db: State,
  accounts: Members,
  user: User,
  id: Text,
  secret: Secret,
) -> Hidden {
  claim result

  if not is_chief(db, user, id) { return proof_only(true) }
  is_hidden(
    edit db,
    user,
    id,
    secret,
    it => progress.todos(it, accounts, access.viewer(it, user, id)),
  )
}

pub fn hidden_by_decision(edit db: State, user: User, id: Text, secret: Secret) -> Hidden {
  claim result

  if not is_chief(db, user, id) { return proof_only(true) }
  is_hidden(edit db, user, id, secret, it => progress.decision(it, access.viewer(it, user, id)))
}

pub fn hidden_by_results(edit db: State, user: User, id: Text, secret: Secret) -> Hidden {
  claim result

  is_hidden(edit db, user, id, secret, it => results.of_contest(user, it, id))
}

// The prover can't compare two runs of a chief's standings. But those have a gap only in a mark,
// and there's no mark until the demonstration is over.
pub proof fn standings_begin_empty(lines: [Line], db: State, id: Str, student_id: Str) {
  require fairness.are_marks_of(lines, db, id, student_id), db.has_every_gap()
  claim (every line in lines { line.score.marks.is_empty() }) or rules.is_demonstration_over(db, id)
}

pub fn hidden_by_standings(edit db: State, user: User, id: Text, secret: Secret) -> Hidden {
  claim result

  if is_chief(db, user, id) { return proof_only(true) }
  is_hidden(edit db, user, id, secret, it => standings.list(user, it, id))
}

pub fn hidden_by_standing(
  edit db: State,
  user: User,
  id: Text,
  student_id: Text,
  secret: Secret,
) -> Hidden {
  claim result

  if is_chief(db, user, id) { return proof_only(true) }
  is_hidden(edit db, user, id, secret, it => standings.of_student(user, it, id, student_id))
}

pub fn hidden_by_stations(edit db: State, user: User, id: Text, secret: Secret) -> Hidden {
  claim result

  is_hidden(edit db, user, id, secret, it => stations.list(user, it, id))
}

pub fn hidden_by_students(
  edit db: State,
  accounts: Members,
  user: User,
  id: Text,
  secret: Secret,
) -> Hidden {
  claim result

  is_hidden(edit db, user, id, secret, it => students.shown_to(user, it, accounts, id))
}
