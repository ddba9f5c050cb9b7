// The rules that every change has to follow. Each compares the State before a change with the State
// after it, and `State.rules` gives each its name.
import server/saved_state { Tx }
import ../share/roles { Role }
import ./state { State }

fn is_by_chief(db: State, tx: Tx, contest_id: Str) -> Bool {
  tx.role >= Role.chief.rank and db.parts.get((contest_id, tx.user_id)) is some(:chief)
}

// ## Running a contest

pub fn only_chiefs_run_contests(before: State, after: State, tx: Tx) -> Bool {
  after.contests.all_changes(before.contests, (id, previous, _) => {
    if previous is none { is_by_chief(after, tx, id) } else { is_by_chief(before, tx, id) }
  })
}
