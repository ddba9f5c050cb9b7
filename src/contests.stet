// The college's contests, which everyone who is signed in can see.
import time
import server/backend { Staff, Tx, User }
import ../share/stage { Stage }
import ./access
import ./rows { Contest, Maximum, Paragraph, Part, Title }
import ./state { State }

pub data Details { title: Title, date: time.Date, about: Paragraph = "", maximum: Maximum = 100 }
pub data ContestView { key id: Text, details: Details, stage: Stage, my_part: Part? }

fn Details.new(contest: Contest) -> Details {
  Contest { title, date, about, maximum, .. } = contest
  Details { title, date, about, maximum }
}

fn shown(db: State, user: User, id: Str, contest: Contest) -> ContestView {
  my_part = access.part_of(db, user, id)
  ContestView { id, details: Details(contest), stage: contest.stage, my_part }
}

// The latest date comes first.
export query list(user: User, db: State) -> List<ContestView> {
  all = db.contests.all().map(row => shown(db, user, row.key(), row.value()))
  all.sorted_by(contest => contest.details.date).reversed()
}

// Whoever starts a contest is its first chief. Returns its id.
export mutation start(staff: Staff, edit db: State, edit tx: Tx, details: Details) -> Text {
  Details { title, date, about, maximum } = details
  id = tx.new_id()
  db.contests.insert(id, Contest { title, date, about, maximum, stage: :preparing })
  db.parts.insert((id, staff.id), :chief)
  id
}
