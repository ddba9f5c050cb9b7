// The college's contests, which everyone who is signed in can see.
import calls { Edit, Seen }
import time
import server/backend { Staff, Tx, User }
import ../share/stage { Stage }
import ./access { Viewer }
import ./rows { Contest, Maximum, Paragraph, Part, Title }
import ./state { State }

pub data Details { title: Title, date: time.Date, about: Paragraph = "", maximum: Maximum = 100 }
pub data ContestView { key id: Text, details: Details, stage: Stage, my_part: Part? }

fn Details.new(contest: Contest) -> Details {
  Contest { title, date, about, maximum, .. } = contest
  Details { title, date, about, maximum }
}

fn shown(viewer: Viewer) -> ContestView {
  ContestView {
    id: viewer.contest_id,
    details: Details(viewer.contest),
    stage: viewer.contest.stage,
    my_part: viewer.part,
  }
}

export query one(user: User, db: State, id: Text) -> ContestView {
  shown(access.viewer(db, user, id))
}

// The latest date comes first.
export query list(user: User, db: State) -> List<ContestView> {
  all = db.contests.all().keys().map(id => shown(access.viewer(db, user, id)))
  all.sorted_by(contest => contest.details.date).reversed()
}

// Whoever starts a contest is its first chief. Returns its id.
export mutation start(_: Staff, edit db: State, edit tx: Tx, details: Details) -> Text {
  Details { title, date, about, maximum } = details
  id = tx.new_id()
  db.contests.insert(id, Contest { title, date, about, maximum, stage: :preparing })
  db.parts.insert((id, tx.user_id), :chief)
  id
}

export mutation update(edit db: State, edit tx: Tx, id: Text, change: Edit<Details>) -> Details {
  saved = access.chief(db, tx, id).contest
  Details { title, date, about, maximum } = change.over(Details(saved))
  if maximum != saved.maximum and saved.stage is not :preparing {
    fail calls.invalid("The maximum is fixed once the demonstration opens.", field: "maximum")
  }

  edited = Contest { title, date, about, maximum, stage: saved.stage }
  db.contests.put(id, edited)
  Details(edited)
}

export mutation delete(edit db: State, edit tx: Tx, id: Text, seen: Seen<Details>) {
  chief = access.chief(db, tx, id)
  if chief.contest.stage is not :preparing {
    fail calls.invalid("A contest can't be deleted once its demonstration has opened.")
  }

  seen.check_unchanged(Details(chief.contest))
  db.contests.remove(id)
  _ = db.parts.remove_range(:under(id))
  _ = db.stations.remove_range(:under(id))
  _ = db.posts.remove_range(:under(id))
}

export mutation join_as_chief(edit db: State, edit tx: Tx, id: Text) {
  caller = access.writer(db, tx, id)
  if not caller.may_join_as_chief(db) {
    fail calls.forbidden("That's only for a chief examiner who has no part in this contest yet.")
  }

  db.parts.insert((id, caller.id), :chief)
}
