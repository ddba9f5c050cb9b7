// A contest keeps the names that its students and its panel had when the stations opened.
//
// A name is only copied when its account is about to get another. So that also serves the contests
// whose stations an earlier version opened.
import ./account
import ./rows { UserName }
import ./state { State }

pub fn in_contest(db: State, contest_id: Str, user_id: Str) -> Text {
  db.fixed_names.get((contest_id, user_id)) else account.name_of(db, user_id)
}

pub fn set(edit db: State, user_id: Str, name: UserName) {
  if db.names.get(user_id) is some(was) { keep(edit db, user_id, was) }
  db.names.put(user_id, name)
}

fn keep(edit db: State, user_id: Str, was: UserName) {
  claim every key: (Text, Text) {
    had = (old db).fixed_names.row(key)
    db.fixed_names.row(key)
      == if had is none and key.1 == user_id and is_fixed(old db, key.0, user_id) {
        some(was)
      } else {
        had
      }
  }

  contest_ids = db.contests.keys_in(:all)
  for done, contest_id in contest_ids {
    invariant every key: (Text, Text) {
      had = (old db).fixed_names.row(key)
      is_due = had is none and key.1 == user_id and is_fixed(old db, key.0, user_id)
      db.fixed_names.row(key)
        == if is_due and contest_ids[..done].has(key.0) { some(was) } else { had }
    }

    if is_fixed(db, contest_id, user_id) and not db.fixed_names.has((contest_id, user_id)) {
      db.fixed_names.insert((contest_id, user_id), was)
    }
  }
}

fn is_fixed(db: State, contest_id: Str, user_id: Str) -> Bool {
  db.parts.get((contest_id, user_id)) is some(:examiner | :student(_))
    and db.contests.get(contest_id) is some(contest)
    and contest.stage.has_opened_stations()
}
