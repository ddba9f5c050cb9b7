// A contest's examiners, and the stations that each is posted at.
import calls
import fields
import server/backend { Tx, User }
import ../share/bidi { isolated }
import ./access
import ./account
import ./names
import ./people
import ./rows { Contest }
import ./rules
import ./state { State }
import ./stations

pub data Examiner { key id: Text, name: Text, station_ids: List<Text> }
pub Examiner is fields.Fields

pub fn examiner_ids(db: State, contest_id: Str) -> List<Text> {
  claim every id: Text {
    result.has(id) == (db.parts.row((contest_id, id)) is some(:examiner))
  }

  claim result.all_distinct(id => id)

  keys = db.parts.keys_in(:under(contest_id))
  everyone = keys.map(key => copy key.1)
  prove every j in 0..keys.size {
    every i in 0..j { keys[i] != keys[j] and keys[i].0 == keys[j].0 }
  }

  prove everyone.all_distinct(id => id)
  everyone.filter(id => db.parts.get((contest_id, id)) is some(:examiner))
}

pub fn is_empty(db: State, contest_id: Str) -> Bool {
  claim result or any id: Text { db.parts.row((contest_id, id)) is some(:examiner) }

  examiner_ids(db, contest_id).is_empty()
}

// The examiners who haven't marked the demonstration.
pub fn yet_to_mark(db: State, contest_id: Str) -> List<Text> {
  claim result.is_empty() == rules.has_whole_panel_marked(db, contest_id)

  // privacy.stet can follow a `map` that reads the marks, but not a `filter`.
  panel =
    examiner_ids(db, contest_id).map(id => (copy id, db.demonstration_marks.has((contest_id, id))))
  panel.filter(((_, has_marked)) => not has_marked).map(((id, _)) => copy id)
}

pub fn posts_of(db: State, contest_id: Str, examiner_id: Str) -> List<Text> {
  db.posts.all().under((contest_id, examiner_id)).keys().map(key => copy key.2)
}

pub fn posted_at(db: State, contest_id: Str, station_id: Str) -> List<Text> {
  claim every id in result {
    db.parts.row((contest_id, id)) is some(:examiner)
      and db.posts.row((contest_id, id, station_id)) is not none
  }

  claim result.all_distinct(id => id)

  examiner_ids(db, contest_id).filter(id => db.posts.has((contest_id, id, station_id)))
}

export query list(user: User, db: State, contest_id: Text) -> List<Examiner> {
  access.viewer(db, user, contest_id).check_is_chief()
  examiner_ids(db, contest_id).map(id => Examiner {
    id,
    name: names.in_contest(db, contest_id, id),
    station_ids: posts_of(db, contest_id, id),
  })
}

export mutation add(edit db: State, edit tx: Tx, contest_id: Text, ids: List<Text>) {
  check_is_open(access.chief(db, tx, contest_id).contest)
  for id in ids {
    invariant db.has_same_parts_outside(old db, contest_id)

    if people.role_of_newcomer(tx, id) is :student {
      fail calls.invalid("{isolated(account.name_of(db, id))} isn't an examiner.")
    }

    access.check_has_no_part(db, contest_id, id)
    if db.true_marks.has(contest_id) and not db.demonstration_marks.has((contest_id, id)) {
      name = isolated(account.name_of(db, id))
      fail calls.invalid("{name} hasn't marked the demonstration, and its true mark is now set.")
    }

    db.parts.insert((contest_id, id), :examiner)
  }
}

export mutation remove(edit db: State, edit tx: Tx, contest_id: Text, id: Text) {
  check_is_open(access.chief(db, tx, contest_id).contest)
  check_is_examiner(db, contest_id, id)
  db.parts.remove((contest_id, id))
  _ = db.posts.remove_range(:under((contest_id, id)))
}

pub data Post { contest_id: Text, examiner_id: Text, station_id: Text }

// This still works once the stations are open, so that one examiner can cover for another.
export mutation set_posted(edit db: State, edit tx: Tx, post: Post, is_posted: Bool) {
  Post { contest_id, examiner_id, station_id } = post
  access.chief(db, tx, contest_id).check_not_released()
  check_is_examiner(db, contest_id, examiner_id)
  _ = stations.find(db, contest_id, station_id)
  if is_posted {
    db.posts.put((contest_id, examiner_id, station_id), ())
  } else {
    db.posts.remove((contest_id, examiner_id, station_id))
  }
}

// An examiner who joined any later wouldn't have seen the demonstration.
fn check_is_open(contest: Contest) {
  if contest.stage.has_opened_stations() {
    fail calls.invalid("The panel can't change once the stations have opened.")
  }
}

fn check_is_examiner(db: State, contest_id: Str, id: Str) {
  if db.parts.get((contest_id, id)) is not some(:examiner) {
    fail calls.not_found("That examiner isn't on the panel.")
  }
}
