// A contest's skill stations. Everyone can read them, so that students can prepare.
import calls { Edit, Seen }
import unicode
import server/backend { Tx, User }
import ./access
import ./panel
import ./rows { Contest, ExaminerCount, Paragraph, Station, Title }
import ./state { State }

pub type StepLines = Text where it.char_count() <= 2_000, "Keep the steps to 2,000 characters."

// A station as it's typed, with one safety step on each line.
pub data StationForm {
  title: Title,
  task: Paragraph = "",
  safety_steps: StepLines = "",
  examiners: ExaminerCount = 1,
}

pub data StationView { key id: Text, form: StationForm }

fn StationForm.new(station: Station) -> StationForm {
  Station { title, task, safety_steps, examiners } = station
  StationForm { title, task, safety_steps: safety_steps.join("\n"), examiners }
}

pub fn find(db: State, contest_id: Str, id: Str) -> Station {
  db.stations.get((contest_id, id)) else fail calls.not_found("There's no such station.")
}

// A contest's stations by id, in the order that they were added.
pub fn of_contest(db: State, contest_id: Str) -> Map<Text, Station> {
  claim every id: Text { result.get(id) == db.stations.row((contest_id, id)) }

  Map.of(db.stations.all().under(contest_id).to_list(), ((key, station)) => (key.1, station))
}

export query list(user: User, db: State, contest_id: Text) -> List<StationView> {
  shown(db, access.viewer(db, user, contest_id).contest_id)
}

pub fn shown(db: State, contest_id: Str) -> List<StationView> {
  of_contest(db, contest_id).map((id, station) => StationView { id, form: StationForm(station) })
}

export mutation add(edit db: State, edit tx: Tx, contest_id: Text, typed: StationForm) -> Text {
  check_not_fixed(access.chief(db, tx, contest_id).contest)
  id = tx.new_id()
  check_title_is_free(db, contest_id, id, typed.title)
  db.stations.insert((contest_id, id), read_station(typed))
  id
}

export mutation update(
  edit db: State,
  edit tx: Tx,
  contest_id: Text,
  id: Text,
  change: Edit<StationForm>,
) -> StationForm {
  check_not_fixed(access.chief(db, tx, contest_id).contest)
  station = read_station(change.over(StationForm(find(db, contest_id, id))))
  check_title_is_free(db, contest_id, id, station.title)
  db.stations.put((contest_id, id), station)
  StationForm(station)
}

export mutation remove(edit db: State, edit tx: Tx, contest_id: Text, seen: Seen<StationView>) {
  check_not_fixed(access.chief(db, tx, contest_id).contest)
  id = seen.value.id
  seen.check_unchanged(StationView { id, form: StationForm(find(db, contest_id, id)) })
  db.stations.remove((contest_id, id))
  for examiner_id in panel.examiner_ids(db, contest_id) {
    invariant every key: (Text, Text, Text) {
      key.0 == contest_id or db.posts.row(key) == (old db).posts.row(key)
    }

    db.posts.remove((contest_id, examiner_id, id))
  }
}

fn check_not_fixed(contest: Contest) {
  if contest.stage.has_opened_stations() {
    fail calls.invalid("The stations can't change once they've opened.")
  }
}

// Marks are listed under their station's title, so no two may look alike.
fn check_title_is_free(db: State, contest_id: Str, id: Str, title: Str) {
  for other_id, other in of_contest(db, contest_id) {
    if other_id != id and unicode.name_key(other.title) == unicode.name_key(title) {
      fail calls.invalid("Another station has that title.", field: "title")
    }
  }
}

// A missed step is saved by its words, so blank and repeated lines are dropped.
fn read_station(typed: StationForm) -> Station {
  var safety_steps = List<Text>()
  for line in typed.safety_steps.lines() {
    step = unicode.trim(line)
    if not step.is_blank() and not safety_steps.has(step) { safety_steps.push(step) }
  }

  Station { title: typed.title, task: typed.task, safety_steps, examiners: typed.examiners }
}
