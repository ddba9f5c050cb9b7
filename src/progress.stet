// Moving a contest from one stage to the next, and what has to be done first.
import calls { Seen }
import server/backend { Tx, User }
import server/members { Members }
import ../share/bidi { isolated }
import ../share/naming
import ../share/section { Section }
import ../share/stage { Stage }
import ./access { Viewer }
import ./fairness
import ./names
import ./panel
import ./people
import ./results
import ./rows { Contest, Station }
import ./rules { has_whole_panel_marked }
import ./state { database, State }
import ./stations { StationView }
import ./students

// Something to do before the next stage. `waiting_for` names who or what is holding it up.
pub data Todo { text: Text, section: Section, is_done: Bool, waiting_for: List<Text> = [] }

// What a chief makes final by moving on. If it has changed since they looked, they're refused.
pub data Decision {
  stage: Stage,
  maximum: Int,
  true_mark: Int?,
  stations: List<StationView>,
  examiner_ids: List<Text>,
  examiner_names: List<Text>,
  mark_count: Int,
  correction_count: Int,
  ranked_numbers: List<Int>,
}

pub data Progress { todos: List<Todo>, decision: Decision }

// A query that takes `db` can't read the accounts.
export query of_contest(user: User, contest_id: Text) -> Progress {
  shown_to(user, database.state(), database.members(), contest_id)
}

pub fn shown_to(user: User, db: State, accounts: Members, contest_id: Str) -> Progress {
  chief = access.viewer(db, user, contest_id)
  chief.check_is_chief()
  Progress { todos: todos(db, accounts, chief), decision: decision(db, chief) }
}

export mutation advance(edit db: State, edit tx: Tx, contest_id: Text, seen: Seen<Decision>) {
  chief = access.chief(db, tx, contest_id)
  seen.check_unchanged(decision(db, chief))
  next = chief.contest.stage.next() else fail calls.invalid("The results are already released.")
  if todos(db, tx.members, chief).first_where(todo => not todo.is_done) is some(todo) {
    fail calls.invalid("There's still this to do: {todo.text}.")
  }

  if next is :released { results.release(edit db, chief) }
  db.contests.put(contest_id, Contest { ..chief.contest, stage: next })
}

pub fn decision(db: State, chief: Viewer) -> Decision {
  Contest { stage, maximum, .. } = chief.contest
  id = chief.contest_id
  examiner_ids: List<Text> = if stage is :preparing { [] } else { panel.examiner_ids(db, id) }
  Decision {
    stage,
    maximum,
    true_mark: access.true_mark(db, chief),
    // These can still be changed after the demonstration opens.
    stations: if stage is :preparing { [] } else { stations.shown(db, id) },
    examiner_ids,
    examiner_names: examiner_ids.map(it => names.in_contest(db, id, it)),
    // A new mark is the only change to a performance that isn't logged.
    mark_count: db.performances.all().under(id).map(row => Int(row.value().sheets.size)).sum(),
    correction_count: db.corrections.count_under(id),
    // Until the stations open, students come and go harmlessly, under any name.
    ranked_numbers: if stage is :stations {
      students.competing(db, id).map(it => it.number)
    } else {
      []
    },
  }
}

pub fn todos(db: State, accounts: Members, chief: Viewer) -> List<Todo> {
  spec is_ready = every todo in result { todo.is_done }
  claim if is_ready and chief.contest.stage is :preparing | :demonstration {
    rules.is_staffed(db, accounts, chief.contest_id)
  }

  claim if is_ready and chief.contest.stage is :demonstration {
    db.true_marks.has(chief.contest_id) and has_whole_panel_marked(db, chief.contest_id)
  }

  claim if is_ready and chief.contest.stage is :stations { is_fully_marked(db, chief.contest_id) }

  id = chief.contest_id
  match chief.contest.stage {
    :preparing => [add_stations(db, id), post_examiners(db, accounts, id)]
    :demonstration => [
      add_stations(db, id),
      post_examiners(db, accounts, id),
      enter_students(db, id),
      mark_demonstration(db, id),
      set_true_mark(db, id),
    ]
    :stations => [enter_students(db, id)] + finish_marking(db, id)
    :released => []
  }
}

fn add_stations(db: State, contest_id: Str) -> Todo {
  Todo {
    text: "Add the stations",
    section: :stations,
    is_done: db.stations.count_under(contest_id) > 0,
  }
}

fn post_examiners(db: State, accounts: Members, contest_id: Str) -> Todo {
  claim if result.is_done { rules.is_staffed(db, accounts, contest_id) }

  all_stations = stations.of_contest(db, contest_id)
  var waiting_for = List<Text>()
  for id, station in all_stations {
    invariant if waiting_for.is_empty() {
      every done, it in all_stations {
        _rest.has(done) or rules.has_examiners(db, accounts, contest_id, done, it.examiners)
      }
    }

    posted = panel.posted_at(db, contest_id, id)
    able = posted.filter(it => people.can_mark(accounts, it))
    prove rules.can_all_mark(able, db, accounts, contest_id, id)
    if able.size < station.examiners {
      absent = posted.filter(it => not able.has(it)).map(it => names.in_contest(db, contest_id, it))
      waiting_for.push(describe_vacancy(station, able.size, absent))
    }
  }

  text = if all_stations.any((_, station) => station.examiners > 1) {
    "Post enough examiners at every station"
  } else {
    "Post an examiner at every station"
  }

  is_done = waiting_for.is_empty() and not all_stations.is_empty()
  Todo { text, section: :panel, is_done, waiting_for }
}

// The Panel screen still has a tick for an examiner who can't mark, so this names them.
fn describe_vacancy(station: Station, able: Int, absent: [Text]) -> Text {
  var notes = List<Text>()
  if station.examiners > 1 { notes.push("{able} of {station.examiners} examiners") }
  if not absent.is_empty() {
    notes.push("{absent.map(it => isolated(it)).join(" and ")} can't mark now")
  }

  title = isolated(station.title)
  if notes.is_empty() { title } else { "{title} ({notes.join("; ")})" }
}

fn enter_students(db: State, contest_id: Str) -> Todo {
  is_done = not students.competing(db, contest_id).is_empty()
  Todo { text: "Have at least one student competing", section: :students, is_done }
}

fn set_true_mark(db: State, contest_id: Str) -> Todo {
  Todo {
    text: "Set the true mark",
    section: :demonstration,
    is_done: db.true_marks.has(contest_id),
  }
}

fn mark_demonstration(db: State, contest_id: Str) -> Todo {
  claim if result.is_done { has_whole_panel_marked(db, contest_id) }

  waiting_for =
    panel.yet_to_mark(db, contest_id).map(id => isolated(names.in_contest(db, contest_id, id)))
  Todo {
    text: "Have every examiner mark the demonstration",
    section: :demonstration,
    is_done: waiting_for.is_empty() and not panel.is_empty(db, contest_id),
    waiting_for,
  }
}

fn finish_marking(db: State, contest_id: Str) -> List<Todo> {
  claim if every todo in result { todo.is_done } { is_fully_marked(db, contest_id) }

  competing = students.competing(db, contest_id)
  stations.of_contest(db, contest_id).map((id, station) => {
    waiting = competing.filter(
      student => not db.performance(contest_id, student.id, id).is_complete(station)
    )
    marked = competing.size - waiting.size
    Todo {
      text: "Finish marking at {isolated(station.title)} ({marked} of {competing.size})",
      section: :standings,
      is_done: waiting.is_empty(),
      waiting_for: waiting.map(student => naming.student(student.name, student.number)),
    }
  })
}

spec fn is_fully_marked(db: State, contest_id: Str) -> Bool {
  every student_id: Text {
    every station_id: Text {
      if db.parts.row((contest_id, student_id)) is some(:student(entry))
          and not entry.is_withdrawn
          and db.stations.row((contest_id, station_id)) is not none {
        fairness.is_complete(db, contest_id, student_id, station_id)
      }
    }
  }
}
