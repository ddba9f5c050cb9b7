// The students who have entered a contest.
import calls
import fields
import server/backend { Tx, User }
import server/members { Members }
import ../share/bidi { isolated }
import ./access
import ./account
import ./names
import ./people
import ./rows { Contest, Entry }
import ./rules
import ./state { database, State }

pub data Student { key id: Text, name: Text, number: Int, is_withdrawn: Bool }

fn shown(db: State, contest_id: Str, id: Str, entry: Entry) -> Student {
  Student {
    id,
    name: names.in_contest(db, contest_id, id),
    number: entry.number,
    is_withdrawn: entry.is_withdrawn,
  }
}

pub spec fn Student.is_entered_in(self, db: State, contest_id: Str) -> Bool {
  db.parts.row((contest_id, @id)) is some(:student(entry))
    and entry.number == @number
    and entry.is_withdrawn == @is_withdrawn
}

pub fn find(db: State, contest_id: Str, id: Str) -> Student {
  some(:student(entry)) =
    db.parts.get((contest_id, id)) else fail calls.not_found("That student hasn't entered.")
  shown(db, contest_id, id, entry)
}

// A contest's students in the order of their numbers, with those who are withdrawn.
pub fn of_contest(db: State, contest_id: Str) -> List<Student> {
  claim are_all_entered(result, db, contest_id)
  claim every it in result { result.last() is some(last) and it.number <= last.number }

  var entered = List<Student>()
  for row in db.parts.all().under(contest_id) {
    invariant every it in entered {
      it.is_entered_in(db, contest_id) and not _rest.rows_left().has((contest_id, it.id))
    }

    invariant entered.all_distinct(it => it.id)
    invariant every id: Text {
      if db.parts.row((contest_id, id)) is some(:student(_)) {
        _rest.rows_left().has((contest_id, id)) or any it in entered { it.id == id }
      }
    }

    if row.value() is :student(entry) { entered.push(shown(db, contest_id, row.key().1, entry)) }
  }

  entered.sorted_by(student => student.number)
}

// The list has each of the contest's students once, and nobody else.
pub spec fn are_all_entered(listed: [Student], db: State, contest_id: Str) -> Bool {
  (every it in listed { it.is_entered_in(db, contest_id) })
    and listed.all_distinct(it => it.id)
    and every id: Text {
      if db.parts.row((contest_id, id)) is some(:student(_)) {
        any it in listed { it.id == id }
      }
    }
}

pub fn competing(db: State, contest_id: Str) -> List<Student> {
  claim every id: Text {
    if db.parts.row((contest_id, id)) is some(:student(entry)) and not entry.is_withdrawn {
      any student in result { student.id == id }
    }
  }

  of_contest(db, contest_id).filter(student => not student.is_withdrawn)
}

// Only a chief is sent this. Someone whose invitation was cancelled has no address.
pub data Entrant { key id: Text, name: Text, number: Int, is_withdrawn: Bool, email: Text? }
pub Entrant is fields.Fields

// A query that takes `db` can't read the accounts.
export query list(user: User, contest_id: Text) -> List<Entrant> {
  shown_to(user, database.state(), database.members(), contest_id)
}

pub fn shown_to(user: User, db: State, accounts: Members, contest_id: Str) -> List<Entrant> {
  claim succeeds == access.is_chief_of(db, user.id, user.role, contest_id)

  access.viewer(db, user, contest_id).check_is_chief()
  of_contest(db, contest_id).map(student => {
    Student { id, name, number, is_withdrawn } = student
    Entrant { id, name, number, is_withdrawn, email: accounts.get(id)?.name }
  })
}

// ## What a student does

export mutation enter(edit db: State, edit tx: Tx, contest_id: Text) {
  caller = access.writer(db, tx, contest_id)
  caller.check_has_student_role()
  check_entries_are_open(caller.contest)
  add_entry(edit db, contest_id, caller.id)
}

export mutation leave(edit db: State, edit tx: Tx, contest_id: Text) {
  caller = access.writer(db, tx, contest_id)
  check_entries_are_open(caller.contest)

  // Otherwise they could undo the chief's decision by leaving and entering again.
  if find(db, contest_id, caller.id).is_withdrawn {
    fail calls.invalid("The chief examiner has already withdrawn you.")
  }

  db.parts.remove((contest_id, caller.id))
}

// ## What a chief does

export mutation add(edit db: State, edit tx: Tx, contest_id: Text, ids: List<Text>) {
  check_entries_are_open(access.chief(db, tx, contest_id).contest)
  for id in ids {
    invariant db.has_same_parts_outside(old db, contest_id)
    invariant if rules.have_different_numbers(old db, contest_id) {
      rules.have_different_numbers(db, contest_id)
    }

    if people.role_of_newcomer(tx, id) is not :student {
      fail calls.invalid("{isolated(account.name_of(db, id))} isn't a student.")
    }

    add_entry(edit db, contest_id, id)
  }
}

export mutation set_withdrawn(
  edit db: State,
  edit tx: Tx,
  contest_id: Text,
  id: Text,
  is_withdrawn: Bool,
) {
  access.chief(db, tx, contest_id).check_not_released()
  number = find(db, contest_id, id).number
  db.parts.put((contest_id, id), :student(Entry { number, is_withdrawn }))
}

fn add_entry(edit db: State, contest_id: Str, id: Str) {
  access.check_has_no_part(db, contest_id, id)
  number = (of_contest(db, contest_id).last()?.number else 0) + 1
  db.parts.insert((contest_id, id), :student(Entry { number, is_withdrawn: false }))
}

fn check_entries_are_open(contest: Contest) {
  if contest.stage.has_opened_stations() {
    fail calls.invalid("Entries closed when the stations opened.")
  }
}
