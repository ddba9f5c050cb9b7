// The staged demonstration that every examiner marks, and its true mark.
import calls { Edit }
import fields
import server/backend { Tx, User }
import server/private_rows { Private }
import ../share/roles { Role }
import ./access { Viewer }
import ./names
import ./panel
import ./rows { Contest, Mark }
import ./scoring { Gap }
import ./state { State }

// One examiner's mark for the demonstration, and their gap if the true mark is known too.
pub data Calibration { key id: Text, name: Text, has_marked: Bool, mark: Mark?, gap: Gap? }
pub Calibration is fields.Fields

// A chief gets the whole panel, and an examiner just themselves.
pub data Demonstration { true_mark: Mark?, examiners: List<Calibration> }

pub fn gap_of(db: State, viewer: Viewer, examiner_id: Str) -> Gap? {
  mark = try access.demonstration_mark(db, viewer, examiner_id)
  scoring.gap(mark, try access.true_mark(db, viewer))
}

fn calibration(db: State, viewer: Viewer, id: Str) -> Calibration {
  (mark, gap) = (access.demonstration_mark(db, viewer, id), gap_of(db, viewer, id))
  has_marked = db.demonstration_marks.has((viewer.contest_id, id))
  Calibration { id, name: names.in_contest(db, viewer.contest_id, id), has_marked, mark, gap }
}

export query of_contest(user: User, db: State, contest_id: Text) -> Demonstration {
  viewer = access.viewer(db, user, contest_id)
  true_mark = access.true_mark(db, viewer)
  if viewer.is_chief() {
    examiners = panel.examiner_ids(db, contest_id).map(id => calibration(db, viewer, id))
    return Demonstration { true_mark, examiners }
  }

  viewer.check_is_examiner()
  Demonstration { true_mark, examiners: [calibration(db, viewer, viewer.id)] }
}

export mutation enter_mark(edit db: State, edit tx: Tx, contest_id: Text, mark: Mark) {
  spec may_mark = (old db).contests.row(contest_id) is some(contest)
    and contest.stage is :demonstration
    and mark <= contest.maximum
    and old tx.role >= Role.examiner.rank
    and (old db).parts.row((contest_id, old tx.user_id)) is some(:examiner)
    and (old db).demonstration_marks.row((contest_id, old tx.user_id)) is none
  claim succeeds == may_mark
  claim if succeeds {
    access.inside(db.demonstration_marks.row((contest_id, tx.user_id))) == mark
  }

  examiner = access.writer(db, tx, contest_id)
  examiner.check_is_examiner()
  if db.demonstration_marks.has((contest_id, examiner.id)) {
    fail calls.invalid("You've already marked the demonstration, and that mark is final.")
  }

  check_may_save(examiner.contest, mark)
  db.demonstration_marks.insert((contest_id, examiner.id), Private(examiner.id, mark))
}

export mutation set_true_mark(
  edit db: State,
  edit tx: Tx,
  contest_id: Text,
  change: Edit<Mark?>,
) -> Mark? {
  spec shown = access.inside((old db).true_marks.row(contest_id))
  claim if succeeds {
    access.inside(db.true_marks.row(contest_id)) == change.over(shown)
  }

  chief = access.chief(db, tx, contest_id)
  mark = change.over(access.true_mark(db, chief)) else fail calls.invalid("Enter the true mark.")
  check_may_save(chief.contest, mark)
  if not panel.yet_to_mark(db, contest_id).is_empty() {
    fail calls.invalid("The true mark waits until every examiner has marked the demonstration.")
  }

  if not db.true_marks.has(contest_id) and panel.is_empty(db, contest_id) {
    fail calls.invalid("Nobody is on the panel yet.")
  }

  db.true_marks.put(contest_id, Private(contest_id, mark))
  mark
}

fn check_may_save(contest: Contest, mark: Mark) {
  match contest.stage {
    :preparing => fail calls.invalid("The demonstration hasn't opened yet.")
    :demonstration => contest.check_mark(mark)
    :stations | :released =>
      fail calls.invalid("The demonstration closed when the stations opened.")
  }
}
