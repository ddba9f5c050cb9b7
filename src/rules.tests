// These tests break each rule on purpose. The mutations never do, so nothing else would notice if a
// rule were weakened or removed.
import time
import ../share/stage { Stage }
import ./rows {
  Contest, Correction, Entry, ExaminerCount, Grounds, Outcome, Prize, Report, Sheet, SignedSheet,
  Station, UserName,
}

// Cleo runs the contest "cup". Eve and Ed are its examiners, and only Eve has marked the
// demonstration. Ann competes, and Bo is withdrawn after being marked by Sam.
fn sample(stage: Stage) -> State {
  var db = State {}
  db.contests.insert("cup", contest_at(stage))
  db.parts.insert(("cup", "cleo"), :chief)
  db.parts.insert(("cup", "eve"), :examiner)
  db.parts.insert(("cup", "ed"), :examiner)
  db.parts.insert(("cup", "ann"), entered(1))
  db.parts.insert(("cup", "bo"), entered(2, is_withdrawn: true))
  db.stations.insert(("cup", "drip"), drip(["Washes hands"]))
  db.stations.insert(("cup", "cast"), Station { ..drip(["Checks the pulse"]), title: "Cast" })
  db.demonstration_marks.insert(("cup", "eve"), Private("eve", 34))
  db.posts.insert(("cup", "eve", "drip"), ())
  db.posts.insert(("cup", "ed", "cast"), ())
  db.performances.insert(("cup", "bo", "drip"), sheet_by("sam", 20))
  db.corrections.insert(("cup", "1"), Private("cup", striking_out("sam")))
  db
}

// What the log should say when Bo's mark is struck out.
fn striking_out(author_id: Str) -> Correction {
  Correction {
    at: Moment.epoch(),
    author_id,
    student_id: "bo",
    station_id: "drip",
    examiner_id: "sam",
    was: sheet_of(20),
    outcome: :struck_out_for(:wrong_student, "A slip"),
  }
}

fn sheet_of(mark: Mark) -> Sheet { Sheet { mark, missed_steps: [], feedback: "" } }

fn marked(sheets: [(Str, Sheet)]) -> Performance {
  Performance { sheets: Map.of(sheets, ((id, sheet)) => (Text(id), Private(id, sheet))) }
}

fn sheet_by(examiner_id: Str, mark: Mark) -> Performance { marked([(examiner_id, sheet_of(mark))]) }

fn entered(number: Int, is_withdrawn: Bool = false) -> Part {
  :student(Entry { number, is_withdrawn })
}

fn drip(safety_steps: List<Text>) -> Station { Station { title: "Drip", task: "", safety_steps } }

fn contest_at(stage: Stage) -> Contest {
  Contest { title: "Cup", date: time.date(Moment.epoch()), about: "", maximum: 50, stage }
}

// Carl is a chief examiner who has no part in the contest.
table role_of(user_id: Str) -> Role {
  "cleo" or "carl"       => :chief
  "eve" or "ed" or "sam" => :examiner
  else                   => :student
}

// Returns the name of the first rule that the edit breaks.
fn broken_rule(before: State, user_id: Str, role: Role, make_edit: fn(edit State)) -> Text? {
  var after = copy before, tx = saved_state.fake_tx(user_id, Moment.epoch(), role.rank)
  make_edit(edit after)
  saved_state.run_rules(before, after, edit tx)
  tx.broken_rule.map(name => "{name}")
}

fn is_allowed(stage: Stage, user_id: Str, make_edit: fn(edit State)) -> Bool {
  broken_rule(sample(stage), user_id, role_of(user_id), make_edit) is none
}

test "only a chief examiner can set someone else's name" {
  expect is_allowed(:preparing, each("ann", "carl"), db => db.names.put("ann", "Ann"))
  expect not is_allowed(:preparing, each("bo", "eve"), db => db.names.put("ann", "Ann"))
}

test "names are fixed when the stations open" {
  (stage, id) = (each(Stage.all), each("ann", "eve", "cleo"))
  copied = each<UserName?>(none, "Old", "New")
  var before = sample(stage)
  before.names.put(id, "Old")
  broken = broken_rule(before, id, role_of(id), db => {
    db.names.put(id, "New")
    if copied is some(name) { db.fixed_names.put(("cup", id), name) }
  })

  is_fixed = stage is :stations | :released and id != "cleo"
  expect (broken is none) == if is_fixed { copied == "Old" } else { copied is none }
}

test "a fixed name is never changed or removed" {
  var before = sample(:released)
  before.names.put("ann", "New")
  before.fixed_names.put(("cup", "ann"), "Old")
  broken = broken_rule(before, "cleo", :chief, db => {
    if each(true, false) {
      db.fixed_names.remove(("cup", "ann"))
    } else {
      db.fixed_names.put(("cup", "ann"), "Other")
    }
  })

  expect broken == "names are fixed when the stations open"
}

test "only its chief changes a contest" {
  renamed = Contest { ..contest_at(:preparing), title: "Shield" }
  expect is_allowed(:preparing, "cleo", db => db.contests.put("cup", renamed))
  expect not is_allowed(
    :preparing,
    each("carl", "eve", "ann"),
    db => db.contests.put("cup", renamed),
  )
}

test "only a chief examiner starts a contest" {
  user_id = each("carl", "eve")
  is_started = is_allowed(:preparing, user_id, db => {
    db.contests.insert("new", contest_at(:preparing))
    db.parts.insert(("new", user_id), :chief)
  })

  expect is_started == (user_id == "carl")
}

test "the maximum is fixed once marking begins" {
  stage = each(Stage.all)
  is_changed = is_allowed(stage, "cleo", db => {
    db.contests.put("cup", Contest { ..contest_at(stage), maximum: 10 })
  })

  expect is_changed == (stage is :preparing)
}

test "a chief never takes another part" {
  expect not is_allowed(:demonstration, "cleo", db => db.parts.put(("cup", "cleo"), :examiner))
  expect not is_allowed(:demonstration, "cleo", db => db.parts.remove(("cup", "cleo")))
}

test "only a chief changes stations, before they open" {
  (stage, user_id) = (each(Stage.demonstration, Stage.stations), each("cleo", "eve"))
  is_changed = is_allowed(stage, user_id, db => db.stations.put(("cup", "drip"), drip([])))
  expect is_changed == (stage is :demonstration and user_id == "cleo")
}

test "only a chief posts examiners" {
  expect is_allowed(:stations, "cleo", db => db.posts.put(("cup", "ed", "drip"), ()))
  expect not is_allowed(:stations, "ed", db => db.posts.put(("cup", "ed", "drip"), ()))
}

test "only a chief appoints examiners or withdraws students" {
  expect is_allowed(:preparing, each("cleo", "cy"), db => db.parts.put(("cup", "cy"), entered(3)))
  expect not is_allowed(:stations, "cy", db => db.parts.put(("cup", "cy"), entered(3)))
  expect not is_allowed(:preparing, "cy", db => db.parts.put(("cup", "cy"), :examiner))
  expect not is_allowed(:preparing, "cy", db => db.parts.put(("cup", "cy"), :chief))
  expect not is_allowed(:preparing, "cy", db => db.parts.remove(("cup", "ann")))
  expect not is_allowed(:preparing, "bo", db => db.parts.put(("cup", "bo"), entered(2)))
  expect not is_allowed(:preparing, "bo", db => db.parts.remove(("cup", "bo")))
}

test "the panel and the entries close when the stations open, even for a chief" {
  stage = each(Stage.all)
  is_open = stage is :preparing | :demonstration
  expect is_allowed(stage, "cleo", db => db.parts.put(("cup", "sam"), :examiner)) == is_open
  expect is_allowed(stage, "cleo", db => db.parts.remove(("cup", "ed"))) == is_open
  expect is_allowed(stage, "cleo", db => db.parts.put(("cup", "ed"), :chief)) == is_open
  expect is_allowed(stage, "cleo", db => db.parts.put(("cup", "cy"), entered(3))) == is_open
  expect is_allowed(stage, "cleo", db => db.parts.put(("cup", "ann"), entered(3))) == is_open
  expect is_allowed(stage, "cleo", db => db.parts.remove(("cup", "ann"))) == is_open
  expect is_allowed(stage, "carl", db => db.parts.put(("cup", "carl"), :chief))
}

fn finish_demonstration(edit db: State, sets_true_mark: Bool = true, drops_ed: Bool = true) {
  if sets_true_mark { db.true_marks.put("cup", Private("cup", 30)) }
  if drops_ed { db.parts.remove(("cup", "ed")) }
}

test "the stations wait for the demonstration" {
  (sets_true_mark, drops_ed) = (each(true, false), each(true, false))
  is_opened = is_allowed(:demonstration, "cleo", db => {
    finish_demonstration(edit db, sets_true_mark, drops_ed)
    db.contests.put("cup", contest_at(:stations))
  })

  expect is_opened == (sets_true_mark and drops_ed)
}

// Then the release has nobody to wait for.
fn withdraw_ann(edit db: State) { db.parts.put(("cup", "ann"), entered(1, is_withdrawn: true)) }

test "a contest only moves forward" {
  (from, to) = (each(Stage.all), each(Stage.all))
  is_moved = is_allowed(from, "cleo", db => {
    if from is :demonstration { finish_demonstration(edit db) }
    if from is :stations { withdraw_ann(edit db) }
    db.contests.put("cup", contest_at(to))
  })

  expect is_moved == (0 <= Int(to) - Int(from) <= 1)
  expect is_allowed(from, "cleo", db => db.contests.remove("cup")) == (from is :preparing)
}

test "a demonstration mark never changes" {
  key: (Text, Text) = ("cup", "eve")
  user_id = each("eve", "cleo")
  expect not is_allowed(
    :demonstration,
    user_id,
    db => db.demonstration_marks.put(key, Private("eve", 30)),
  )
  expect not is_allowed(:demonstration, user_id, db => db.demonstration_marks.remove(key))
}

fn may_mark_demonstration(stage: Stage, user_id: Str, as_id: Str, mark: Mark) -> Bool {
  is_allowed(stage, user_id, db => db.demonstration_marks.put(("cup", as_id), Private(as_id, mark)))
}

test "examiners mark the demonstration for themselves" {
  expect may_mark_demonstration(:demonstration, "ed", "ed", 50)
  expect not may_mark_demonstration(:demonstration, "ed", "ed", 51)
  expect not may_mark_demonstration(:demonstration, each("cleo", "eve"), "ed", 30)
  expect not may_mark_demonstration(:demonstration, "cleo", "cleo", 30)
  expect not may_mark_demonstration(:stations, "ed", "ed", 30)
}

test "only a chief sets the true mark, during the demonstration" {
  (stage, user_id, mark) = (each(Stage.all), each("cleo", "eve"), each(50, 51))
  var before = sample(stage)
  before.parts.remove(("cup", "ed"))
  broken = broken_rule(
    before,
    user_id,
    role_of(user_id),
    db => db.true_marks.put("cup", Private("cup", mark)),
  )
  expect (broken is none) == (stage is :demonstration and user_id == "cleo" and mark == 50)
}

test "the true mark waits for the panel's marks" {
  (has_eve, has_ed, is_correction) = (each(true, false), each(true, false), each(true, false))
  var before = sample(:demonstration)
  if not has_eve { before.parts.remove(("cup", "eve")) }
  if not has_ed { before.parts.remove(("cup", "ed")) }
  if is_correction { before.true_marks.put("cup", Private("cup", 29)) }
  broken = broken_rule(before, "cleo", :chief, db => db.true_marks.put("cup", Private("cup", 30)))
  expect (broken is none) == (not has_ed and (has_eve or is_correction))
}

test "once the true mark is set, only someone who has marked joins the panel" {
  id = each("eve", "ed")
  var before = sample(:demonstration)
  finish_demonstration(edit before)
  before.parts.remove(("cup", "eve"))
  broken = broken_rule(before, "cleo", :chief, db => db.parts.put(("cup", id), :examiner))
  expect (broken is none) == (id == "eve")
}

fn may_mark(stage: Stage, user_id: Str, station_id: Str, performance: Performance) -> Bool {
  is_allowed(stage, user_id, db => db.performances.put(("cup", "ann", station_id), performance))
}

test "marks change only while the stations are open" {
  stage = each(Stage.all)
  expect may_mark(stage, "eve", "drip", sheet_by("eve", 50)) == (stage is :stations)
}

test "a mark is within the maximum, from a posted examiner who has a gap" {
  expect not may_mark(:stations, "eve", "drip", sheet_by("eve", 51))
  expect not may_mark(:stations, "eve", "drip", sheet_by("sam", 40))
  expect not may_mark(:stations, "eve", "cast", sheet_by("eve", 40))
  expect not may_mark(:stations, "ed", "cast", sheet_by("ed", 40))
}

test "only someone who is still an examiner gives a mark" {
  key: (Text, Text, Text) = ("cup", "ann", "drip")
  rule = "a mark is within the maximum, from a posted examiner who has a gap"
  var open = sample(:stations)
  expect broken_rule(open, "eve", :student, db => db.performances.put(key, sheet_by("eve", 40)))
    == rule
  open.parts.put(("cup", "eve"), :chief)
  expect broken_rule(open, "eve", :chief, db => db.performances.put(key, sheet_by("eve", 40)))
    == rule

  by_demoted = broken_rule(sample(:demonstration), "ed", :student, db => {
    db.demonstration_marks.put(("cup", "ed"), Private("ed", 30))
  })

  expect by_demoted == "examiners mark the demonstration for themselves"
}

const anns_drip: (Text, Text, Text) = ("cup", "ann", "drip")

// The drip takes that many examiners, and Sam has given Ann 20 there.
fn with_sams_mark(examiners: ExaminerCount) -> State {
  var db = sample(:stations)
  db.stations.put(("cup", "drip"), Station { ..drip(["A", "B"]), examiners })
  db.performances.put(anns_drip, sheet_by("sam", 20))
  db
}

test "a performance gets no more marks than its station takes" {
  examiners = each<ExaminerCount>(1, 2)
  both = marked([("sam", sheet_of(20)), ("eve", sheet_of(40))])
  broken = broken_rule(with_sams_mark(examiners), "eve", :examiner, db => {
    db.performances.put(anns_drip, both)
  })

  expect (broken is none) == (examiners == 2)
}

test "giving a mark doesn't change or remove a colleague's" {
  sheets = each<List<(Str, Sheet)>>([("sam", sheet_of(21))], [])
  broken = broken_rule(with_sams_mark(2), "eve", :examiner, db => {
    db.performances.put(anns_drip, marked(sheets + [("eve", sheet_of(40))]))
  })

  expect broken is not none
}

test "a mark is for a competing student" {
  var before = sample(:stations)
  before.performances.remove(("cup", "bo", "drip"))
  broken = broken_rule(before, "eve", :examiner, db => {
    db.performances.put(("cup", each("bo", "cy", "ed", "cleo"), "drip"), sheet_by("eve", 40))
  })

  expect broken == "a mark is for a competing student"
}

fn may_tick(missed_steps: List<Text>) -> Bool {
  may_mark(:stations, "eve", "drip", marked([("eve", Sheet { ..sheet_of(40), missed_steps })]))
}

test "a mark has only its station's safety steps" {
  expect may_tick(["Washes hands"])
  expect not may_tick(["Washes hands", each("Checks the pulse", "Smiles")])
}

fn may_strike_out(
  user_id: Str,
  logged: Correction,
  logged_in: Str = "cup",
  sams_post: Str = "drip",
) -> Bool {
  var before = sample(:stations)
  before.parts.insert(("cup", "sam"), :examiner)
  before.posts.insert(("cup", "sam", sams_post), ())
  broken = broken_rule(before, user_id, role_of(user_id), db => {
    db.performances.remove(("cup", "bo", "drip"))
    db.corrections.insert((logged_in, "2"), Private(logged_in, logged))
  })

  broken is none
}

// Eve changes a mark of Ann's from 20 to `mark`.
fn may_correct(given_by: Str, mark: Mark, logged: Outcome) -> Bool {
  var before = sample(:stations)
  before.performances.insert(("cup", "ann", "drip"), sheet_by(given_by, 20))
  correction = Correction {
    ..striking_out("eve"),
    student_id: "ann",
    examiner_id: given_by,
    outcome: logged,
  }

  broken = broken_rule(before, "eve", :examiner, db => {
    db.performances.put(("cup", "ann", "drip"), sheet_by("eve", mark))
    db.corrections.insert(("cup", "2"), Private("cup", correction))
  })

  broken is none
}

test "only its examiner changes a mark, while posted there, though a chief may strike it out" {
  for user_id in ["sam", "cleo"] { expect may_strike_out(user_id, striking_out(user_id)) }
  for user_id in ["eve", "bo", "carl"] { expect not may_strike_out(user_id, striking_out(user_id)) }
  expect not may_strike_out("sam", striking_out("sam"), sams_post: "cast")
  expect may_correct("eve", 40, :changed_to(sheet_of(40)))
  expect not may_correct("sam", 40, :changed_to(sheet_of(40)))
}

test "every correction is logged, and the log never changes" {
  expect not is_allowed(:stations, "cleo", db => db.performances.remove(("cup", "bo", "drip")))
  expect not is_allowed(:stations, "cleo", db => db.corrections.remove(("cup", "1")))
}

test "the log has the right turn, author, time, old mark and new mark" {
  right = striking_out("cleo")
  for wrong in [
    Correction { ..right, student_id: "ann" },
    Correction { ..right, station_id: "cast" },
    Correction { ..right, author_id: "sam" },
    Correction { ..right, examiner_id: "eve" },
    Correction { ..right, examiner_id: none },
    Correction { ..right, at: right.at + 1s },
    Correction { ..right, was: sheet_of(21) },
    Correction { ..right, outcome: :changed_to(sheet_of(0)) },
  ] {
    expect not may_strike_out("cleo", wrong)
  }

  expect not may_strike_out("cleo", right, logged_in: "shield")
  expect not may_correct("eve", 40, :changed_to(sheet_of(41)))
  expect not may_correct("eve", 40, :struck_out_for(:wrong_student, "Too low"))
}

fn kept(steps: List<Text>) -> Private<KeptSteps> {
  Private("bo", KeptSteps { steps, revision: "1" })
}

// Bo has step A kept from an earlier attempt, and missed step B on this one.
fn with_kept_step(stage: Stage = :stations) -> State {
  var db = sample(stage)
  db.performances.put(("cup", "bo", "drip"), marked([
    ("sam", Sheet { ..sheet_of(20), missed_steps: ["B"] }),
  ]))

  db.kept_steps.put(("cup", "bo", "drip"), kept(["A"]))
  db
}

test "a strike-out keeps a mark's missed steps, unless it's for the wrong student" {
  grounds = each<Grounds?>(none, :wrong_student, :retake)
  steps = each<List<Text>>([], ["A"], ["B"], ["A", "B"], ["A", "B", "C"])
  logged = Correction {
    ..striking_out("cleo"),
    was: Sheet { ..sheet_of(20), missed_steps: ["B"] },
    outcome: if grounds is some(chosen) {
      :struck_out_for(chosen, "Why")
    } else {
      :struck_out("Why")
    },
  }

  broken = broken_rule(with_kept_step(), "cleo", :chief, db => {
    retakes = if grounds is some(:retake) { 1 } else { 0 }
    db.performances.put(("cup", "bo", "drip"), Performance { retakes })
    db.kept_steps.put(("cup", "bo", "drip"), kept(steps))
    db.corrections.insert(("cup", "2"), Private("cup", logged))
  })

  expect (broken is none) == match grounds {
    none => false
    some(:wrong_student) => steps == ["A"]
    some(:retake) => steps == ["A", "B"]
  }
}

test "where one examiner marks, a strike-out has a choice, and just a retake begins an attempt" {
  (grounds, retakes) = (each<Grounds?>(none, :wrong_student, :retake), each(0, 1))
  outcome: Outcome = if grounds is some(chosen) {
    :struck_out_for(chosen, "Why")
  } else {
    :struck_out("Why")
  }

  broken = broken_rule(sample(:stations), "cleo", :chief, db => {
    db.performances.put(("cup", "bo", "drip"), Performance { retakes })
    db.corrections.insert(("cup", "2"), Private("cup", Correction {
      ..striking_out("cleo"),
      outcome,
    }))
  })

  expect (broken is none)
    == (grounds == if retakes == 0 { Grounds.wrong_student } else { Grounds.retake })
}

test "where several examiners mark, a strike-out takes one mark, and keeps no step" {
  (is_retake, takes_both) = (each(false, true), each(false, true))
  lapse = Sheet { ..sheet_of(40), missed_steps: ["A"] }
  var before = with_sams_mark(2)
  before.performances.put(anns_drip, marked([("sam", sheet_of(20)), ("eve", lapse)]))
  logged = Correction {
    ..striking_out("cleo"),
    student_id: "ann",
    examiner_id: "eve",
    was: lapse,
    outcome: if is_retake { :struck_out_for(:retake, "Why") } else { :struck_out("Why") },
  }

  broken = broken_rule(before, "cleo", :chief, db => {
    db.performances.put(anns_drip, if takes_both { marked([]) } else { sheet_by("sam", 20) })
    if is_retake { db.kept_steps.put(anns_drip, kept(["A"])) }
    db.corrections.insert(("cup", "2"), Private("cup", logged))
  })

  expect (broken is none) == (not is_retake and not takes_both)
}

test "where several examiners mark, an examiner's own tick only goes as the wrong student's" {
  (user_id, is_chosen) = (each("eve", "cleo"), each(false, true))
  lapse = Sheet { ..sheet_of(40), missed_steps: ["A"] }
  var before = with_sams_mark(2)
  before.performances.put(anns_drip, marked([("sam", sheet_of(20)), ("eve", lapse)]))
  outcome: Outcome = if is_chosen {
    :struck_out_for(:wrong_student, "Why")
  } else {
    :struck_out("Why")
  }

  logged = Correction { ..about_ann(user_id, outcome), examiner_id: "eve", was: lapse }
  broken = broken_rule(before, user_id, role_of(user_id), db => {
    db.performances.put(anns_drip, sheet_by("sam", 20))
    db.corrections.insert(("cup", "2"), Private("cup", logged))
  })

  expect (broken is none) == (is_chosen or user_id == "cleo")
}

// Sam's 20 for Ann has step A missed, and it's the only mark. Each argument can spoil the retake.
fn may_order_retake(
  user_id: Str = "cleo",
  examiners: ExaminerCount = 2,
  next: Performance = Performance { retakes: 1 },
  steps: List<Text> = ["A"],
  logged_marks: List<Mark>? = [20],
) -> Bool {
  lapse = Sheet { ..sheet_of(20), missed_steps: ["A"] }
  var before = with_sams_mark(examiners)
  before.parts.insert(("cup", "sam"), :examiner)
  before.posts.insert(("cup", "sam", "drip"), ())
  before.performances.put(anns_drip, marked([("sam", lapse)]))
  broken = broken_rule(before, user_id, role_of(user_id), db => {
    db.performances.put(anns_drip, next)
    if not steps.is_empty() { db.kept_steps.put(anns_drip, kept(steps)) }
    marks = (logged_marks else return).map(mark => SignedSheet {
      examiner_id: "sam",
      sheet: Sheet { ..lapse, mark },
    })

    db.corrections.insert(("cup", "2"), Private("cup", about_ann(user_id, :retaken(marks, "Why"))))
  })

  broken is none
}

fn about_ann(author_id: Str, outcome: Outcome) -> Correction {
  Correction { ..striking_out(author_id), student_id: "ann", examiner_id: none, was: none, outcome }
}

test "only a chief orders a retake, which logs and removes every mark, and keeps their steps" {
  expect may_order_retake()
  expect not may_order_retake(user_id: each("sam", "carl"))
  expect not may_order_retake(examiners: 1)
  expect not may_order_retake(steps: each<List<Text>>([], ["A", "B"]))
  expect not may_order_retake(logged_marks: each<List<Mark>?>(none, [], [21], [20, 21]))
  expect not may_order_retake(next: Performance {})
  still_marked = marked([("sam", Sheet { ..sheet_of(20), missed_steps: ["A"] })])
  expect not may_order_retake(next: Performance { ..still_marked, retakes: 1 })
}

fn may_accept(user_id: Str, has_mark: Bool, logged_count: Int?) -> Bool {
  var before = with_sams_mark(2)
  if not has_mark { before.performances.remove(anns_drip) }
  accepted = Performance { ..before.performance("cup", "ann", "drip"), is_accepted: true }
  broken = broken_rule(before, user_id, role_of(user_id), db => {
    db.performances.put(anns_drip, accepted)
    logged = about_ann(user_id, :accepted(logged_count else return, "Why"))
    db.corrections.insert(("cup", "2"), Private("cup", logged))
  })

  broken is none
}

test "only a chief accepts a performance, which has a mark, and the log says so" {
  expect may_accept("cleo", true, 1)
  expect not may_accept(each("eve", "ann", "carl"), true, 1)
  expect not may_accept("cleo", false, 0)
  expect not may_accept("cleo", true, each<Int?>(none, 2))
}

test "a strike-out cancels an acceptance" {
  is_accepted = each(false, true)
  var before = with_sams_mark(3)
  both = marked([("sam", sheet_of(20)), ("eve", sheet_of(40))])
  before.performances.put(anns_drip, Performance { ..both, is_accepted: true })
  broken = broken_rule(before, "cleo", :chief, db => {
    db.performances.put(anns_drip, Performance { ..sheet_by("eve", 40), is_accepted })
    logged = Correction { ..striking_out("cleo"), student_id: "ann" }
    db.corrections.insert(("cup", "2"), Private("cup", logged))
  })

  expect (broken is none) != is_accepted
}

fn may_clear(stage: Stage, user_id: Str, logged_steps: List<Text>) -> Bool {
  logged = Correction {
    ..striking_out(user_id),
    examiner_id: none,
    was: none,
    outcome: :cleared(logged_steps, "A slip"),
  }

  broken = broken_rule(with_kept_step(stage), user_id, role_of(user_id), db => {
    db.kept_steps.remove(("cup", "bo", "drip"))
    db.corrections.insert(("cup", "2"), Private("cup", logged))
  })

  broken is none
}

test "only a chief clears kept steps, before the release, and the log names them" {
  expect may_clear(:stations, "cleo", ["A"])
  expect not may_clear(:stations, each("eve", "bo", "carl"), ["A"])
  expect not may_clear(:released, "cleo", ["A"])
  expect not may_clear(:stations, "cleo", ["B"])
}

test "kept steps don't change behind the log" {
  broken = broken_rule(with_kept_step(), "cleo", :chief, db => {
    match each<List<Text>?>(none, [], ["A", "B"]) {
      some(steps) => db.kept_steps.put(("cup", "bo", "drip"), kept(steps))
      none => db.kept_steps.remove(("cup", "bo", "drip"))
    }
  })

  expect broken is not none
}

test "the log has no correction that wasn't made" {
  expect not may_correct("eve", 20, :changed_to(sheet_of(each(20, 40))))
  expect not may_correct("eve", 20, :struck_out_for(:wrong_student, "Too low"))
}

test "one row of the log doesn't cover two corrections" {
  var before = sample(:stations)
  other: (Text, Text, Text) = each(("cup", "ann", "drip"), ("cup", "bo", "cast"))
  before.performances.insert(other, sheet_by("sam", 20))
  broken = broken_rule(before, "cleo", :chief, db => {
    db.performances.remove(other)
    db.performances.remove(("cup", "bo", "drip"))
    db.corrections.insert(("cup", "2"), Private("cup", striking_out("cleo")))
  })

  expect broken == "every correction is logged"
}

test "a start finds a mark that has no gap to adjust it by" {
  (has_true_mark, has_sams_mark) = (each(true, false), each(true, false))
  var db = sample(:stations)
  if has_true_mark { db.true_marks.put("cup", Private("cup", 30)) }
  if has_sams_mark {
    db.demonstration_marks.put(("cup", "sam"), Private("sam", 25))
  }

  expect marks_have_gaps(db) == (has_true_mark and has_sams_mark)
}

test "the release waits for every competing student's marks" {
  (has_drip, has_cast) = (each(true, false), each(true, false))
  var before = sample(:stations)
  if has_drip {
    before.performances.insert(("cup", "ann", "drip"), sheet_by("eve", 40))
  }

  if has_cast {
    before.performances.insert(("cup", "ann", "cast"), sheet_by("eve", 40))
  }

  broken = broken_rule(before, "cleo", :chief, db => db.contests.put("cup", contest_at(:released)))
  expect (broken is none) == (has_drip and has_cast)
}

test "the release waits for each station's number of marks, or an acceptance" {
  (examiners, is_accepted) = (each<ExaminerCount>(1, 2), each(false, true))
  var before = with_sams_mark(examiners)
  before.performances.put(anns_drip, Performance { ..sheet_by("sam", 20), is_accepted })
  before.stations.remove(("cup", "cast"))
  broken = broken_rule(before, "cleo", :chief, db => db.contests.put("cup", contest_at(:released)))
  expect (broken is none) == (examiners == 1 or is_accepted)
}

test "results are written once, at their release" {
  (from, to) = (each(Stage.stations, Stage.released), each(Stage.stations, Stage.released))
  written = each("report", "podium", "prizes")
  is_written = is_allowed(from, "cleo", db => {
    if from is :stations { withdraw_ann(edit db) }
    db.contests.put("cup", contest_at(to))
    match written {
      "report" =>
        db.reports.put(("cup", "ann"), Private("ann", Report { placing: none, scores: [] }))
      "podium" => db.podiums.put("cup", [])
      else => db.prizes.put("cup", [])
    }
  })

  expect is_written == (from is :stations and to is :released)
}

test "prizes are never changed or removed" {
  var before = sample(:released)
  before.prizes.put("cup", [Prize { station_id: "drip", student_ids: ["ann"] }])
  broken = broken_rule(before, "cleo", :chief, db => {
    if each(true, false) {
      db.prizes.remove("cup")
    } else {
      db.prizes.put("cup", [Prize { station_id: "drip", student_ids: ["bo"] }])
    }
  })

  expect broken == "results are written once, at their release"
}

test "only a contest's students get reports" {
  id = each("bo", "eve", "cy")
  is_written = is_allowed(:stations, "cleo", db => {
    withdraw_ann(edit db)
    db.contests.put("cup", contest_at(:released))
    db.reports.put(("cup", id), Private(id, Report { placing: none, scores: [] }))
  })

  expect is_written == (id == "bo")
}

test "nobody enters or is withdrawn after the release" {
  withdrawn = entered(1, is_withdrawn: true)
  expect is_allowed(:stations, "cleo", db => db.parts.put(("cup", "ann"), withdrawn))
  expect not is_allowed(
    :released,
    "cleo",
    db => db.parts.put(("cup", each("ann", "cy")), withdrawn),
  )
}
