// Plays generated contests on the server and on a plain model. Unlike the proofs, this would notice
// a fair request that's refused, a wrong raw place, or standings that are out of order.
import calls { Edit, ExportCall, Seen }
import server/scenarios
import ./corrections
import ./cup { at_demonstration, finish_demonstration }
import ./main { play }
import ./marking
import ./panel
import ./progress
import ./results { PrizeView }
import ./rows { Grounds }
import ./scene { Actor, Cup, seen_performance }
import ./standings { Line }
import ./turns { SheetForm, Turn }

table Judge | gap: Int {
  eve       | 4
  sam       | -5
  lee       | 0
}

type Pupil = ann | bo | cy

table Skill | step: Str {
  injection | "Checks identity"
  dressing  | "Washes hands"
}

// These stop at either end, and Eve's `good` ties with Sam's `fair`.
table Grade | mark: Int {
  poor      | 2
  fair      | 25
  good      | 34
  best      | 50
}

data Given { judge: Judge, grade: Grade, is_lapse: Bool }

type Striker = chief | its_examiner

// A late mark is on a sheet that was begun before any retake. A strike-out is of the judge's mark
// if they gave one, and otherwise of the first.
type Step =
  | mark(Pupil, Skill, Given)
  | late_mark(Pupil, Skill, Given)
  | strike_out(Pupil, Skill, Judge, Striker, Grounds?)
  | retake(Pupil, Skill)
  | accept(Pupil, Skill)
  | clear(Pupil, Skill)
  | set_withdrawn(Pupil, Bool)
  | release

type Steps = List<Step> where it.size <= 8
type JurySize = Int where 1 <= it <= 3

data Model {
  jury_size: JurySize,  // The injection takes this many examiners, and the dressing takes one.
  sheets: List<(Pupil, Skill, Given)> = [],
  retakes: List<(Pupil, Skill)> = [],
  accepted: Set<(Pupil, Skill)> = Set(),
  kept: Set<(Pupil, Skill)> = Set(),
  withdrawn: Set<Pupil> = Set(),
  correction_count: Int = 0,
  is_released: Bool = false,
}

// Returns whether the step is allowed.
fn Model.apply(edit self, step: Step) -> Bool {
  if @is_released { return false }
  match step {
    :mark(pupil, skill, given) => return @mark(pupil, skill, given)
    :late_mark(pupil, skill, given) =>
      return not @retakes.has((pupil, skill)) and @mark(pupil, skill, given)
    :strike_out(pupil, skill, judge, striker, grounds) => {
      given = @to_strike_out(pupil, skill, judge) else return false
      is_alone = @number_at(skill) == 1
      if is_alone and grounds is none { return false }
      if striker is :its_examiner and given.is_lapse and grounds is none { return false }
      if not is_alone and grounds is some(:retake) { return false }
      if given.is_lapse and grounds is some(:retake) { _ = @kept.add((pupil, skill)) }
      if grounds is some(:retake) { @retakes.push((pupil, skill)) }
      @sheets.retain(it => it != (pupil, skill, given))
      _ = @accepted.swap_remove((pupil, skill))
      @correction_count += 1
    }
    :retake(pupil, skill) => {
      if @number_at(skill) == 1 { return false }
      if @marks_at(pupil, skill).any(it => it.is_lapse) { _ = @kept.add((pupil, skill)) }
      @sheets.retain(it => (it.0, it.1) != (pupil, skill))
      _ = @accepted.swap_remove((pupil, skill))
      @retakes.push((pupil, skill))
      @correction_count += 1
    }
    :accept(pupil, skill) => {
      if @marks_at(pupil, skill).is_empty() or @is_complete(pupil, skill) { return false }
      _ = @accepted.add((pupil, skill))
      @correction_count += 1
    }
    :clear(pupil, skill) => {
      if not @kept.has((pupil, skill)) { return false }
      _ = @kept.swap_remove((pupil, skill))
      @correction_count += 1
    }
    :set_withdrawn(pupil, true) => _ = @withdrawn.add(pupil)
    :set_withdrawn(pupil, false) => _ = @withdrawn.swap_remove(pupil)
    :release => {
      is_waiting = Pupil.all.any(it => not @withdrawn.has(it) and not @is_ranked(it))
      if is_waiting or @withdrawn.size == Pupil.all.size { return false }
      @is_released = true
    }
  }

  true
}

fn Model.mark(edit self, pupil: Pupil, skill: Skill, given: Given) -> Bool {
  if @withdrawn.has(pupil) { return false }
  if @sheets.find_where(it => (it.0, it.1, it.2.judge) == (pupil, skill, given.judge)) is some(i) {
    if @sheets[i].2 != given { @correction_count += 1 }
    @sheets[i].2 = given
  } else {
    if @marks_at(pupil, skill).size == @number_at(skill) { return false }
    @sheets.push((pupil, skill, given))
  }

  true
}

fn Model.number_at(self, skill: Skill) -> Int {
  if skill is :injection { @jury_size } else { 1 }
}

fn Model.marks_at(self, pupil: Pupil, skill: Skill) -> List<Given> {
  @sheets.filter(it => (it.0, it.1) == (pupil, skill)).map(it => it.2)
}

fn Model.to_strike_out(self, pupil: Pupil, skill: Skill, judge: Judge) -> Given? {
  marks = @marks_at(pupil, skill)
  copy marks.first_where(it => it.judge == judge) else try marks.first()
}

fn Model.is_complete(self, pupil: Pupil, skill: Skill) -> Bool {
  @marks_at(pupil, skill).size == @number_at(skill) or @accepted.has((pupil, skill))
}

fn Model.is_ranked(self, pupil: Pupil) -> Bool {
  not @withdrawn.has(pupil) and Skill.all.all(skill => @is_complete(pupil, skill))
}

fn adjusted(given: Given) -> Int { max(0, min(given.grade.mark - given.judge.gap, 50)) }

// This is in sixths of a mark, which is exact for up to three examiners.
fn Model.average(self, pupil: Pupil, skill: Skill, points: fn(Given) -> Int) -> Int? {
  marks = @marks_at(pupil, skill)
  if @is_complete(pupil, skill) { marks.sum(points) * 6 / marks.size } else { none }
}

// This sorts the scores, and finds the first that equals the pupil's.
fn Model.place(self, pupil: Pupil, points: fn(Given) -> Int) -> Int? {
  if not @is_ranked(pupil) { return none }
  scores = Pupil.all.filter(it => @is_ranked(it)).map(it => @sort_key(it, points))
  (try scores.sorted().find(@sort_key(pupil, points))) + 1
}

fn Model.sort_key(self, pupil: Pupil, points: fn(Given) -> Int) -> (Bool, Int) {
  (@has_lapse(pupil), -Skill.all.sum(skill => @average(pupil, skill, points) else 0))
}

fn Model.has_lapse(self, pupil: Pupil) -> Bool {
  @sheets.any(it => it.0 == pupil and it.2.is_lapse) or not @kept_of(pupil).is_empty()
}

fn Model.kept_of(self, pupil: Pupil) -> List<Text> {
  Skill.all.filter(skill => @kept.has((pupil, skill))).map(skill => Text(skill.step))
}

// Nobody who is competing is safer than a winner, or as safe with a higher mark there.
fn Model.best_at(self, skill: Skill) -> List<Pupil> {
  if not @is_released { return [] }
  competing = Pupil.all.filter(it => not @withdrawn.has(it))
  competing.filter(pupil => competing.all(rival => {
    if @has_lapse(pupil) != @has_lapse(rival) { return @has_lapse(rival) }
    (@average(pupil, skill, adjusted) else 0) >= (@average(rival, skill, adjusted) else 0)
  }))
}

fn flags_of(marks: [Given]) -> (Bool, Bool) {
  figures = marks.map(adjusted)
  spread = (figures.max() else 0) - (figures.min() else 0)
  (spread > 5, 0 < marks.count(it => it.is_lapse) < marks.size)
}

// ## The server

fn actor_of(cup: Cup, pupil: Pupil) -> Actor { copy [cup.ann, cup.bo, cup.cy][Int(pupil)] }

fn turn_of(cup: Cup, pupil: Pupil, skill: Skill) -> Turn {
  cup.turn(actor_of(cup, pupil), if skill is :injection { cup.injection } else { cup.dressing() })
}

fn form_of(given: Given, skill: Skill) -> SheetForm {
  SheetForm { mark: given.grade.mark, missed_steps: if given.is_lapse { [skill.step] } else { [] } }
}

fn marking(
  cup: Cup,
  model: Model,
  pupil: Pupil,
  skill: Skill,
  given: Given,
  retakes: Int,
) -> ExportCall<SheetForm?> {
  marks = model.marks_at(pupil, skill)
  shown = marks.first_where(it => it.judge == given.judge).map(it => form_of(it, skill))
  change = Edit.of<SheetForm?>(shown, form_of(given, skill))
  Server.marking.save(turn_of(cup, pupil, skill), change, retakes)
}

// Sends a step from a screen that shows what the model has.
fn is_accepted(cup: Cup, judges: [Actor], model: Model, step: Step) -> Bool {
  reply = match step {
    :mark(pupil, skill, given) => {
      retakes = model.retakes.count(it => it == (pupil, skill))
      judges[Int(given.judge)].client.post_call(marking(cup, model, pupil, skill, given, retakes))
    }
    :late_mark(pupil, skill, given) =>
      judges[Int(given.judge)].client.post_call(marking(cup, model, pupil, skill, given, 0))
    :strike_out(pupil, skill, judge, striker, grounds) => {
      given = model.to_strike_out(pupil, skill, judge)
      shown = given.map(it => form_of(it, skill)) else SheetForm { mark: 0 }
      examiner = judges[Int(given?.judge else judge)]
      seen = examiner.seen_giving(shown)
      client = if striker is :chief { cup.chief } else { examiner.client }
      client.post_call(
        Server.corrections.strike_out(turn_of(cup, pupil, skill), seen, "Again", grounds)
      )
    }
    :retake(pupil, skill) => {
      turn = turn_of(cup, pupil, skill)
      seen = seen_performance(cup.chief, turn)
      cup.chief.post_call(Server.corrections.order_retake(turn, seen, "Again"))
    }
    :accept(pupil, skill) => {
      turn = turn_of(cup, pupil, skill)
      seen = seen_performance(cup.chief, turn)
      cup.chief.post_call(Server.corrections.accept(turn, seen, "Called away"))
    }
    :clear(pupil, skill) => {
      turn = turn_of(cup, pupil, skill)
      kept = cup.chief.send(Server.standings.of_student(cup.id, turn.student_id)).kept
      revision: Text = kept.first_where(it => it.station_id == turn.station_id)?.revision else ""
      cup.chief.post_call(Server.corrections.clear_kept_steps(turn, Seen.of(revision), "A slip"))
    }
    :set_withdrawn(pupil, is_withdrawn) => cup.chief.post_call(
      Server.students.set_withdrawn(cup.id, actor_of(cup, pupil).id, is_withdrawn)
    )
    :release => cup.chief.post_call(Server.progress.advance(cup.id, cup.decision()))
  }

  expect reply.status() < 500
  reply.status() == 200
}

fn expect_same_line(line: Line, model: Model, pupil: Pupil, skill: Skill) {
  given = model.marks_at(pupil, skill)
  expect line.markers.map(it => copy it.name) == given.map(it => Text(it.judge.name))
  expect line.score.marks.map(it => (Int(it.raw), Int(it.adjusted), it.missed_steps.size > 0))
    == given.map(it => (it.grade.mark, adjusted(it), it.is_lapse))
  expect line.score.averages?.raw
    == model.average(pupil, skill, it => it.grade.mark).map(it => it * 10)
  expect line.score.averages?.adjusted == model.average(pupil, skill, adjusted).map(it => it * 10)
  expect (line.flags.marks_differ, line.flags.ticks_differ) == flags_of(given)
}

fn expect_same_prizes(sent: [PrizeView], model: Model, asker: Pupil) {
  expect sent.size == if model.is_released { Skill.all.size } else { 0 }
  for i, prize in sent {
    best = model.best_at(Skill.all[i])
    expect prize.station.lower_ascii() == Skill.all[i].name and prize.is_mine == best.has(asker)
    expect prize.winners.map(it => (copy it.name, it.number))
      == best.map(it => (Text(it.name), Int(it) + 1))
  }
}

fn expect_same_standings(cup: Cup, model: Model) {
  listed = cup.chief.send(Server.standings.list(cup.id)).students
  best_first = Pupil.all.sorted_by(it => model.place(it, adjusted) else Int.max_value())
  expect listed.size == best_first.size
  for i, pupil in best_first {
    Standing { student, lines, kept, place, raw_place } = listed[i]
    expect student.name == pupil.name
    expect place == model.place(pupil, adjusted)
    expect raw_place == model.place(pupil, it => it.grade.mark)
    expect lines.size == Skill.all.size
    for j, skill in Skill.all { expect_same_line(lines[j], model, pupil, skill) }
    marked = lines.filter(it => not it.markers.is_empty())
    expect kept.flat_map(it => copy it.miss.steps) == model.kept_of(pupil)
    sent = actor_of(cup, pupil).client.send(Server.results.of_contest(cup.id))
    expect_same_prizes(sent.prizes, model, pupil)
    expect (sent.mine is not none) == model.is_released
    if sent.mine is some(report) {
      expect report.placing?.place == place and report.scores == marked.map(it => copy it.score)
      expect report.earlier_misses == kept.map(it => copy it.miss)
    }
  }

  expect cup.chief.send(Server.corrections.log(cup.id)).entries.size == model.correction_count
}

// Returns the cup with its stations open, and the judges, who are all posted at both.
fn opened(jury_size: JurySize) -> (Cup, List<Actor>) {
  (cup, lee) = (at_demonstration(), Actor("lee", :examiner))
  cup.chief.send(Server.panel.add(cup.id, [lee.id]))
  cup.post(lee, cup.injection)
  for judge in [cup.sam, lee] { cup.post(judge, cup.dressing()) }
  cup.set_examiners(jury_size)
  cup.mark_demonstration(lee, 30)
  finish_demonstration(cup)
  cup.advance()
  judges: List<Actor> = [cup.eve, cup.sam, lee]
  (cup, judges)
}

fn expect_agreement(first_round: [Given; 6], later: List<Step>, jury_size: JurySize = 1) {
  play(() => {
    (cup, judges) = opened(jury_size)
    opening = List.filled_by(6, i => Step.mark(Pupil.all[i / 2], Skill.all[i % 2], first_round[i]))
    var model = Model { jury_size }
    for step in opening + later + [Step.release] {
      expect is_accepted(cup, judges, model, step) == model.apply(step)
      expect_same_standings(cup, model)
    }
  })
}

test "the server agrees with a plain model" (first_round: [Given; 6], later: Steps) with scenarios {
  set_time_limit(5m)
  expect_agreement(first_round, later)
}

// The steps above seldom strike out and mark again at the same place.
data Attempt { is_lapse: Bool, striker: Striker, grounds: Grounds?, is_cleared: Bool }
type Attempts = List<Attempt> where it.size <= 4

test "the model agrees through one student's attempts at one station" (attempts: Attempts)
    with scenarios {
  set_time_limit(5m)
  (fair, best) = (
    Given { judge: :eve, grade: :fair, is_lapse: false },
    Given { judge: :eve, grade: :best, is_lapse: false },
  )
  retakes = attempts.flat_map(it => [
    Step.mark(:ann, :injection, Given { ..best, is_lapse: it.is_lapse }),
    Step.strike_out(:ann, :injection, :eve, it.striker, it.grounds),
    Step.late_mark(:ann, :injection, fair),
    Step.clear(if it.is_cleared { :ann } else { :bo }, :injection),
  ])

  expect_agreement([fair; 6], retakes + [Step.mark(:ann, :injection, best)])
}

// What can happen to one performance where several examiners mark.
type Event =
  | mark(Given)
  | late_mark(Given)
  | strike_out(Judge, Striker, Grounds?)
  | retake
  | accept
  | clear

type Events = List<Event> where it.size <= 10

fn to_ann(event: Event) -> Step {
  match event {
    :mark(given) => :mark(:ann, :injection, given)
    :late_mark(given) => :late_mark(:ann, :injection, given)
    :strike_out(judge, striker, grounds) => :strike_out(:ann, :injection, judge, striker, grounds)
    :retake => :retake(:ann, :injection)
    :accept => :accept(:ann, :injection)
    :clear => :clear(:ann, :injection)
  }
}

test "the model agrees where several examiners mark" (
  is_trio: Bool,
  first_round: [Given; 6],
  others: [Given; 9],
  events: Events,
) with scenarios {
  set_time_limit(5m)

  // Each judge marks each injection, which may be a correction, or one mark too many.
  more_marks = List.filled_by(9, i => Step.mark(Pupil.all[i / 3], :injection, Given {
    ..others[i],
    judge: Judge.all[i % 3],
  }))

  later = more_marks + events.map(to_ann) + [Step.accept(:ann, :injection)]
  expect_agreement(first_round, later, jury_size: if is_trio { 3 } else { 2 })
}
