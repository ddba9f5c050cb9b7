// Plays generated contests on the server and on a plain model. Unlike the proofs, this would notice
// a fair request that's refused, a wrong raw place, or standings that are out of order.
import calls { Edit, Seen }
import server/scenarios
import ./corrections
import ./cup { Actor, Cup, at_stations }
import ./main { play }
import ./marking { SheetForm, Turn }
import ./progress
import ./results
import ./rows { Grounds }

table Judge | gap: Int {
  eve       | 4
  sam       | -5
}

type Pupil = ann | bo | cy

table Skill | step: Str {
  injection | "Checks identity"
  dressing  | "Washes hands"
}

// These stop at either end, and Eve's `good` ties with Sam's `fair`.
table Grade | mark: Int {
  poor      | 2
  fair      | 25
  good      | 34
  best      | 50
}

data Given { judge: Judge, grade: Grade, is_lapse: Bool }

type Step =
  | mark(Pupil, Skill, Given)
  | strike_out(Pupil, Skill, Grounds?)
  | clear(Pupil, Skill)
  | set_withdrawn(Pupil, Bool)
  | release

type Steps = List<Step> where it.size <= 8

data Model {
  sheets: Map<(Pupil, Skill), Given> = Map(),
  kept: Set<(Pupil, Skill)> = Set(),
  withdrawn: Set<Pupil> = Set(),
  correction_count: Int = 0,
  is_released: Bool = false,
}

// Returns whether the step is allowed.
fn Model.apply(edit self, step: Step) -> Bool {
  if @is_released { return false }
  match step {
    :mark(pupil, skill, given) => {
      if @withdrawn.has(pupil) { return false }
      if @sheets.get((pupil, skill)) is some(saved) {
        if saved.judge != given.judge { return false }
        if saved != given { @correction_count += 1 }
      }

      @sheets[(pupil, skill)] = given
    }
    :strike_out(pupil, skill, grounds) => {
      is_lapse = (@sheets.get((pupil, skill)) else return false).is_lapse
      if is_lapse and grounds is none { return false }
      if is_lapse and grounds is some(:retake) { _ = @kept.add((pupil, skill)) }
      _ = @sheets.swap_remove((pupil, skill))
      @correction_count += 1
    }
    :clear(pupil, skill) => {
      if not @kept.has((pupil, skill)) { return false }
      _ = @kept.swap_remove((pupil, skill))
      @correction_count += 1
    }
    :set_withdrawn(pupil, true) => _ = @withdrawn.add(pupil)
    :set_withdrawn(pupil, false) => _ = @withdrawn.swap_remove(pupil)
    :release => {
      is_waiting = Pupil.all.any(it => not @withdrawn.has(it) and not @is_ranked(it))
      if is_waiting or @withdrawn.size == Pupil.all.size { return false }
      @is_released = true
    }
  }

  true
}

fn Model.marks_of(self, pupil: Pupil) -> List<Given> {
  Skill.all.filter_map(skill => copy @sheets.get((pupil, skill)))
}

fn Model.is_ranked(self, pupil: Pupil) -> Bool {
  not @withdrawn.has(pupil) and @marks_of(pupil).size == Skill.all.size
}

fn adjusted(given: Given) -> Int { max(0, min(given.grade.mark - given.judge.gap, 50)) }

// This sorts the scores, and finds the first that equals the pupil's.
fn Model.place(self, pupil: Pupil, points: fn(Given) -> Int) -> Int? {
  if not @is_ranked(pupil) { return none }
  scores = Pupil.all.filter(it => @is_ranked(it)).map(it => @sort_key(it, points))
  (try scores.sorted().find(@sort_key(pupil, points))) + 1
}

fn Model.sort_key(self, pupil: Pupil, points: fn(Given) -> Int) -> (Bool, Int) {
  marks = @marks_of(pupil)
  (marks.any(it => it.is_lapse) or not @kept_of(pupil).is_empty(), -marks.sum(points))
}

fn Model.kept_of(self, pupil: Pupil) -> List<Text> {
  Skill.all.filter(skill => @kept.has((pupil, skill))).map(skill => Text(skill.step))
}

// ## The server

fn actor_of(cup: Cup, pupil: Pupil) -> Actor { copy [cup.ann, cup.bo, cup.cy][Int(pupil)] }

fn examiner_of(cup: Cup, judge: Judge) -> Actor { copy [cup.eve, cup.sam][Int(judge)] }

fn turn_of(cup: Cup, pupil: Pupil, skill: Skill) -> Turn {
  cup.turn(actor_of(cup, pupil), if skill is :injection { cup.injection } else { cup.dressing })
}

fn form_of(given: Given, skill: Skill) -> SheetForm {
  SheetForm { mark: given.grade.mark, missed_steps: if given.is_lapse { [skill.step] } else { [] } }
}

// Sends a step from a screen that shows what the model has.
fn is_accepted(cup: Cup, model: Model, step: Step) -> Bool {
  reply = match step {
    :mark(pupil, skill, given) => {
      shown = model.sheets.get((pupil, skill)).map(it => form_of(it, skill))
      change = Edit.of<SheetForm?>(shown, form_of(given, skill))
      judge = examiner_of(cup, given.judge)
      judge.client.post_call(Server.marking.save(turn_of(cup, pupil, skill), change))
    }
    :strike_out(pupil, skill, grounds) => {
      shown = model.sheets.get((pupil, skill)).map(it => form_of(it, skill))
      judge = examiner_of(cup, model.sheets.get((pupil, skill))?.judge else :eve)
      seen = judge.seen_giving(shown else SheetForm { mark: 0 })
      cup.chief.post_call(
        Server.corrections.strike_out(turn_of(cup, pupil, skill), seen, "Again", grounds)
      )
    }
    :clear(pupil, skill) => {
      turn = turn_of(cup, pupil, skill)
      kept = cup.chief.send(Server.standings.of_student(cup.id, turn.student_id)).kept
      revision: Text = kept.first_where(it => it.station_id == turn.station_id)?.revision else ""
      cup.chief.post_call(Server.corrections.clear_kept_steps(turn, Seen.of(revision), "A slip"))
    }
    :set_withdrawn(pupil, is_withdrawn) => cup.chief.post_call(
      Server.students.set_withdrawn(cup.id, actor_of(cup, pupil).id, is_withdrawn)
    )
    :release => cup.chief.post_call(Server.progress.advance(cup.id, cup.decision()))
  }

  expect reply.status() < 500
  reply.status() == 200
}

fn expect_same_standings(cup: Cup, model: Model) {
  listed = cup.chief.send(Server.standings.list(cup.id)).students
  best_first = Pupil.all.sorted_by(it => model.place(it, adjusted) else Int.max_value())
  expect listed.size == best_first.size
  for i, pupil in best_first {
    Standing { student, lines, kept, place, raw_place } = listed[i]
    expect student.name == pupil.name
    expect place == model.place(pupil, adjusted)
    expect raw_place == model.place(pupil, it => it.grade.mark)
    marked = lines.filter(it => not it.markers.is_empty())
    expect marked.map(
      it => "{it.markers[0].name} {it.score.marks[0].raw} {it.score.marks[0].adjusted}"
    ) == model.marks_of(pupil).map(it => "{it.judge.name} {it.grade.mark} {adjusted(it)}")

    expect kept.flat_map(it => copy it.miss.steps) == model.kept_of(pupil)
    mine = actor_of(cup, pupil).client.send(Server.results.of_contest(cup.id)).mine
    expect (mine is not none) == model.is_released
    if mine is some(report) {
      expect report.placing?.place == place and report.scores == marked.map(it => copy it.score)
      expect report.earlier_misses == kept.map(it => copy it.miss)
    }
  }

  expect cup.chief.send(Server.corrections.log(cup.id)).entries.size == model.correction_count
}

fn expect_agreement(first_round: [Given; 6], later: List<Step>) {
  play(() => {
    cup = at_stations()
    cup.post(cup.sam, cup.dressing)
    opening = List.filled_by(6, i => Step.mark(Pupil.all[i / 2], Skill.all[i % 2], first_round[i]))
    var model = Model {}
    for step in opening + later + [Step.release] {
      expect is_accepted(cup, model, step) == model.apply(step)
      expect_same_standings(cup, model)
    }
  })
}

test "the server agrees with a plain model" (first_round: [Given; 6], later: Steps) with scenarios {
  set_time_limit(5m)
  expect_agreement(first_round, later)
}

// The steps above seldom strike out and mark again at the same place.
data Attempt { is_lapse: Bool, grounds: Grounds?, is_cleared: Bool }
type Attempts = List<Attempt> where it.size <= 4

test "it agrees through one student's attempts at one station" (attempts: Attempts) with scenarios {
  set_time_limit(5m)
  (fair, best) = (
    Given { judge: :eve, grade: :fair, is_lapse: false },
    Given { judge: :eve, grade: :best, is_lapse: false },
  )
  retakes = attempts.flat_map(it => [
    Step.mark(:ann, :injection, Given { ..best, is_lapse: it.is_lapse }),
    Step.strike_out(:ann, :injection, it.grounds),
    Step.clear(if it.is_cleared { :ann } else { :bo }, :injection),
  ])

  expect_agreement([fair; 6], retakes + [Step.mark(:ann, :injection, best)])
}
