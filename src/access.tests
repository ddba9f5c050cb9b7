import calls { Edit, Seen }
import server/access_test { Customer }
import server/scenarios { Reply, TestClient, anonymous }
import server/two_worlds
import ../share/stage { Stage }
import ./account { joined, signed_in }
import ./contests { details_of }
import ./cup { at_demonstration, at_stations }
import ./jury
import ./main { play }
import ./marking
import ./panel { Post }
import ./people { invited }
import ./rows { ExaminerCount, Mark, UserName }
import ./scene { Actor, Cup, lapse, seen_performance }
import ./stations { StationForm }
import ./demonstration
import ./students
import ./progress { Decision }
import ./standings
import ./corrections { GivenMark, ShownPerformance }
import ./turns { SheetForm, Turn }

// This fails if a user can see or change what's another's, or use what's only for chiefs. It finds
// each export by itself, and the list has what the app is meant to share.
test "each route keeps users apart" with scenarios {
  set_time_limit(5m)
  access_test.run(play, set_up_users, [
    :shared("/_calls/account/join"),
    :shared("/_calls/reset/*"),
    :shared("/_calls/contests/list /_calls/contests/one /_calls/stations/list"),
    :shared("/_calls/students/enter"),
    // The next test has these.
    :untested("/_calls/corrections/accept /_calls/corrections/order_retake"),
  ])
}

// The others only try a request that works once if the set-up ends with it. So each of these gets
// a short set-up of its own.
table Finale | route: Str {
  true_mark  | "/_calls/demonstration/set_true_mark"
  mark       | "/_calls/marking/save"
  acceptance | "/_calls/corrections/accept"
  retake     | "/_calls/corrections/order_retake"
}

test "no outsider sets the true mark, marks, accepts a performance or orders a retake"
    with scenarios {
  set_time_limit(5m)
  finale = Finale.all[each(0..Finale.all.size)]
  access_test.run(play, name => set_up_until(finale, name), [
    :untested("/_calls/* except /_calls/demonstration/of_contest {finale.route}"),
  ])
}

// The tests above let a `:shared` route send anything. This one plays a scene twice, changing only
// a secret, and fails if any route then sends an outsider something different. Each secret that
// the app keeps, such as the true mark or a kept step, has a test like it below.
test "only a chief can tell what someone's email address is" with scenarios {
  set_time_limit(5m)
  two_worlds.run(play, worlds => {
    (chief, (bo, _)) = (signed_in("chief"), invited("bo"))
    _ = worlds.secretly_either(
      owner: chief,
      outsiders: [bo, anonymous()],
      () => chief.post_call(Server.people.invite("Ann", "ann@example.com", :student)),
      () => chief.post_call(Server.people.invite("Ann", "amy@example.com", :student)),
    )

    // `two_worlds` doesn't find a number of examiners that fits.
    drip = StationForm { title: "Drip" }
    _ = bo.post_call(Server.stations.update("cup", "drip", Edit.of(drip, drip)))
  })
}

// Carl is only an examiner in this contest, but his role opens the routes that are for chiefs.
fn add_carl(cup: Cup) -> Actor {
  carl = Actor("carl", :chief)
  cup.chief.send(Server.panel.add(cup.id, [carl.id]))
  carl
}

fn post_true_mark(cup: Cup, client: TestClient, was: Mark?, mark: Mark) -> Reply {
  client.post_call(Server.demonstration.set_true_mark(cup.id, Edit.of<Mark?>(was, mark)))
}

// An edit says what it began from, and a decision what was seen, so either could be used as a
// guess.
fn guess_true_mark(cup: Cup, guesser: Actor) {
  guess = Decision { ..cup.decision().value, true_mark: 25 }
  _ = post_true_mark(cup, guesser.client, 25, 26)
  _ = guesser.client.post_call(Server.progress.advance(cup.id, Seen.of(guess)))
}

// `two_worlds` doesn't find the right arguments for these by itself.
fn try_other_calls(cup: Cup, outsiders: [Actor]) {
  station = copy cup.chief.send(Server.stations.list(cup.id)).last() else panic("it has one")
  easing = Edit.of(station.form, StationForm { title: "Easy" })
  (anns_turn, unmarked) =
    (cup.turn(cup.ann, cup.injection), Seen.of(ShownPerformance { retakes: 0, marks: [] }))
  for outsider in outsiders {
    _ = outsider.client.post_call(Server.people.withdraw(cup.eve.id))
    _ = outsider.client.post_call(Server.account.rename(Edit.of<UserName>("sam", "Sam")))
    _ = outsider.client.post_call(Server.stations.update(cup.id, station.id, easing))
    _ = outsider.client.post_call(Server.stations.remove(cup.id, Seen.of(station)))
    _ = outsider.client.post_call(Server.marking.queue(cup.id, cup.injection))
    _ = outsider.client.post_call(Server.corrections.log(cup.id))
    _ = outsider.client.post_call(
      Server.corrections.clear_kept_steps(anns_turn, Seen.of(""), "A guess")
    )
    _ = outsider.client.post_call(Server.standings.of_student(cup.id, cup.ann.id))
    _ = outsider.client.post_call(Server.corrections.order_retake(anns_turn, unmarked, "A guess"))
    _ = outsider.client.post_call(Server.corrections.accept(anns_turn, unmarked, "A guess"))
  }
}

test "nothing tells an examiner the true mark during the demonstration" with scenarios {
  set_time_limit(5m)
  two_worlds.run(play, worlds => {
    cup = at_demonstration()
    carl = add_carl(cup)
    for examiner in [cup.eve, cup.sam, carl] { cup.mark_demonstration(examiner, 25) }
    _ = worlds.secretly_either(
      owner: cup.chief,
      outsiders: [cup.eve.client, cup.sam.client, cup.ann.client, carl.client],
      () => post_true_mark(cup, cup.chief, none, 25),
      () => post_true_mark(cup, cup.chief, none, 40),
    )

    for guesser in [cup.eve, carl] { guess_true_mark(cup, guesser) }
    try_other_calls(cup, [cup.eve, cup.sam, cup.ann, carl])
  })
}

test "while the stations are open, nothing tells the true mark to an examiner or a student"
    with scenarios {
  set_time_limit(5m)
  two_worlds.run(play, worlds => {
    cup = at_demonstration()
    cup.mark_demonstration(cup.eve, 34)
    cup.chief.send(Server.panel.remove(cup.id, cup.sam.id))
    _ = worlds.secretly_either(
      owner: cup.chief,
      outsiders: [cup.eve.client, cup.sam.client, cup.ann.client],
      () => post_true_mark(cup, cup.chief, none, 25),
      () => post_true_mark(cup, cup.chief, none, 40),
    )

    cup.advance()

    // This stops at the maximum in just one of the worlds.
    cup.mark(cup.eve, cup.ann, cup.injection, 48)
    for guesser in [cup.eve, cup.sam, cup.ann] { guess_true_mark(cup, guesser) }
    try_other_calls(cup, [cup.eve, cup.sam, cup.ann])
  })
}

test "nothing tells a colleague or a student an examiner's demonstration mark" with scenarios {
  set_time_limit(5m)
  stage = each(Stage.demonstration, Stage.stations)
  two_worlds.run(play, worlds => {
    cup = at_demonstration()
    carl = add_carl(cup)
    _ = worlds.secretly_either(
      owner: cup.eve.client,
      outsiders: [cup.sam.client, cup.ann.client, carl.client],
      () => cup.eve.client.post_call(Server.demonstration.enter_mark(cup.id, 25)),
      () => cup.eve.client.post_call(Server.demonstration.enter_mark(cup.id, 40)),
    )

    cup.mark_demonstration(cup.sam, 25)
    if stage is :stations {
      cup.mark_demonstration(carl, 30)
      cup.set_true_mark(30)
      cup.advance()
      cup.mark(cup.eve, cup.ann, cup.injection, 48)
    }

    try_other_calls(cup, [cup.sam, cup.ann, carl])
  })
}

test "nothing tells a chief an examiner's mark while another has yet to mark" with scenarios {
  set_time_limit(5m)
  two_worlds.run(play, worlds => {
    (cup, deputy) = (at_demonstration(), Actor("deputy", :chief))
    _ = worlds.secretly_either(
      owner: cup.eve.client,
      outsiders: [cup.chief, deputy.client],
      () => cup.eve.client.post_call(Server.demonstration.enter_mark(cup.id, 25)),
      () => cup.eve.client.post_call(Server.demonstration.enter_mark(cup.id, 40)),
    )

    deputy.client.send(Server.contests.join_as_chief(cup.id))
    guess_true_mark(cup, deputy)
    _ = post_true_mark(cup, deputy.client, none, 30)
    try_other_calls(cup, [deputy, Actor { client: cup.chief, id: "" }])
  })
}

test "nothing tells a student or a colleague a mark before the release" with scenarios {
  set_time_limit(5m)
  two_worlds.run(play, worlds => {
    cup = at_stations()
    _ = worlds.secretly_either(
      owner: cup.eve.client,
      outsiders: [cup.ann.client, cup.sam.client],
      () => cup.eve.client.post_call(cup.marking(cup.ann, cup.injection, 45)),
      () => cup.eve.client.post_call(cup.marking(cup.ann, cup.injection, 10, ["Checks identity"])),
    )

    try_other_calls(cup, [cup.ann, cup.sam])
  })
}

test "nothing tells a student of a kept step or a retake before the release" with scenarios {
  set_time_limit(5m)
  two_worlds.run(play, worlds => {
    cup = at_stations()
    eves = SheetForm { ..lapse, mark: 10 }
    cup.mark(cup.eve, cup.ann, cup.injection, eves.mark, eves.missed_steps)
    (turn, seen) = (cup.turn(cup.ann, cup.injection), cup.eve.seen_giving(eves))
    _ = worlds.secretly_either(
      owner: cup.chief,
      outsiders: [cup.ann.client],
      () => cup.chief.post_call(Server.corrections.strike_out(turn, seen, "Again", :retake)),
      () => cup.chief.post_call(Server.corrections.strike_out(turn, seen, "Again", :wrong_student)),
    )

    cup.mark(
      cup.eve,
      cup.ann,
      cup.injection,
      40,
      retakes: seen_performance(cup.chief, turn).value.retakes,
    )
    try_other_calls(cup, [cup.ann])
  })
}

test "an examiner is told of a retake, but not whether it kept a step" with scenarios {
  set_time_limit(5m)
  two_worlds.run(play, worlds => {
    cup = at_stations()
    _ = worlds.secretly_either(
      owner: cup.chief,
      outsiders: [cup.eve.client, cup.ann.client],
      () => cup.sam.client.post_call(cup.marking(cup.ann, cup.injection, 45)),
      () => cup.sam.client.post_call(cup.marking(cup.ann, cup.injection, 45, ["Checks identity"])),
    )

    turn = cup.turn(cup.ann, cup.injection)
    seen = Seen.of(seen_performance(cup.chief, turn).value.marks[0])
    cup.chief.send(Server.corrections.strike_out(turn, seen, "Again", :retake))
    _ = cup.eve.client.post_call(cup.marking(cup.ann, cup.injection, 20))
    cup.mark(cup.eve, cup.ann, cup.injection, 40, retakes: 1)
    try_other_calls(cup, [cup.eve, cup.ann])
  })
}

test "a colleague can't guess at a mark, or reach it by running another contest" with scenarios {
  set_time_limit(5m)
  two_worlds.run(play, worlds => {
    cup = at_stations()
    sam = cup.sam.client
    cup.chief.send(Server.people.set_role(cup.sam.id, :chief))
    plate = sam.send(Server.contests.start(details_of("Plate")))
    sam.send(Server.students.add(plate, [cup.ann.id]))
    sam.send(Server.panel.add(plate, [cup.eve.id]))
    _ = worlds.secretly_either(
      owner: cup.eve.client,
      outsiders: [copy sam],
      () => cup.eve.client.post_call(cup.marking(cup.ann, cup.injection, 45)),
      () => cup.eve.client.post_call(cup.marking(cup.ann, cup.injection, 10, ["Checks identity"])),
    )

    guess = SheetForm { mark: 45 }
    for contest_id in [cup.id, plate] {
      turn = Turn { ..cup.turn(cup.ann, cup.injection), contest_id }
      _ = sam.post_call(Server.marking.save(turn, Edit.of<SheetForm?>(guess, guess)))
      _ = sam.post_call(Server.corrections.strike_out(turn, cup.eve.seen_giving(guess), "A guess"))
      _ = sam.post_call(Server.marking.my_queues(contest_id))
      _ = sam.post_call(Server.corrections.log(contest_id))
      _ = sam.post_call(Server.standings.of_student(contest_id, cup.ann.id))
    }

    try_other_calls(cup, [cup.sam])
  })
}

// How far a performance that takes two examiners gets.
type Ending = one_mark | retaken | released

test "nothing tells an examiner the mark, ticks or feedback of a colleague beside them"
    with scenarios {
  set_time_limit(10m)
  ending = Ending.all[each(0..Ending.all.size)]
  two_worlds.run(play, worlds => {
    (cup, lee) = jury.at_stations()
    cup.chief.send(Server.students.set_withdrawn(cup.id, cup.bo.id, true))
    turn = cup.turn(cup.ann, cup.injection)
    (plain, other) = (SheetForm { mark: 90 }, SheetForm { ..lapse, mark: 10, feedback: "Rough" })
    _ = worlds.secretly_either(
      owner: cup.chief,
      outsiders: [cup.sam.client, lee.client],
      () => cup.eve.client.post_call(Server.marking.save(turn, Edit.of<SheetForm?>(none, plain))),
      () => cup.eve.client.post_call(Server.marking.save(turn, Edit.of<SheetForm?>(none, other))),
    )

    cup.mark(cup.sam, cup.ann, cup.injection, 70)
    sams = cup.sam.seen_giving(SheetForm { mark: 70 })
    _ = cup.sam.client.post_call(Server.corrections.strike_out(turn, sams, "A slip"))
    if ending is not :one_mark { cup.mark(cup.sam, cup.ann, cup.injection, 77) }
    guess = ShownPerformance {
      retakes: 0,
      marks: [GivenMark { examiner_id: cup.eve.id, sheet: plain }],
    }

    for guesser in [cup.sam.client, lee.client] {
      _ = guesser.post_call(Server.marking.save(turn, Edit.of<SheetForm?>(plain, plain)))
      _ = guesser.post_call(Server.corrections.strike_out(turn, cup.eve.seen_giving(plain), "Why"))
      _ = guesser.post_call(Server.corrections.accept(turn, Seen.of(guess), "Why"))
      _ = guesser.post_call(Server.corrections.order_retake(turn, Seen.of(guess), "Why"))
    }

    try_other_calls(cup, [cup.sam, lee])
    if ending is :retaken { cup.chief.send(cup.retaking(cup.ann)) }
    if ending is :released { cup.advance() }
  })
}

test "nothing tells a student another's marks after the release" with scenarios {
  set_time_limit(5m)
  two_worlds.run(play, worlds => {
    cup = at_stations()
    cup.chief.send(Server.students.set_withdrawn(cup.id, cup.cy.id, true))
    cup.mark(cup.eve, cup.ann, cup.dressing(), 31)
    cup.mark(cup.eve, cup.bo, cup.dressing(), 30)
    cup.mark(cup.eve, cup.ann, cup.injection, 45)

    // Bo comes second and wins no prize either way.
    _ = worlds.secretly_either(
      owner: cup.eve.client,
      outsiders: [cup.ann.client],
      () => cup.eve.client.post_call(cup.marking(cup.bo, cup.injection, 20)),
      () => cup.eve.client.post_call(cup.marking(cup.bo, cup.injection, 50, ["Checks identity"])),
    )

    cup.advance()
    try_other_calls(cup, [cup.ann])
  })
}

test "nothing tells a prize before the release, or its winner's mark after it" with scenarios {
  set_time_limit(10m)
  is_released = each(false, true)
  two_worlds.run(play, worlds => {
    cup = at_stations()
    cup.chief.send(Server.students.set_withdrawn(cup.id, cup.cy.id, true))
    for student in [cup.ann, cup.bo] { cup.mark(cup.eve, student, cup.dressing(), 30) }
    cup.mark(cup.eve, cup.ann, cup.injection, 30)

    // With 50 or 40 Bo is the best at the injection, and with 20 Ann is.
    other_mark: Mark = if is_released { 40 } else { 20 }
    _ = worlds.secretly_either(
      owner: cup.eve.client,
      outsiders: [cup.ann.client, cup.sam.client],
      () => cup.eve.client.post_call(cup.marking(cup.bo, cup.injection, 50)),
      () => cup.eve.client.post_call(cup.marking(cup.bo, cup.injection, other_mark)),
    )

    if is_released { cup.advance() }
    try_other_calls(cup, [cup.ann, cup.sam])
  })
}

// This is called for each of two examiners, who have a contest and a student each.
fn set_up_users(name: Str) -> Customer {
  (signed_out, chief) = (joined("old-{name}"), signed_in("chief"))
  expect signed_out.post("/_calls/sign_out", "").status() == 204
  (student, examiner) = (Actor(name), Actor("examiner-{name}", :examiner))
  leaver = Actor("left-{name}", :examiner)
  _ = Actor("deputy-{name}", :chief).client.send(Server.contests.start(details_of("Plate")))
  run_contest(chief, student, [examiner, leaver], feedback: "Well done, {name}")
  Customer {
    people: [examiner.client, student.client],
    staff: [copy chief],  // They may see every user's data.
    staff_only: [only_for_chiefs],
    refused: [(signed_out, "/_calls/account/me"), (student.client, only_for_examiners)],
    leavers: [(leaver.client, chief.new_call(Server.people.set_disabled(leaver.id, true)))],
  }
}

fn set_up_until(finale: Finale, name: Str) -> Customer {
  (chief, student) = (signed_in("chief"), Actor(name))
  examiners = [Actor("examiner-{name}", :examiner), Actor("second-{name}", :examiner)]
  customer = Customer {
    people: [examiners[0].client, student.client],
    staff: [copy chief],
    staff_only: if finale is :mark { [] } else { [finale.route] },
    refused: [(student.client, finale.route)],
  }

  (contest_id, station_id) = calibrate(chief, student, examiners, per_performance: 2)
  if finale is :true_mark { return customer }
  advance(chief, contest_id)
  turn = Turn { contest_id, student_id: student.id, station_id }
  sheet = SheetForm { mark: 40, feedback: "Well done, {name}" }
  _ = examiners[0].client.send(Server.marking.save(turn, Edit.of<SheetForm?>(none, sheet)))
  if finale is :mark { return customer }
  seen = seen_performance(chief, turn)
  if finale is :acceptance {
    chief.send(Server.corrections.accept(turn, seen, "Called away"))
  } else {
    chief.send(Server.corrections.order_retake(turn, seen, "Again"))
  }

  customer
}

// What others may use comes after `except`, so that a route that's added later is refused too.
const only_for_chiefs = """
  /_calls/people/* /_calls/contests/* /_calls/stations/* /_calls/panel/* /_calls/students/*
  /_calls/progress/* /_calls/standings/* /_calls/corrections/log /_calls/demonstration/set_true_mark
  /_calls/corrections/clear_kept_steps /_calls/corrections/order_retake /_calls/corrections/accept
  except /_calls/contests/list /_calls/contests/one /_calls/stations/list
  /_calls/students/enter /_calls/students/leave
  """

const only_for_examiners = """
  /_calls/demonstration/* /_calls/corrections/* /_calls/marking/* except /_calls/marking/my_round
  """

// Starts a contest, and takes it as far as its true mark. Returns its id and its station's.
fn calibrate(
  chief: TestClient,
  student: Actor,
  examiners: [Actor],
  per_performance: ExaminerCount = 1,
) -> (Text, Text) {
  contest_id = chief.send(Server.contests.start(details_of("Cup")))
  station_id = chief.send(Server.stations.add(contest_id, StationForm {
    title: "Drip",
    safety_steps: "Gloves",
    examiners: per_performance,
  }))

  chief.send(Server.students.add(contest_id, [student.id]))
  chief.send(Server.panel.add(contest_id, examiners.map(it => copy it.id)))
  for examiner in examiners {
    chief.send(
      Server.panel.set_posted(Post { contest_id, examiner_id: examiner.id, station_id }, true)
    )
  }

  advance(chief, contest_id)
  for examiner in examiners {
    examiner.client.send(Server.demonstration.enter_mark(contest_id, 34))
  }

  _ = chief.send(Server.demonstration.set_true_mark(contest_id, Edit.of<Mark?>(none, 30)))
  (contest_id, station_id)
}

// Takes a contest as far as its first mark, and leaves the student entered in a second.
fn run_contest(chief: TestClient, student: Actor, examiners: [Actor], feedback: Str) {
  (contest_id, station_id) = calibrate(chief, student, examiners)
  advance(chief, contest_id)
  turn = Turn { contest_id, student_id: student.id, station_id }
  (examiner, sheet) = (examiners[0], SheetForm { mark: 40, missed_steps: ["Gloves"], feedback })
  entry = Edit.of<SheetForm?>(none, sheet)
  _ = examiner.client.send(Server.marking.save(turn, entry))
  examiner.client.send(
    Server.corrections.strike_out(turn, examiner.seen_giving(sheet), "Again", :retake)
  )
  _ = examiner.client.send(Server.marking.save(turn, entry, retakes: 1))
  kept = copy chief.send(Server.standings.of_student(contest_id, student.id)).kept[0]
  chief.send(Server.corrections.clear_kept_steps(turn, Seen.of(kept.revision), "A slip"))

  shield = chief.send(Server.contests.start(details_of("Shield")))
  student.client.send(Server.students.enter(shield))
  sling = StationForm { title: "Sling" }
  sling_id = chief.send(Server.stations.add(shield, sling))
  doubling = Edit.of(sling, StationForm { ..sling, examiners: 2 })
  _ = chief.send(Server.stations.update(shield, sling_id, doubling))
}

fn advance(chief: TestClient, contest_id: Str) {
  decision = chief.send(Server.progress.of_contest(contest_id)).decision
  chief.send(Server.progress.advance(contest_id, Seen.of(decision)))
}
