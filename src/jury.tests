// The heat, with several examiners to a performance. Lee joins Eve and Sam at every station, and
// their gaps are 0, +4 and −10.
import calls { Edit, ExportCall, Seen }
import test_tabs { css }
import server/scenarios { TestClient }
import ../share/points { shown }
import ./corrections { Attempt, GivenMark }
import ./cup { Actor, Cup }
import ./heat
import ./marking { SheetForm, Turn }
import ./panel
import ./rows { AdjustedMark, ExaminerCount }
import ./standings
import ./stations { StationForm }

// Returns the contest, and Lee.
pub fn prepared(examiners: ExaminerCount = 2, has_dressing: Bool = false) -> (Cup, Actor) {
  var cup = heat.prepared()
  lee = Actor("lee", :examiner)
  cup.chief.send(Server.panel.add(cup.id, [lee.id]))
  cup.post(lee, cup.injection)
  set_examiners(cup, examiners)
  if has_dressing {
    dressing = StationForm { title: "Dressing", safety_steps: "Washes hands", examiners }
    cup.dressing = cup.chief.send(Server.stations.add(cup.id, dressing))
    for examiner in [cup.eve, cup.sam, lee] { cup.post(examiner, cup.dressing) }
  }

  (cup, lee)
}

pub fn set_examiners(cup: Cup, examiners: ExaminerCount) {
  was = copy cup.chief.send(Server.stations.list(cup.id))[0].form
  change = Edit.of(was, StationForm { ..was, examiners })
  _ = cup.chief.send(Server.stations.update(cup.id, cup.injection, change))
}

pub fn with_true_mark(examiners: ExaminerCount = 2, has_dressing: Bool = false) -> (Cup, Actor) {
  (cup, lee) = prepared(examiners, has_dressing)
  cup.advance()
  cup.mark_demonstration(cup.eve, 74)
  cup.mark_demonstration(cup.sam, 60)
  cup.mark_demonstration(lee, 70)
  cup.set_true_mark(70)
  (cup, lee)
}

pub fn at_stations(examiners: ExaminerCount = 2, has_dressing: Bool = false) -> (Cup, Actor) {
  (cup, lee) = with_true_mark(examiners, has_dressing)
  cup.advance()
  (cup, lee)
}

pub const lapse = SheetForm { mark: 90, missed_steps: ["Checks identity"] }

// Eve has given Ann 90 with the step missed, and Sam has given her 76. They've given Bo 64 and 60.
pub fn after_anns_lapse() -> Cup {
  (cup, _) = at_stations()
  cup.mark(cup.eve, cup.ann, cup.injection, lapse.mark, lapse.missed_steps)
  cup.mark(cup.sam, cup.ann, cup.injection, 76)
  cup.mark(cup.eve, cup.bo, cup.injection, 64)
  cup.mark(cup.sam, cup.bo, cup.injection, 60)
  cup
}

pub fn correct(cup: Cup, examiner: Actor, student: Actor, was: SheetForm, now: SheetForm) {
  change = Edit.of<SheetForm?>(was, now)
  _ = examiner.client.send(Server.marking.save(cup.turn(student, cup.injection), change))
}

// The performance as the chief's screen now shows it.
pub fn seen_attempt(chief: TestClient, turn: Turn) -> Seen<Attempt> {
  lines = chief.send(Server.standings.of_student(turn.contest_id, turn.student_id)).lines
  line = lines.first_where(it => it.station_id == turn.station_id) else panic("each has a line")
  marks = List.filled_by(line.markers.size, i => {
    AdjustedMark { raw, missed_steps, feedback, .. } = line.score.marks[i]
    GivenMark {
      examiner_id: line.markers[i].id,
      sheet: SheetForm { mark: raw, missed_steps, feedback },
    }
  })

  Seen.of(Attempt { retakes: line.retakes, marks })
}

pub fn retaking(cup: Cup, student: Actor) -> ExportCall<()> {
  turn = cup.turn(student, cup.injection)
  Server.corrections.order_retake(turn, seen_attempt(cup.chief, turn), "The dummy broke")
}

// Each student's place, name, raw total and adjusted total, best first. No place is 0.
pub fn places(cup: Cup) -> List<Text> {
  cup.chief.send(Server.standings.list(cup.id)).students.map(it => {
    averages = it.lines.filter_map(line => line.score.averages)
    (raw, adjusted) = (averages.sum(one => one.raw), averages.sum(one => one.adjusted))
    "{it.place else 0} {it.student.name} {shown(raw)} {shown(adjusted)}"
  })
}

pub fn log_lines(cup: Cup) -> List<Text> {
  cup.open(cup.chief, "/standings").texts(css(".corrections li p"))
}
