// What scenes share: the people in a contest, what they do, and how a test reads what came of it.
// The contests themselves are in cup.tests, heat.tests, jury.tests and gala.tests.
//
// A helper that ends in "ing", such as `marking`, gives a call and doesn't send it.
import calls { Edit, ExportCall, Seen }
import test_tabs { BrowserTab, css }
import server/scenarios { TestClient }
import ../share/points { shown }
import ../share/roles { Role }
import ./account { signed_in }
import ./contests { Details }
import ./corrections { GivenMark, ShownPerformance }
import ./demonstration
import ./marking
import ./panel { Post }
import ./people { invited }
import ./progress { Decision }
import ./rows { AdjustedMark, ExaminerCount, Grounds, Mark, Reason, UserName }
import ./standings
import ./stations { StationForm }
import ./students
import ./turns { SheetForm, Turn }

pub data Actor { client: TestClient, id: Text }

pub fn Actor.new(name: Str, role: Role = :student) -> Actor {
  (client, id) = invited(name, role)
  Actor { client, id }
}

pub fn Actor.rename(self, name: UserName) {
  was = UserName.of(@client.send(Server.account.me()).name) else panic("it was saved as one")
  _ = @client.send(Server.account.rename(Edit.of(was, name)))
}

// A contest. Eve and Sam have examiners' accounts, and Ann, Bo and Cy have students'.
pub data Cup {
  id: Text,
  chief: TestClient,
  injection: Text,
  dressing_id: Text?,  // Not every contest has this second station.
  eve: Actor,
  sam: Actor,
  ann: Actor,
  bo: Actor,
  cy: Actor,
}

pub fn Cup.dressing(self) -> Text { copy @dressing_id else panic("this contest has no dressing") }

// ## Running a contest

// So far only its chief has a part in it.
pub fn Cup.new(details: Details, injection: StationForm, dressing: StationForm?) -> Cup {
  chief = signed_in("chief")
  id = chief.send(Server.contests.start(details))
  Cup {
    id,
    chief,
    injection: chief.send(Server.stations.add(id, injection)),
    dressing_id: dressing.map(it => chief.send(Server.stations.add(id, it))),
    eve: Actor("eve", :examiner),
    sam: Actor("sam", :examiner),
    ann: Actor("ann"),
    bo: Actor("bo"),
    cy: Actor("cy"),
  }
}

pub fn Cup.enter(self, entrants: [Actor]) {
  @chief.send(Server.students.add(@id, entrants.map(it => copy it.id)))
}

pub fn Cup.add_to_panel(self, examiners: [Actor]) {
  @chief.send(Server.panel.add(@id, examiners.map(it => copy it.id)))
}

pub fn Cup.set_examiners(self, examiners: ExaminerCount) {
  was = copy @chief.send(Server.stations.list(@id))[0].form
  change = Edit.of(was, StationForm { ..was, examiners })
  _ = @chief.send(Server.stations.update(@id, @injection, change))
}

pub fn Cup.post(self, examiner: Actor, station_id: Str, is_posted: Bool = true) {
  post = Post { contest_id: @id, examiner_id: examiner.id, station_id }
  @chief.send(Server.panel.set_posted(post, is_posted))
}

pub fn Cup.post_everywhere(self, examiner: Actor) {
  @post(examiner, @injection)
  if @dressing_id is some(station_id) { @post(examiner, station_id) }
}

pub fn Cup.decision(self) -> Seen<Decision> {
  Seen.of(@chief.send(Server.progress.of_contest(@id)).decision)
}

pub fn Cup.advance(self) { @chief.send(Server.progress.advance(@id, @decision())) }

pub fn Cup.mark_demonstration(self, examiner: Actor, mark: Mark) {
  examiner.client.send(Server.demonstration.enter_mark(@id, mark))
}

pub fn Cup.set_true_mark(self, mark: Mark) {
  _ = @chief.send(Server.demonstration.set_true_mark(@id, Edit.of<Mark?>(none, mark)))
}

// ## Marking

pub const lapse = SheetForm { mark: 90, missed_steps: ["Checks identity"] }

// How the screens show its step after a retake.
pub const kept_lapse = "Missed on an earlier attempt: Checks identity"

pub fn Cup.turn(self, student: Actor, station_id: Str) -> Turn {
  Turn { contest_id: @id, student_id: student.id, station_id }
}

pub fn Cup.marking(
  self,
  student: Actor,
  station_id: Str,
  mark: Mark,
  missed: List<Text> = [],
  retakes: Int = 0,
) -> ExportCall<SheetForm?> {
  sheet = SheetForm { mark, missed_steps: missed }
  Server.marking.save(@turn(student, station_id), Edit.of<SheetForm?>(none, sheet), retakes)
}

pub fn Cup.mark(
  self,
  examiner: Actor,
  student: Actor,
  station_id: Str,
  mark: Mark,
  missed: List<Text> = [],
  retakes: Int = 0,
) {
  _ = examiner.client.send(@marking(student, station_id, mark, missed, retakes))
}

// What someone saw who is striking out this examiner's mark.
pub fn Actor.seen_giving(self, sheet: SheetForm) -> Seen<GivenMark> {
  Seen.of(GivenMark { examiner_id: @id, sheet })
}

// The performance as the chief's screen now shows it.
pub fn seen_performance(chief: TestClient, turn: Turn) -> Seen<ShownPerformance> {
  lines = chief.send(Server.standings.of_student(turn.contest_id, turn.student_id)).lines
  line = lines.first_where(it => it.station_id == turn.station_id) else panic("each has a line")
  marks = List.filled_by(line.markers.size, i => {
    AdjustedMark { raw, missed_steps, feedback, .. } = line.score.marks[i]
    GivenMark {
      examiner_id: line.markers[i].id,
      sheet: SheetForm { mark: raw, missed_steps, feedback },
    }
  })

  Seen.of(ShownPerformance { retakes: line.retakes, marks })
}

// ## Corrections, which are all at the injection

pub fn Cup.correct(self, examiner: Actor, student: Actor, was: SheetForm, now: SheetForm) {
  change = Edit.of<SheetForm?>(was, now)
  _ = examiner.client.send(Server.marking.save(@turn(student, @injection), change))
}

// Whoever sends this has seen that sheet as the examiner's.
pub fn Cup.striking_out(
  self,
  examiner: Actor,
  student: Actor,
  sheet: SheetForm,
  grounds: Grounds? = none,
  reason: Reason = "The dummy broke",
) -> ExportCall<()> {
  turn = @turn(student, @injection)
  Server.corrections.strike_out(turn, examiner.seen_giving(sheet), reason, grounds)
}

// Goes as far as the page allows. A choice that isn't offered isn't made.
pub fn press_strike_out(tab: BrowserTab, choice: Str) {
  tab.click("Strike out this mark")
  if not tab.is_visible("Reason") { return }
  if tab.is_visible(choice) { tab.click(choice) }
  tab.type("Reason", "The dummy broke")
  tab.click("Strike out")
}

pub fn Cup.retaking(self, student: Actor) -> ExportCall<()> {
  turn = @turn(student, @injection)
  Server.corrections.order_retake(turn, seen_performance(@chief, turn), "The dummy broke")
}

// ## Reading what came of it

pub fn Cup.open(self, client: TestClient, path: Str = "") -> BrowserTab {
  client.open_tab("/contests/{@id}{path}")
}

// At the injection.
pub fn Cup.open_sheet(self, examiner: Actor, student: Actor) -> BrowserTab {
  @open(examiner.client, "/marking/{@injection}/{student.id}")
}

// Each student's place, name, raw total and adjusted total, best first. No place is 0.
pub fn Cup.places(self) -> List<Text> {
  @chief.send(Server.standings.list(@id)).students.map(it => {
    averages = it.lines.filter_map(line => line.score.averages)
    (raw, adjusted) = (averages.sum(one => one.raw), averages.sum(one => one.adjusted))
    "{it.place else 0} {it.student.name} {shown(raw)} {shown(adjusted)}"
  })
}

pub fn Cup.kept_against(self, student: Actor) -> List<Text> {
  kept = @chief.send(Server.standings.of_student(@id, student.id)).kept
  kept.flat_map(it => copy it.miss.steps)
}

// As the chief's screen has them, with the newest first.
pub fn Cup.log_lines(self) -> List<Text> {
  @open(@chief, "/standings").texts(css(".corrections li p"))
}

// The cells of a table's column, which is counted from 1.
pub fn column(tab: BrowserTab, number: Int) -> List<Text> {
  tab.texts(css("tbody td:nth-child({number})"))
}
