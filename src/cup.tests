// The contest that most scenes share. It's marked out of 50, and has two stations.
import calls { Edit, ExportCall, Seen }
import test_tabs { BrowserTab, css }
import server/scenarios { TestClient }
import ../share/roles { Role }
import ./account { signed_in }
import ./contests { details_of }
import ./corrections { GivenMark }
import ./marking { SheetForm, Turn }
import ./panel { Post }
import ./people { invited }
import ./progress { Decision }
import ./rows { Mark }
import ./stations { StationForm }
import ./students
import ./demonstration

pub data Actor { client: TestClient, id: Text }

pub fn Actor.new(name: Str, role: Role = :student) -> Actor {
  (client, id) = invited(name, role)
  Actor { client, id }
}

// Eve examines at both stations, and Sam at the injection alone. Ann, Bo and Cy are the students.
pub data Cup {
  id: Text,
  chief: TestClient,
  injection: Text,
  dressing: Text,
  eve: Actor,
  sam: Actor,
  ann: Actor,
  bo: Actor,
  cy: Actor,
}

pub fn prepared() -> Cup {
  chief = signed_in("chief")
  id = chief.send(Server.contests.start(details_of("Spring Cup")))
  injection = StationForm { title: "Injection", safety_steps: "Checks identity\nBins the needle" }
  dressing = StationForm { title: "Dressing", safety_steps: "Washes hands" }
  cup = Cup {
    id,
    chief,
    injection: chief.send(Server.stations.add(id, injection)),
    dressing: chief.send(Server.stations.add(id, dressing)),
    eve: Actor("eve", :examiner),
    sam: Actor("sam", :examiner),
    ann: Actor("ann"),
    bo: Actor("bo"),
    cy: Actor("cy"),
  }

  chief.send(Server.students.add(id, [cup.ann.id, cup.bo.id, cup.cy.id]))
  chief.send(Server.panel.add(id, [cup.eve.id, cup.sam.id]))
  cup.post(cup.eve, cup.injection)
  cup.post(cup.eve, cup.dressing)
  cup.post(cup.sam, cup.injection)
  cup
}

pub fn at_demonstration() -> Cup {
  cup = prepared()
  cup.advance()
  cup
}

pub fn at_stations() -> Cup {
  cup = at_demonstration()
  cup.finish_demonstration()
  cup.advance()
  cup
}

pub fn fully_marked() -> Cup {
  cup = at_stations()
  cup.mark_everyone()
  cup
}

// Eve is generous by 4, and Sam is strict by 5.
pub fn Cup.finish_demonstration(self) {
  @mark_demonstration(@eve, 34)
  @mark_demonstration(@sam, 25)
  @set_true_mark(30)
}

// Ann's raw marks beat Bo's, but his adjusted marks beat hers. Cy has the most points, with one
// mark that stops at the maximum, but missed a safety step.
pub fn Cup.mark_everyone(self) {
  @mark(@eve, @ann, @injection, 42)
  @mark(@eve, @ann, @dressing, 33)
  @mark(@sam, @bo, @injection, 37)
  @mark(@eve, @bo, @dressing, 31)
  @mark(@sam, @cy, @injection, 48)
  @mark(@eve, @cy, @dressing, 49, missed: ["Washes hands"])
}

pub fn Cup.decision(self) -> Seen<Decision> {
  Seen.of(@chief.send(Server.progress.of_contest(@id)).decision)
}

pub fn Cup.advance(self) { @chief.send(Server.progress.advance(@id, @decision())) }

pub fn Cup.post(self, examiner: Actor, station_id: Str, is_posted: Bool = true) {
  post = Post { contest_id: @id, examiner_id: examiner.id, station_id }
  @chief.send(Server.panel.set_posted(post, is_posted))
}

pub fn Cup.set_true_mark(self, mark: Mark) {
  _ = @chief.send(Server.demonstration.set_true_mark(@id, Edit.of<Mark?>(none, mark)))
}

pub fn Cup.mark_demonstration(self, examiner: Actor, mark: Mark) {
  examiner.client.send(Server.demonstration.enter_mark(@id, mark))
}

pub fn Cup.turn(self, student: Actor, station_id: Str) -> Turn {
  Turn { contest_id: @id, student_id: student.id, station_id }
}

pub fn Cup.marking(
  self,
  student: Actor,
  station_id: Str,
  mark: Mark,
  missed: List<Text> = [],
  retakes: Int = 0,
) -> ExportCall<SheetForm?> {
  sheet = SheetForm { mark, missed_steps: missed }
  Server.marking.save(@turn(student, station_id), Edit.of<SheetForm?>(none, sheet), retakes)
}

pub fn Cup.mark(
  self,
  examiner: Actor,
  student: Actor,
  station_id: Str,
  mark: Mark,
  missed: List<Text> = [],
  retakes: Int = 0,
) {
  _ = examiner.client.send(@marking(student, station_id, mark, missed, retakes))
}

// What someone saw who is striking out this examiner's mark.
pub fn Actor.seen_giving(self, sheet: SheetForm) -> Seen<GivenMark> {
  Seen.of(GivenMark { examiner_id: @id, sheet })
}

pub fn Cup.open(self, client: TestClient, path: Str = "") -> BrowserTab {
  client.open_tab("/contests/{@id}{path}")
}

// The cells of a table's column, which is counted from 1.
pub fn column(tab: BrowserTab, number: Int) -> List<Text> {
  tab.texts(css("tbody td:nth-child({number})"))
}
