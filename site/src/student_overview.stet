// What a contest's overview tells a student.
import icons
import ../../src/contests { ContestView }
import ../../src/marking
import ../../src/rows { Entry }
import ../../src/students
import ./notice { ChecklistItem, Notice }

pub view Invitation(contest: ContestView) {
  if contest.stage.has_opened_stations() {
    <Notice icon={icons.lock} title="Entries have closed" text="You aren't in this contest."/>
  } else {
    <Notice
      icon={icons.stethoscope}
      title="Entries are open"
      text="You can enter or leave until the stations open."
    >
      <button class="primary" on.click={await Server.students.enter(contest.id)}>
        "Enter this contest"
      </button>
    </Notice>
  }
}

pub view StudentOverview(contest: ContestView, entry: Entry) {
  live title = "You're number {entry.number}"

  if entry.is_withdrawn {
    <Notice
      icon={icons.user_minus}
      title="You've been withdrawn"
      text="You aren't ranked in this contest. If that's a mistake, speak to the chief examiner."
    />
  } else if not contest.stage.has_opened_stations() {
    <Notice
      icon={icons.id_card}
      title={@title}
      text="To prepare, read each station's safety steps."
    >
      <a class="button primary" href="/contests/{contest.id}/stations">"See the stations"</a>
      <button class="ghost" on.click={await Server.students.leave(contest.id)}>"Leave"</button>
    </Notice>
  } else if contest.stage is :stations {
    <Notice
      icon={icons.id_card}
      title={@title}
      text="Give that number at each station. You'll see your marks when the results are released."
    />
    <MyRound id={contest.id}/>
  }
}

view MyRound(id: Text) {
  live visits = Server.marking.my_round(id)

  if @visits is some(visits) {
    <div class="card stack">
      <h2>"Stations done: {visits.count(it => it.is_done)} of {visits.size}"</h2>
      <ul class="checklist">
        for visit in visits {
          <ChecklistItem text={visit.station} is_done={visit.is_done}/>
        }
      </ul>
    </div>
  }
}
