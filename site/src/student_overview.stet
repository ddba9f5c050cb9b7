// What a contest's overview tells a student.
import icons
import ../../src/contests { ContestView }
import ../../src/rows { Entry }
import ../../src/students
import ./notice { Notice }

pub view Invitation(contest: ContestView) {
  if contest.stage.has_opened_stations() {
    <Notice icon={icons.lock} title="Entries have closed" text="You aren't in this contest."/>
  } else {
    <Notice
      icon={icons.stethoscope}
      title="Entries are open"
      text="You can enter or leave until the stations open."
    >
      <button class="primary" on.click={await Server.students.enter(contest.id)}>
        "Enter this contest"
      </button>
    </Notice>
  }
}

pub view StudentOverview(contest: ContestView, entry: Entry) {
  live title = "You're number {entry.number}"

  if entry.is_withdrawn {
    <Notice
      icon={icons.user_minus}
      title="You've been withdrawn"
      text="You aren't ranked in this contest. If that's a mistake, speak to the chief examiner."
    />
  } else if not contest.stage.has_opened_stations() {
    <Notice
      icon={icons.id_card}
      title={@title}
      text="To prepare, read each station's safety steps."
    >
      <a class="button primary" href="/contests/{contest.id}/stations">"See the stations"</a>
      <button class="ghost" on.click={await Server.students.leave(contest.id)}>"Leave"</button>
    </Notice>
  }
}
