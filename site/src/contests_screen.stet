// The first screen, which lists the contests.
import editing { Draft }
import icons { Icon }
import locale
import router
import widgets/dialog
import ../../share/stage { Stage }
import ../../src/contests { ContestView, Details }
import ./contest_fields { ContestFields }
import ./layout { Shell }
import ../../src/account

view ContestsScreen() at "/" in Shell {
  live contests = await Server.contests.list()
  live me = await Server.account.me()
  var is_adding = false

  <title>"Contests"</title>
  <header>
    <hgroup>
      <h1>"Contests"</h1>
      <p>"Practical skills, with every mark corrected for strict and generous examiners."</p>
    </hgroup>
    if @me.role is :chief {
      <button class="primary" on.click={@is_adding = true}>
        <Icon name={icons.plus}/>"New contest"
      </button>
    }
  </header>
  if @contests.is_empty() {
    <p class="empty">"There are no contests yet. A chief examiner can start one."</p>
  }
  <ul class="cards">
    for contest in @contests { <ContestCard contest={contest}/> }
  </ul>
  if @is_adding { <NewContestDialog on.close={@is_adding = false}/> }
}

view ContestCard(contest: ContestView) {
  <li class="card stack link-card">
    <div class="row">
      <StageBadge stage={contest.stage}/>
      <small class="muted end">{locale.date(contest.details.date)}</small>
    </div>
    <h2><a href="/contests/{contest.id}">{contest.details.title}</a></h2>
    <p class="muted">
      match contest.my_part {
        some(:chief) => "You're a chief examiner."
        some(:examiner) => "You're on the panel."
        some(:student(entry)) if entry.is_withdrawn => "You've been withdrawn."
        some(:student(entry)) => "You're entered as number {entry.number}."
        none if not contest.stage.has_opened_stations() => "Entries are open to students."
        none => "You aren't taking part."
      }
    </p>
  </li>
}

table tone(stage: Stage) -> Literal {
  :preparing     => ""
  :demonstration => "warning"
  :stations      => "primary"
  :released      => "success"
}

view StageBadge(stage: Stage) { <span class="badge {tone(stage)}">{stage.label}</span> }

view NewContestDialog(on.close) {
  var draft = Draft<Details>.blank()

  <dialog.Dialog aria-label="New contest" on.close={on.close()}>
    <form
      edits={edit @draft}
      key={1}
      on.submit={
        id = await Server.contests.start(form)
        router.push("/contests/{id}")
      }
    >
      <h2>"New contest"</h2>
      <ContestFields details={edit @draft}/>
      <footer>
        <button class="primary">"Create contest"</button>
        <button type="button" on.click={on.close()}>"Cancel"</button>
      </footer>
    </form>
  </dialog.Dialog>
}
