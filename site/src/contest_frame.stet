// The heading and the links that go around each of a contest's screens.
import calls
import editing { Draft }
import icons { Icon }
import locale
import router
import widgets/dialog
import widgets/menus
import ../../share/bidi { isolated }
import ../../share/section { Section }
import ../../share/stage { Stage }
import ../../src/contests { ContestView }
import ./contest_fields { ContestFields }
import ./layout { Shell }

pub view ContestFrame(id: Text, children: view()) at "/contests/{id}" in Shell {
  live contest = await Server.contests.one(id)
  live details = @contest.details
  live is_chief = @contest.my_part is some(:chief)
  live current = Section.from_name(router.segments().get(2) else "")

  <title>{@details.title}</title>
  <header class="banner">
    <hgroup>
      <h1>{@details.title}</h1>
      <p>"{locale.date(@details.date, :full)} · Marked out of {@details.maximum}"</p>
    </hgroup>
    if @is_chief { <ContestMenu contest={@contest}/> }
    <Stages current={@contest.stage}/>
  </header>
  <nav class="sections" aria-label="Contest">
    <a href="/contests/{id}" aria-current={if @current is none { "page" }}>
      "Overview"
    </a>
    for section in Section.all if @is_chief or not section.is_for_chiefs {
      <a href="/contests/{id}/{section.name}" aria-current={if @current == section { "page" }}>
        {section.label}
      </a>
    }
  </nav>
  children()
}

view Stages(current: Stage) {
  <ol class="stages" aria-label="Stages">
    for stage in Stage.all {
      <li class.reached={Int(stage) <= Int(current)} aria-current={if stage == current { "step" }}>
        {stage.label}
      </li>
    }
  </ol>
}

view ContestMenu(contest: ContestView) {
  live decision = calls.deciding_on(contest.details)
  var is_editing = false

  fn delete() {
    question = "Delete {isolated(contest.details.title)}?"
    detail = "Its stations, panel and entries go with it."
    if await dialog.confirm(question, detail, accept: "Delete", is_destructive: true) {
      await Server.contests.delete(contest.id, @decision.seen)
      router.push("/")
    }
  }

  <menus.Menu class="ghost icon" aria-label="Contest menu">
    view label() { <Icon name={icons.ellipsis}/> }
    <menus.MenuItem on.click={@is_editing = true}>"Edit details"</menus.MenuItem>
    if contest.stage is :preparing {
      <menus.MenuItem on.click={await delete()}>"Delete contest"</menus.MenuItem>
    }
  </menus.Menu>
  if @is_editing {
    <ContestEditor contest={contest} on.close={@is_editing = false}/>
  }
}

view ContestEditor(contest: ContestView, on.close) {
  var draft = Draft.of(contest.details)

  <dialog.Dialog aria-label="Edit details" on.close={on.close()}>
    <form
      edits={edit @draft}
      key={contest.id}
      on.submit={
        await Server.contests.update(contest.id, form)
        on.close()
      }
    >
      <h2>"Edit details"</h2>
      <ContestFields details={edit @draft}/>
      <footer>
        <button class="primary">"Save"</button>
        <button type="button" on.click={on.close()}>"Cancel"</button>
      </footer>
    </form>
  </dialog.Dialog>
}
