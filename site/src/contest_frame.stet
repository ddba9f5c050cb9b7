// The heading and the links that go around each of a contest's screens.
import calls
import editing { Draft }
import icons { Icon }
import locale
import router
import widgets/dialog
import widgets/menus
import ../../src/contests { ContestView }
import ./contest_parts { ContestFields, StageBadge }
import ./layout { Shell }

pub view ContestFrame(id: Text, children: view()) at "/contests/{id}" in Shell {
  live contest = await Server.contests.one(id)
  live details = @contest.details
  live is_chief = @contest.my_part is some(:chief)

  <title>{@details.title}</title>
  <header>
    <hgroup>
      <h1>{@details.title}</h1>
      <p>"{locale.date(@details.date, :full)} · Marked out of {@details.maximum}"</p>
    </hgroup>
    <StageBadge stage={@contest.stage}/>
    if @is_chief { <ContestMenu contest={@contest}/> }
  </header>
  <nav class="sections" aria-label="Contest">
    <a href="/contests/{id}" aria-current={current("")}>"Overview"</a>
    <a href="/contests/{id}/stations" aria-current={current("stations")}>"Stations"</a>
    if @is_chief {
      <a href="/contests/{id}/panel" aria-current={current("panel")}>"Panel"</a>
      <a href="/contests/{id}/students" aria-current={current("students")}>"Students"</a>
      <a href="/contests/{id}/demonstration" aria-current={current("demonstration")}>
        "Demonstration"
      </a>
    }
  </nav>
  children()
}

fn current(section: Str) -> Literal? {
  if (router.segments().get(2) else "") == section { "page" } else { none }
}

view ContestMenu(contest: ContestView) {
  live decision = calls.deciding_on(contest.details)
  var is_editing = false

  fn delete() {
    question = "Delete {contest.details.title}?"
    detail = "Its stations, panel and entries go with it."
    if await dialog.confirm(question, detail, accept: "Delete", is_destructive: true) {
      await Server.contests.delete(contest.id, @decision.seen)
      router.push("/")
    }
  }

  <menus.Menu class="ghost icon" aria-label="Contest menu">
    view label() { <Icon name={icons.ellipsis}/> }
    <menus.MenuItem on.click={@is_editing = true}>"Edit details"</menus.MenuItem>
    if contest.stage is :preparing {
      <menus.MenuItem on.click={await delete()}>"Delete contest"</menus.MenuItem>
    }
  </menus.Menu>
  if @is_editing {
    <ContestEditor contest={contest} on.close={@is_editing = false}/>
  }
}

view ContestEditor(contest: ContestView, on.close) {
  var draft = Draft.of(contest.details)

  <dialog.Dialog aria-label="Edit details" on.close={on.close()}>
    <form
      edits={edit @draft}
      key={contest.id}
      on.submit={
        await Server.contests.update(contest.id, form)
        on.close()
      }
    >
      <h2>"Edit details"</h2>
      <ContestFields details={edit @draft}/>
      <footer>
        <button class="primary">"Save"</button>
        <button type="button" on.click={on.close()}>"Cancel"</button>
      </footer>
    </form>
  </dialog.Dialog>
}
