// A contest's stations and their safety steps, which its chief can change until they open.
import calls
import editing { Draft }
import icons { Icon }
import widgets/dialog
import ../../share/bidi { isolated }
import ../../src/contests
import ../../src/stations { StationForm, StationView }
import ./contest_frame { ContestFrame }
import ./layout { Field }

view StationsScreen(id: Text) at "/contests/{id}/stations" in ContestFrame {
  live contest = await Server.contests.one(id)
  live stations = await Server.stations.list(id)
  live may_edit = @contest.my_part is some(:chief) and not @contest.stage.has_opened_stations()
  var is_adding = false

  <header>
    <hgroup><h2>"Stations"</h2><p>"Each student performs once at every station."</p></hgroup>
    if @may_edit {
      <button class="primary" on.click={@is_adding = true}>
        <Icon name={icons.plus}/>"New station"
      </button>
    }
  </header>
  if @stations.is_empty() { <p class="empty">"There are no stations yet."</p> }
  <ol class="cards">
    for i, station in @stations {
      <StationCard number={i + 1} station={station.form}>
        if @may_edit { <StationButtons contest_id={id} station={station}/> }
      </StationCard>
    }
  </ol>
  if @is_adding {
    <NewStationDialog contest_id={id} on.close={@is_adding = false}/>
  }
}

view StationCard(number: Int, station: StationForm, children: view()) {
  <li class="card stack">
    <div class="row"><span class="eyebrow">"Station {number}"</span> children()</div>
    <h3>{station.title}</h3>
    if not station.task.is_blank() { <p class="prose muted">{station.task}</p> }
    if station.examiners > 1 {
      <p class="muted">"{station.examiners} examiners mark each performance."</p>
    }
    <ul class="safety-steps" aria-label="Safety steps">
      for step in station.safety_steps.lines() {
        <li><Icon name={icons.shield_check}/>{step}</li>
      }
    </ul>
  </li>
}

view StationButtons(contest_id: Str, station: StationView) {
  live title = station.form.title
  live decision = calls.deciding_on(station)
  var is_editing = false

  fn remove() {
    if await dialog.confirm("Remove {isolated(@title)}?", accept: "Remove", is_destructive: true) {
      await Server.stations.remove(contest_id, @decision.seen)
    }
  }

  <button class="ghost icon small end" aria-label="Edit {@title}" on.click={@is_editing = true}>
    <Icon name={icons.pencil}/>
  </button>
  <button class="ghost icon small" aria-label="Remove {@title}" on.click={await remove()}>
    <Icon name={icons.trash}/>
  </button>
  if @is_editing {
    <StationEditor contest_id={contest_id} station={station} on.close={@is_editing = false}/>
  }
}

view NewStationDialog(contest_id: Str, on.close) {
  var draft = Draft<StationForm>.blank()

  <dialog.Dialog aria-label="Add a station" on.close={on.close()}>
    <form
      edits={edit @draft}
      key={contest_id}
      on.submit={
        _ = await Server.stations.add(contest_id, form)
        on.close()
      }
    >
      <h2>"Add a station"</h2>
      <StationFields station={edit @draft} on.cancel={on.close()}/>
    </form>
  </dialog.Dialog>
}

view StationEditor(contest_id: Str, station: StationView, on.close) {
  var draft = Draft.of(station.form)

  <dialog.Dialog aria-label="Edit station" on.close={on.close()}>
    <form
      edits={edit @draft}
      key={station.id}
      on.submit={
        await Server.stations.update(contest_id, station.id, form)
        on.close()
      }
    >
      <h2>"Edit station"</h2>
      <StationFields station={edit @draft} on.cancel={on.close()}/>
    </form>
  </dialog.Dialog>
}

view StationFields(edit station: Draft<StationForm>, on.cancel) {
  <Field label="Title" value={edit @station.title} required autofocus/>
  <div><label>"The student's task" <textarea value={edit @station.task}></textarea></label></div>
  <div>
    <label>
      "Safety steps, one on each line"
      <textarea
        value={edit @station.safety_steps}
        placeholder="Confirms the patient's identity"
      ></textarea>
    </label>
  </div>
  <Field
    label="Examiners per performance"
    inputmode="numeric"
    autocomplete="off"
    value={edit @station.examiners}
    required
  />
  <footer>
    <button class="primary">"Save"</button>
    <button type="button" on.click={on.cancel()}>"Cancel"</button>
  </footer>
}
