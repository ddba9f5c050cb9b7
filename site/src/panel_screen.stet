// Where a chief chooses the examiners, and posts each at their stations.
import icons { Icon }
import extra/data_table
import widgets/dialog
import ../../share/bidi { isolated }
import ../../src/contests
import ../../src/panel { Examiner, Post }
import ../../src/people
import ../../src/stations { StationView }
import ./contest_frame { ContestFrame }
import ./layout { PersonName }
import ./people_picker { PeoplePicker }

view PanelScreen(id: Text) at "/contests/{id}/panel" in ContestFrame {
  live examiners = await Server.panel.list(id)
  live contest = await Server.contests.one(id)
  live stations = await Server.stations.list(id)
  live others = await Server.people.outside(id)
  live is_open = not @contest.stage.has_opened_stations()
  live columns = [
    data_table.column("name", "Examiner", width: 260),
    data_table.column("posts", "Marks at", cell_class: "wrap", has_data: false),
    data_table.actions_column("Remove"),
  ]
  live table = data_table.table(
    @examiners,
    examiner => examiner.id,
    @columns,
    default_sort: "name",
    is_paged: false,
  )

  <hgroup>
    <h2>"Panel"</h2>
    <p>
      "Several examiners can share a station. Any of them may mark a student there, until the performance has its number of marks."
    </p>
  </hgroup>
  if @is_open {
    <PeoplePicker
      label="Choose examiners"
      button="Add to panel"
      people={@others.filter(person => person.role is not :student)}
      on.add={await Server.panel.add(id, value)}
    />
  }
  <data_table.Table table={@table} label="Examiners" empty="Nobody is on the panel yet.">
    view cell(examiner, field) {
      match field {
        "name" => <PersonName name={examiner.name}/>
        "posts" => <Posts
          contest_id={id}
          examiner={examiner}
          stations={@stations}
          is_fixed={@contest.stage is :released}
        />
        else => if @is_open { <RemoveButton contest_id={id} examiner={examiner}/> }
      }
    }
  </data_table.Table>
}

view Posts(contest_id: Str, examiner: Examiner, stations: [StationView], is_fixed: Bool) {
  <div class="row">
    if stations.is_empty() { <span class="muted">"Add a station first."</span> }
    for station in stations {
      post = Post { contest_id, examiner_id: examiner.id, station_id: station.id }
      is_saved = examiner.station_ids.has(station.id)
      <label class="tick">
        <input
          type="checkbox"
          aria-label="{examiner.name} marks at {station.form.title}"
          disabled={is_fixed}
          checked={Server.panel.set_posted.pending_for(post)?.is_posted else is_saved}
          on.change={Server.panel.set_posted(post, checked)}
        />
        {station.form.title}
      </label>
    }
  </div>
}

view RemoveButton(contest_id: Str, examiner: Examiner) {
  fn remove() {
    if await dialog.confirm("Take {isolated(examiner.name)} off the panel?", accept: "Take off") {
      await Server.panel.remove(contest_id, examiner.id)
    }
  }

  <button class="ghost icon small" aria-label="Remove {examiner.name}" on.click={await remove()}>
    <Icon name={icons.user_minus}/>
  </button>
}
