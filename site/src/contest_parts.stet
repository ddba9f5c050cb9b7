// What the list of contests and a contest's own screens both draw.
import editing { Draft }
import ../../share/stage { Stage }
import ../../src/contests { Details }
import ./layout { Field }

table tone(stage: Stage) -> Literal {
  :preparing     => ""
  :demonstration => "warning"
  :stations      => "primary"
  :released      => "success"
}

pub view StageBadge(stage: Stage) { <span class="badge {tone(stage)}">{stage.label}</span> }

pub view ContestFields(edit details: Draft<Details>) {
  <Field label="Title" value={edit @details.title} required autofocus/>
  <div class="pair">
    <Field label="Date" type="date" value={edit @details.date} required/>
    <Field label="Maximum mark" inputmode="numeric" value={edit @details.maximum} required/>
  </div>
  <div>
    <label>
      "About"
      <textarea value={edit @details.about} placeholder="Where to go, and what to bring"></textarea>
    </label>
  </div>
}
