// The fields for starting a contest, and for editing one.
import editing { Draft }
import ../../src/contests { Details }
import ./layout { Field }

pub view ContestFields(edit details: Draft<Details>) {
  <Field label="Title" value={edit @details.title} required autofocus/>
  <div class="pair">
    <Field label="Date" type="date" value={edit @details.date} required/>
    <Field label="Maximum mark" inputmode="numeric" value={edit @details.maximum} required/>
  </div>
  <div>
    <label>
      "About"
      <textarea value={edit @details.about} placeholder="Where to go, and what to bring"></textarea>
    </label>
  </div>
}
