// Where a chief sets the true mark, and sees how far each examiner is from it.
import editing { Draft }
import extra/data_table
import widgets/dialog
import widgets/toasts
import ../../src/contests
import ../../src/demonstration { Calibration }
import ../../src/rows { Mark }
import ./contest_frame { ContestFrame }
import ./gaps { GapBar, leaning, signed }
import ./layout { Field, PersonName }

view DemonstrationScreen(id: Text) at "/contests/{id}/demonstration" in ContestFrame {
  live contest = await Server.contests.one(id)
  live marks = await Server.demonstration.of_contest(id)
  live has_panel_marked =
    not @marks.examiners.is_empty() and @marks.examiners.all(it => it.has_marked)

  <hgroup>
    <h2>"Demonstration"</h2>
    <p>
      "Examiners can't see the true mark until the results are released, and never see each other's marks."
    </p>
  </hgroup>
  if @contest.stage is :preparing {
    <p class="alert">
      "The true mark is set once the demonstration is open, and the panel has marked it."
    </p>
  } else if @contest.stage is :demonstration and @contest.my_part is some(:chief) {
    if @has_panel_marked or @marks.true_mark is not none {
      <TrueMarkForm id={id} true_mark={@marks.true_mark} maximum={@contest.details.maximum}/>
    } else {
      <p class="alert">
        "The true mark waits until every examiner has marked. You'll see their marks once it's set."
      </p>
    }
  } else if @marks.true_mark is some(true_mark) {
    <dl class="stats">
      <div><dt>"True mark"</dt><dd>"{true_mark} of {@contest.details.maximum}"</dd></div>
    </dl>
  }
  <GapTable examiners={@marks.examiners}/>
}

const closing_warning = "Nobody who hasn't marked the demonstration can then join the panel. You can correct the mark until the stations open."

view TrueMarkForm(id: Str, true_mark: Mark?, maximum: Int) {
  var draft = Draft.of(true_mark)

  // An examiner may use this device next, so what's typed isn't kept on it.
  <form
    class="card mark-form"
    data-never-store=""
    edits={edit @draft}
    key={id}
    on.submit={
      if true_mark is not none
          or await dialog.confirm("Set the true mark?", closing_warning, accept: "Set it") {
        await Server.demonstration.set_true_mark(id, form)
        toasts.show("The true mark is saved.", kind: :success)
      }
    }
  >
    <Field
      label="True mark, out of {maximum}"
      class="mark"
      inputmode="numeric"
      autocomplete="off"
      value={edit @draft}
      required
    />
    <button class="primary">"Save true mark"</button>
  </form>
}

view GapTable(examiners: List<Calibration>) {
  live widest = examiners.map(examiner => (examiner.gap else 0).abs()).max() else 0
  live columns = [
    data_table.column("name", "Examiner"),
    data_table.column("mark", "Their mark"),
    data_table.column("gap", "Gap"),
    data_table.column("bar", "Against the true mark", cell_class: "wide-only", has_data: false),
    data_table.column("adjustment", "Adjustment", numeric: true, has_data: false),
  ]
  live table = data_table.table(
    examiners,
    examiner => examiner.id,
    @columns,
    default_sort: "gap",
    is_paged: false,
  )

  <data_table.Table table={@table} label="Examiners' gaps" empty="Nobody is on the panel yet.">
    view cell(examiner, field) {
      match (field, examiner.mark, examiner.gap) {
        ("name", _, _) => <PersonName name={examiner.name}/>
        ("mark", some(mark), _) => "{mark}"
        ("mark", none, _) if examiner.has_marked => <span class="status success">"Marked"</span>
        ("mark", none, _) => <span class="status warning">"Waiting"</span>
        ("gap", _, some(gap)) => "{leaning(gap)}"
        ("bar", _, some(gap)) => <GapBar gap={gap} widest={@widest}/>
        ("adjustment", _, some(gap)) => <b>{signed(-gap)}</b>
        else => {}
      }
    }
  </data_table.Table>
}
