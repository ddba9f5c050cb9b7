// The chief's table of every student's marks and place, which follows the marking as it happens.
import browser
import fields
import icons { Icon }
import extra/data_table { Column, DataTable }
import ../../share/bidi { isolated }
import ../../share/points { shown }
import ../../src/contests
import ../../src/corrections
import ../../src/standings { Heading, Line, Standing }
import ./contest_frame { ContestFrame }
import ./layout { StudentNumber }
import ./log_view { CorrectionLog }
import ./safety { SafetyBadge, count_missed_in, steps_in_line }
import ./score_card { Alerts, has_alerts, total_of }
import ./spreadsheet

// What the table sorts and searches by.
data Row { id: Text, place: Int?, name: Text, number: Int, raw: Int, adjusted: Int, missed: Int }
Row is fields.Fields

fn Row.new(standing: Standing) -> Row {
  Standing { student, lines, place, .. } = standing
  total = total_of(lines.map(line => copy line.score))
  Row {
    id: student.id,
    place,
    name: student.name,
    number: student.number,
    raw: total.raw,
    adjusted: total.adjusted,
    missed: count_missed_in(standing),
  }
}

fn columns_for(stations: [Heading]) -> List<Column> {
  var columns: List<Column> = [
    data_table.column("place", "Place", searchable: false),
    data_table.column("name", "Student", cell_class: "card-top", also_shows: ["number"]),
    data_table.column("missed", "Safety", cell_class: "wrap", searchable: false),
  ]

  for station in stations {
    columns.push(
      data_table.column(
        station.id,
        station.title,
        numeric: true,
        cell_class: "wide-only",
        has_data: false,
      )
    )
  }

  columns.push(data_table.column("raw", "Raw", searchable: false))
  columns.push(data_table.column("adjusted", "Adjusted", searchable: false))
  columns
}

view StandingsScreen(
  id: Text,
  edit log_cursor: Text = "",
) at "/contests/{id}/standings" in ContestFrame {
  live standings = await Server.standings.list(id)
  live contest = await Server.contests.one(id)
  live log = await Server.corrections.log(id, @log_cursor)
  live by_id = Map.of(@standings.students, it => (it.student.id, it))
  live rows = @standings.students.map(it => Row(it))
  live columns = columns_for(@standings.stations)
  live table = data_table.table(@rows, row => row.id, @columns, default_sort: "place")

  <hgroup>
    <h2>
      if @contest.stage is :released { "Final standings" } else { "Provisional standings" }
    </h2>
    <p>
      "Each station shows the raw mark, and then the adjusted one, averaged if several examiners mark there. A triangle shows how many places adjusting has moved a student."
    </p>
  </hgroup>
  <DataTable table={@table} label="Standings" class="standings" empty="Nobody has entered yet.">
    view buttons() {
      <button
        on.click={Files.download(File([spreadsheet.of_standings(@standings)], "standings.csv"))}
      >
        <Icon name={icons.download}/>"Download"
      </button>
    }
    view cell(row, field) {
      standing = @by_id.get(row.id) else return
      match field {
        "place" => <Place standing={standing}/>
        "name" => <StudentLink contest_id={id} row={row}/>
        "missed" => <Safety standing={standing} missed={row.missed}/>
        "raw" => "{shown(row.raw)}"
        "adjusted" => <strong>{shown(row.adjusted)}</strong>
        else => if standing.lines.first_where(it => it.station_id == field) is some(line) {
          <StationCell line={line}/>
        }
      }
    }
  </DataTable>
  <CorrectionLog log={@log} cursor={edit @log_cursor}/>
}

view StudentLink(contest_id: Str, row: Row) {
  <span class="person">
    <a class="row-link" href="/contests/{contest_id}/standings/{row.id}"><b>{row.name}</b></a>
    <StudentNumber number={row.number}/>
  </span>
}

view StationCell(line: Line) {
  if line.score.averages is some(averages) {
    <span><span class="muted">"{shown(averages.raw)} → "</span>{shown(averages.adjusted)}</span>
  }
  if has_alerts(line) { <div class="alerts"><Alerts line={line}/></div> }
}

view Safety(standing: Standing, missed: Int) {
  <div>
    if missed > 0 or standing.lines.any(line => not line.markers.is_empty()) {
      <SafetyBadge missed={missed}/>
    }
    // A phone doesn't show the stations' columns.
    for line in standing.lines if has_alerts(line) {
      <div class="narrow-only">
        <small>{line.score.station}</small><div class="alerts"><Alerts line={line}/></div>
      </div>
    }
    for line in standing.kept {
      <small class="earlier">
        "Missed on an earlier attempt: {steps_in_line(line.miss.steps)} ({isolated(line.miss.station)})"
      </small>
    }
  </div>
}

view Place(standing: Standing) {
  if standing.place is some(place) {
    gained = (standing.raw_place else place) - place
    <span class="placing">
      <span class="place place-{place}">"{place}"</span>
      if gained > 0 { <small class="success">"▲{gained}"</small> }
      if gained < 0 { <small class="muted">"▼{gained.abs()}"</small> }
    </span>
  } else {
    <small class="muted">
      if standing.student.is_withdrawn { "Withdrawn" } else { "Not finished" }
    </small>
  }
}
