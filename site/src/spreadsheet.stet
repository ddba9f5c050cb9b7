// The standings as a CSV file, for the college's records.
import csv
import ../../share/points { shown }
import ../../src/standings { Heading, Standing, Standings }
import ./safety { count_missed_in }
import ./score_card { total_of }

pub fn of_standings(standings: Standings) -> Text {
  var sheet = csv.Writer.for_people(',')
  sheet.write_row(headings(standings.stations))
  for standing in standings.students { sheet.write_row(cells(standing, standings.stations)) }

  // Excel needs this mark to read accented names.
  "\u{feff}{sheet.take_text()}"
}

fn headings(stations: [Heading]) -> List<Text> {
  var row: List<Text> = [
    "Place", "Number", "Student", "Missed steps", "Raw total", "Adjusted total",
  ]
  for station in stations {
    row.extend(["{station.title} raw", "{station.title} adjusted"])
  }

  row
}

fn cells(standing: Standing, stations: [Heading]) -> List<Text> {
  Standing { student, lines, place, .. } = standing
  total = total_of(lines.map(line => copy line.score))
  var row: List<Text> = [
    if place is some(number) {
      "{number}"
    } else if student.is_withdrawn {
      "Withdrawn"
    } else {
      ""
    },
    "{student.number}",
    student.name,
    "{count_missed_in(standing)}",
    shown(total.raw),
    shown(total.adjusted),
  ]

  for station in stations {
    match lines.first_where(line => line.station_id == station.id)?.score.averages {
      some(averages) => row.extend([shown(averages.raw), shown(averages.adjusted)])
      none => row.extend(["", ""])
    }
  }

  row
}
