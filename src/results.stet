// The released results. Each student gets a private copy of their own, so that showing it reads
// nobody else's marks, and no later version of this program can change it.
import server/backend { User }
import server/private_rows { Private }
import ./access { Viewer }
import ./account
import ./rows { Placing, Report, Winner }
import ./standings { Standing }
import ./state { State }

pub data PodiumPlace { place: Int, name: Text }
pub data Results { mine: Report?, podium: List<PodiumPlace> }

// This is empty until the release.
export query of_contest(user: User, db: State, contest_id: Text) -> Results {
  viewer = access.viewer(db, user, contest_id)
  podium = access.podium(db, viewer).map(winner => PodiumPlace {
    place: winner.place,
    name: account.name_of(db, winner.student_id),
  })

  Results { mine: access.own_report(db, viewer), podium }
}

pub fn release(edit db: State, chief: Viewer) {
  proved require db.contests.row(chief.contest_id) == chief.contest

  contest_id = chief.contest_id
  everyone = standings.of_contest(db, chief).students
  db.podiums.put(contest_id, winners(everyone))
  for standing in everyone {
    invariant every key: (Text, Text) {
      key.0 == contest_id or identical(db.reports.row(key), (old db).reports.row(key))
    }

    id = standing.student.id
    db.reports.put((contest_id, id), Private(id, report_for(standing, everyone)))
  }
}

fn report_for(standing: Standing, everyone: [Standing]) -> Report {
  placing = standing.place.map(place => Placing {
    place,
    out_of: everyone.count(it => it.place is not none),
    is_tied: everyone.count(it => it.place == place) > 1,
  })

  Report { placing, scores: standing.lines.map(line => copy line.score) }
}

fn winners(everyone: [Standing]) -> List<Winner> {
  everyone.filter_map(standing => {
    place = try standing.place
    if place <= 3 { some(Winner { place, student_id: standing.student.id }) } else { none }
  })
}
