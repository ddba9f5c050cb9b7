// The released results. Each student gets a private copy of their own, so that showing it reads
// nobody else's marks, and no later version of this program can change it.
import server/backend { User }
import server/private_rows { Private }
import ./access { Viewer }
import ./fairness
import ./prizes
import ./rows { Placing, Prize, Report, Winner }
import ./rules
import ./standings { Standing }
import ./state { State }
import ./students { Student }

pub data PodiumPlace { place: Int, name: Text, number: Int }
pub data PrizeWinner { name: Text, number: Int }
pub data PrizeView { station: Text, winners: List<PrizeWinner>, is_mine: Bool }
pub data Results { mine: Report?, podium: List<PodiumPlace>, prizes: List<PrizeView> }

// This is empty until the release.
export query of_contest(user: User, db: State, contest_id: Text) -> Results {
  spec saved = db.reports.row((contest_id, user.id))
  spec is_released = db.contests.row(contest_id)?.stage is some(:released)
  claim if db.contests.has(contest_id)
      and db.parts.row((contest_id, user.id)) is some(:student(_)) {
    succeeds
  }

  claim if succeeds {
    if is_released and saved?.owner == user.id {
      result.mine == access.inside(saved)
    } else {
      result.mine is none
    }
  }

  claim if succeeds {
    result.podium.map(it => (it.place, it.name)) == (db.podiums.row(contest_id) else []).map(
      it => (it.place, rules.name_in(db, contest_id, it.student_id))
    )
  }

  claim if succeeds {
    every i, winner in db.podiums.row(contest_id) else [] {
      db.parts.row((contest_id, winner.student_id)) is some(:student(entry))
        and result.podium[i].number == entry.number
    }
  }

  claim if succeeds and not is_released { result.prizes.is_empty() }
  claim if succeeds and is_released {
    saved_prizes = db.prizes.row(contest_id) else []
    result.prizes.size == saved_prizes.size and every i, prize in saved_prizes {
      is_view_of(result.prizes[i], prize, db, contest_id, user.id)
    }
  }

  viewer = access.viewer(db, user, contest_id)
  podium = access.podium(db, viewer).map(winner => shown(db, contest_id, winner))
  awarded = access.prizes(db, viewer).map(prize => shown_prize(db, viewer, prize))
  Results { mine: access.own_report(db, viewer), podium, prizes: awarded }
}

spec fn is_view_of(
  sent: PrizeView,
  prize: Prize,
  db: State,
  contest_id: Str,
  asker_id: Str,
) -> Bool {
  db.stations.row((contest_id, prize.station_id))?.title == sent.station
    and sent.is_mine == prize.student_ids.has(asker_id)
    and sent.winners.size == prize.student_ids.size
    and every i, id in prize.student_ids {
      db.parts.row((contest_id, id)) is some(:student(entry))
        and sent.winners[i].number == entry.number
        and sent.winners[i].name == rules.name_in(db, contest_id, id)
    }
}

fn shown(db: State, contest_id: Str, winner: Winner) -> PodiumPlace {
  student = entrant(db, contest_id, winner.student_id)
  PodiumPlace { place: winner.place, name: student.name, number: student.number }
}

fn shown_prize(db: State, viewer: Viewer, prize: Prize) -> PrizeView {
  contest_id = viewer.contest_id
  station = db.stations.get((contest_id, prize.station_id)) else panic("stations are fixed")
  PrizeView {
    station: station.title,
    winners: prize.student_ids.map(id => {
      student = entrant(db, contest_id, id)
      PrizeWinner { name: student.name, number: student.number }
    }),
    is_mine: prize.student_ids.has(viewer.id),
  }
}

fn entrant(db: State, contest_id: Str, id: Str) -> Student {
  students.find(db, contest_id, id) catch _ { panic("entries are final") }
}

pub fn release(edit db: State, chief: Viewer) {
  proved require db.contests.row(chief.contest_id) == chief.contest
  claim succeeds == chief.is_chief()
  claim if succeeds {
    fairness.are_fair_results(
      db.reports,
      db.podiums.row(chief.contest_id),
      old db,
      chief.contest_id,
    )
  }

  claim if succeeds {
    fairness.are_fair_prizes(db.prizes.row(chief.contest_id), old db, chief.contest_id)
  }

  claim db.prizes.differs_only_at((old db).prizes, chief.contest_id)
  claim has_only_new_reports_for(chief.contest_id, db, old db)
  claim every id: Text {
    id == chief.contest_id or db.podiums.row(id) == (old db).podiums.row(id)
  }

  contest_id = chief.contest_id
  everyone = standings.of_contest(db, chief).students
  db.prizes.put(contest_id, prizes.award(db, contest_id, everyone))
  db.podiums.put(contest_id, winners(everyone))
  for done, standing in everyone {
    invariant has_only_new_reports_for(contest_id, db, old db)
    invariant every it in everyone[..done] {
      fairness.has_report(db.reports, contest_id, it, everyone)
    }

    id = standing.student.id
    db.reports.put((contest_id, id), Private(id, report_for(standing, everyone)))
  }
}

spec fn has_only_new_reports_for(contest_id: Str, after: State, before: State) -> Bool {
  every key: (Text, Text) {
    identical(after.reports.row(key), before.reports.row(key))
      or (key.0 == contest_id and before.parts.row(key) is some(:student(_)))
  }
}

fn report_for(standing: Standing, everyone: [Standing]) -> Report {
  claim fairness.is_report_of(result, standing, everyone)

  placing = standing.place.map(place => Placing {
    place,
    out_of: everyone.count(it => it.place is not none),
    is_tied: everyone.count(it => it.place == place) > 1,
  })

  Report {
    placing,
    scores: standing.lines.filter(line => line.score.marks.size > 0).map(line => copy line.score),
    earlier_misses: standing.kept.map(line => copy line.miss),
  }
}

fn winners(everyone: [Standing]) -> List<Winner> {
  claim fairness.is_podium_of(result, everyone)

  everyone.filter_map(standing => {
    place = try standing.place
    if place <= 3 { some(Winner { place, student_id: standing.student.id }) } else { none }
  })
}
