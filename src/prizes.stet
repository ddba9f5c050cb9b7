// Who is the best at each station. A prize depends on the standings, and nothing depends on it.
import ./fairness
import ./rows { Prize }
import ./scoring { Score }
import ./standings { Standing }
import ./state { State }
import ./stations

data Contender { id: Text, number: Int, score: Score }

// They're in the stations' usual order.
pub fn award(db: State, contest_id: Str, everyone: [Standing]) -> List<Prize> {
  proved require fairness.are_fair(everyone, db, contest_id)
  claim fairness.are_fair_prizes(result, db, contest_id)

  stations.of_contest(db, contest_id).map((id, _) => best_at(id, everyone))
}

// Safety comes first, as it does for a place. Those who tie share the prize.
fn best_at(station_id: Str, everyone: [Standing]) -> Prize {
  claim result.station_id == station_id and fairness.is_prize_of(result, everyone)

  contenders = everyone.filter_map(it => contender_at(station_id, it))
  best = contenders.map(it => it.score).max_by(it => (it.is_safe, it.total))

  // Nobody in the running has a better score.
  prove every it in everyone {
    if contender_at(station_id, it) is some(contender) {
      contenders.has(contender)
        and best is some(top)
        and (top.is_safe, top.total) >= (contender.score.is_safe, contender.score.total)
    }
  }

  winners = contenders.filter(it => it.score == best).sorted_by(it => it.number)

  // Each winner is one of the students, and so is the best there.
  prove every winner in winners {
    any it in everyone { contender_at(station_id, it) == winner }
  }

  prove every winner in winners {
    any it in everyone {
      it.student.id == winner.id and fairness.is_best_at(station_id, it, everyone)
    }
  }

  Prize { station_id, student_ids: winners.map(it => copy it.id) }
}

// At the release, only a withdrawn student has no place.
fn contender_at(station_id: Str, standing: Standing) -> Contender? {
  claim result?.score.total == fairness.mark_at(station_id, standing)
  claim if result is some(it) {
    it.id == standing.student.id and it.score.is_safe == fairness.is_safe(standing)
  }

  if standing.place is none { return none }
  line = try standing.lines.first_where(it => it.station_id == station_id)
  averages = try line.score.averages
  Contender {
    id: standing.student.id,
    number: standing.student.number,
    score: Score { is_safe: standing.is_safe(), total: averages.adjusted },
  }
}
