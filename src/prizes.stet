// Who is the best at each station. A prize depends on the standings, and nothing depends on it.
import ./rows { Prize }
import ./scoring { Score }
import ./standings { Standing }

data Contender { id: Text, number: Int, score: Score }

// Safety comes first, as it does for a place. Those who tie share the prize.
pub fn award(station_id: Str, everyone: [Standing]) -> Prize {
  contenders = everyone.filter_map(it => contender_at(station_id, it))
  best = contenders.map(it => it.score).max_by(it => (it.is_safe, it.total))
  winners = contenders.filter(it => it.score == best).sorted_by(it => it.number)
  Prize { station_id, student_ids: winners.map(it => copy it.id) }
}

// At the release, only a withdrawn student has no place.
fn contender_at(station_id: Str, standing: Standing) -> Contender? {
  if standing.place is none { return none }
  line = try standing.lines.first_where(it => it.station_id == station_id)
  averages = try line.score.averages
  Contender {
    id: standing.student.id,
    number: standing.student.number,
    score: Score { is_safe: standing.is_safe(), total: averages.adjusted },
  }
}
