// How marks are adjusted and averaged, and how students are ranked.
import ../share/points { Sixtieths }
import ./rows { AdjustedMark, Mark, Maximum }

// An examiner's gap is above zero if they're generous, and below it if they're strict.
pub type Gap = Int where -1_000 <= it <= 1_000

pub fn gap(demonstration_mark: Mark, true_mark: Mark) -> Gap {
  claim true_mark + result == demonstration_mark

  demonstration_mark - true_mark
}

pub fn adjust(raw: Mark, examiner_gap: Gap, maximum: Maximum) -> Mark {
  claim 0 <= result <= maximum
  claim if 0 <= raw - examiner_gap <= maximum { result == raw - examiner_gap }
  claim if raw - examiner_gap < 0 { result == 0 }
  claim if raw - examiner_gap > maximum { result == maximum }

  (raw - examiner_gap).clamp(0, maximum)
}

// A student who does just as well as the demonstration gets its true mark, whoever examines them.
pub proof fn examiners_agree(demonstration_mark: Mark, true_mark: Mark, maximum: Maximum) {
  require true_mark <= maximum
  claim adjust(demonstration_mark, gap(demonstration_mark, true_mark), maximum) == true_mark
}

// Adjusting never reverses an examiner's own order of two students.
pub proof fn keeps_order(low: Mark, high: Mark, examiner_gap: Gap, maximum: Maximum) {
  require low <= high
  claim adjust(low, examiner_gap, maximum) <= adjust(high, examiner_gap, maximum)
}

pub fn average(marks: [Int]) -> Sixtieths {
  require 1 <= marks.size <= 5
  claim result * marks.size == marks.sum() * 60

  marks.sum() * (points.per_mark / marks.size)
}

// So an average of marks that stop at zero and at the maximum stops there too.
pub proof fn average_is_between(marks: [Int], low: Mark, high: Mark) {
  require 1 <= marks.size <= 5, every mark in marks { low <= mark <= high }
  claim low * 60 <= average(marks) <= high * 60
}

// Where the examiners of one performance disagree enough for a chief to look.
pub data Flags { marks_differ: Bool, ticks_differ: Bool }

// Ticks are saved in their station's order, so the same ones make equal lists.
pub fn flags(marks: [AdjustedMark], maximum: Maximum) -> Flags {
  Flags {
    marks_differ: marks.any(a => marks.any(b => (a.adjusted - b.adjusted) * 10 > maximum)),
    ticks_differ: marks.any(it => it.missed_steps != marks[0].missed_steps),
  }
}

// All that a student's place depends on. They're safe if they missed no safety step.
pub data Score { is_safe: Bool, total: Sixtieths }

fn Score.beats(self, other: Score) -> Bool {
  if @is_safe == other.is_safe { @total > other.total } else { @is_safe }
}

// Gives each score's place. Tied scores share one, as in 1, 2, 2, 4.
pub fn places(scores: [Score]) -> List<Int> {
  claim result.size == scores.size
  claim every place in result { 1 <= place <= scores.size }
  claim every i, score in scores { result[i] == 1 + scores.count(it => is_ahead(it, score)) }
  claim every i, a in scores {
    every j, b in scores { are_in_order(a, result[i], b, result[j]) }
  }

  scores.map(score => place_among(scores, score))
}

// This doesn't use `beats`, so that it would notice a mistake there.
spec fn is_ahead(a: Score, b: Score) -> Bool {
  (a.is_safe and not b.is_safe) or (a.is_safe == b.is_safe and a.total > b.total)
}

spec fn are_in_order(a: Score, a_place: Int, b: Score, b_place: Int) -> Bool {
  (if a.is_safe and not b.is_safe { a_place < b_place })
    and (if a.is_safe == b.is_safe and a.total > b.total { a_place < b_place })
    and (if a == b { a_place == b_place })
}

fn place_among(scores: [Score], score: Score) -> Int {
  1 + scores.count(other => other.beats(score))
}
