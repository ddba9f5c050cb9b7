// Averages and totals are counted in sixtieths of a mark. Every number of examiners from 1 to 5
// divides 60, so they're exact.
pub const per_mark = 60

pub type Sixtieths = Int

// This rounds to two decimals, and drops any zeros at their end.
pub fn shown(points: Sixtieths) -> Text {
  require points >= 0

  hundredths = (points * 100 + per_mark / 2) / per_mark
  (whole, rest) = (hundredths / 100, hundredths % 100)
  if rest == 0 { return "{whole}" }
  if rest % 10 == 0 { "{whole}.{rest / 10}" } else { "{whole}.{rest.zero_pad(2)}" }
}

test shown {
  0      => "0"
  1      => "0.02"
  59     => "0.98"
  4_820  => "80.33"
  4_840  => "80.67"
  4_815  => "80.25"
  5_160  => "86"
  5_190  => "86.5"
  60_000 => "1000"
}
