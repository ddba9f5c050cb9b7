test "a generous examiner's marks go down, and a strict one's go up" {
  expect adjust(40, gap(34, 30), 50) == 36
  expect adjust(40, gap(25, 30), 50) == 45
  expect adjust(40, gap(30, 30), 50) == 40
}

test "an adjusted mark stops at zero and at the maximum" {
  expect adjust(2, gap(34, 30), 50) == 0
  expect adjust(48, gap(25, 30), 50) == 50
}

test "an average is exact for any number of examiners" {
  expect average([86]) == 5_160 and average([86, 87]) == 5_190
  expect average([80, 80, 81]) * 2 == average([80, 80, 80]) + average([80, 80, 82])
  expect average([0, 0, 0, 1]) == 15 and average([0, 0, 0, 0, 1]) == 12
}

fn flags_for(maximum: Maximum, marks: [(Mark, List<Text>)]) -> (Bool, Bool) {
  sheets = marks.map(((adjusted, missed_steps)) => AdjustedMark {
    raw: 0,
    gap: 0,
    adjusted,
    missed_steps,
    feedback: "",
  })

  Flags { marks_differ, ticks_differ } = flags(sheets, maximum)
  (marks_differ, ticks_differ)
}

test "marks are flagged if any two differ by more than a tenth of the maximum" {
  expect flags_for(100, [(70, []), (60, [])]) == (false, false)
  expect flags_for(100, [(65, []), (60, []), (71, [])]) == (true, false)
  expect flags_for(25, [(20, []), (22, [])]) == (false, false)
  expect flags_for(25, [(23, []), (20, [])]) == (true, false)
  expect flags_for(1, []) == (false, false) and flags_for(1, [(1, ["A"])]) == (false, false)
}

test "ticks are flagged unless everyone's are the same" {
  expect flags_for(100, [(70, ["A"]), (70, ["A"])]) == (false, false)
  expect flags_for(100, [(70, ["A"]), (70, ["B"])]) == (false, true)
  expect flags_for(100, [(70, []), (70, []), (70, ["A"])]) == (false, true)
}

fn safe(total: Int) -> Score { Score { is_safe: true, total } }
fn lapsed(total: Int) -> Score { Score { is_safe: false, total } }

test "full marks with a missed safety step rank below no points at all" {
  expect places([lapsed(100), safe(0), lapsed(90), safe(60)]) == [3, 2, 4, 1]
}

test "tied students share a place, and the next is skipped" {
  expect places([safe(70), safe(90), safe(70), safe(10), lapsed(70)]) == [2, 1, 2, 4, 5]
}

test "someone comes first even if everyone missed a step, unless there's nobody" {
  expect places([lapsed(5), lapsed(6)]) == [2, 1]
  expect places([]).is_empty()
}
