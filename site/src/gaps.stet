// An examiner's gap, in words and as a picture.

pub fn signed(number: Int) -> Text {
  if number > 0 { "+{number}" } else if number < 0 { "−{number.abs()}" } else { "0" }
}

pub fn leaning(gap: Int) -> Text {
  if gap > 0 { "Generous by {gap}" } else if gap < 0 { "Strict by {gap.abs()}" } else { "Spot on" }
}

// The line down the middle is the true mark. A gap as wide as `widest` reaches the edge.
pub view GapBar(gap: Int, widest: Int) {
  <div class="gap-track" aria-hidden="true">
    <div
      class={if gap < 0 { "strict" } else { "generous" }}
      style.width="{gap.abs() * 50 / max(widest, 1)}%"
    ></div>
  </div>
}
