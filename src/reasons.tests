// An acceptance, a retake, a clearing and a strike-out each ask for a reason in the same way.
import test_tabs { BrowserTab, css }
import server/scenarios { wait }
import ./corrections
import ./jury
import ./main { play }
import ./scene { Cup, lapse }
import ./turns { SheetForm }

with scenarios

const refusal = "Give a reason, in up to 200 characters."

fn expect_needs_reason(cup: Cup, office: BrowserTab, opener: Str, confirmer: Str) {
  logged = cup.log_lines()
  office.click(opener)
  for reason in ["   ", "x".repeat(201)] {
    office.type("Reason", reason)
    office.click(confirmer)
    expect office.texts(css("dialog[open] .field-error")) == [refusal]
  }

  office.click("Cancel")
  expect office.count(css("dialog[open]")) == 0 and cup.log_lines() == logged

  longest = "y".repeat(200)
  office.click(opener)
  office.type("Reason", longest)
  office.click(confirmer)
  lines = cup.log_lines()
  expect office.count(css("dialog[open]")) == 0
  expect lines[0].ends_with("({longest})") and lines[1..] == logged
}

test "each of a chief's corrections needs a reason of up to 200 characters, or can be cancelled"
    with test_tabs {
  set_time_limit(2m)
  play(() => {
    (cup, _) = jury.at_stations()
    cup.mark(cup.eve, cup.ann, cup.injection, lapse.mark, lapse.missed_steps)
    office = cup.open(cup.chief, "/standings/{cup.ann.id}")
    expect_needs_reason(cup, office, "Accept with fewer marks", "Accept")
    expect_needs_reason(cup, office, "Order a retake", "Order the retake")
    expect_needs_reason(cup, office, "Clear these steps", "Clear")
    cup.mark(cup.eve, cup.ann, cup.injection, 94, retakes: 1)
    wait(2s)
    expect_needs_reason(cup, office, "Strike out this mark", "Strike out")
  })
}

test "a chief presses again if a mark has changed, before their dialog opened or since"
    with test_tabs {
  set_time_limit(2m)
  (opener, confirmer) = each(
    ("Accept with fewer marks", "Accept"),
    ("Order a retake", "Order the retake"),
    ("Strike out this mark", "Strike out"),
  )

  play(() => {
    ((cup, _), is_open_first) = (jury.at_stations(), each(false, true))
    cup.mark(cup.eve, cup.ann, cup.injection, 90)
    office = cup.open(cup.chief, "/standings/{cup.ann.id}")
    if is_open_first { office.click(opener) }
    cup.correct(cup.eve, cup.ann, SheetForm { mark: 90 }, lapse)
    wait(2s)
    if not is_open_first { office.click(opener) }
    office.type("Reason", "The dummy broke")
    for entries in [1, 2] {
      office.click(confirmer)
      expect cup.chief.send(Server.corrections.log(cup.id)).entries.size == entries
      wait(2s)
    }
  })
}
