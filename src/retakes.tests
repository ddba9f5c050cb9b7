import server/scenarios
import ./corrections
import ./cup { Cup }
import ./heat
import ./main { play }
import ./marking { SheetForm }
import ./standings

with scenarios

const lapse = SheetForm { mark: 90, missed_steps: ["Checks identity"] }

// Eve has given Ann 90 with the step missed, and Bo 60.
fn after_anns_lapse() -> Cup {
  cup = heat.at_stations()
  cup.mark(cup.eve, cup.ann, cup.injection, lapse.mark, lapse.missed_steps)
  cup.mark(cup.eve, cup.bo, cup.injection, 60)
  cup
}

fn places(cup: Cup) -> List<Text> {
  cup.chief.send(Server.standings.list(cup.id)).students.map(it => {
    "{it.place else 0} {it.student.name} {it.lines.sum(line => line.score.adjusted)}"
  })
}

test "a missed step isn't struck out unless someone says why" {
  play(() => {
    cup = after_anns_lapse()
    (turn, seen) = (cup.turn(cup.ann, cup.injection), cup.eve.seen_giving(lapse))
    striking = Server.corrections.strike_out(turn, seen, "Retake")
    for client in [cup.eve.client, cup.chief] {
      reply = client.post_call(striking)
      _ = cup.sam.client.post_call(cup.marking(cup.ann, cup.injection, 80))
      expect places(cup) == ["1 bo 56", "2 ann 86"] and reply.status() == 400
    }
  })
}
