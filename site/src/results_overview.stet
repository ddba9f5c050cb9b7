// What everyone in a contest sees once its results are released.
import icons { Icon }
import ../../share/bidi { isolated }
import ../../src/results { PodiumPlace, PrizeView }
import ../../src/rows { Placing, Report }
import ./layout { StudentNumber }
import ./notice { Notice }
import ./safety { count_missed }
import ./score_card { EarlierMissCard, ScoreCard, Totals }

pub view ResultsOverview(id: Text, maximum: Int) {
  live results = Server.results.of_contest(id)

  if @results is some(results) {
    if results.mine is some(report) {
      <MyReport report={report} prizes={results.prizes} maximum={maximum}/>
    }
    if not results.podium.is_empty() { <Podium places={results.podium}/> }
    if not results.prizes.is_empty() { <Prizes prizes={results.prizes}/> }
  }
}

view MyReport(report: Report, prizes: [PrizeView], maximum: Int) {
  live is_safe = count_missed(report.scores, report.earlier_misses) == 0

  if report.placing is some(placing) {
    if @is_safe {
      <Notice icon={icons.award} title={headline(placing)} text="You missed no safety step."/>
    } else {
      <Notice
        icon={icons.shield_alert}
        title={headline(placing)}
        text="You missed a safety step, so you rank below everyone who missed none."
      />
    }
  }
  if not report.scores.is_empty() {
    <Totals scores={report.scores} earlier={report.earlier_misses} maximum={maximum}/>
  }
  <ul class="cards">
    for score in report.scores key score.station {
      <ScoreCard score={score} earlier={report.earlier_misses}>
        view alerts() {
          if prizes.any(it => it.is_mine and it.station == score.station) {
            <div class="alerts">
              <span class="badge primary"><Icon name={icons.trophy}/>"Best at this station"</span>
            </div>
          }
        }
      </ScoreCard>
    }
    for miss in report.earlier_misses key miss.station { <EarlierMissCard miss={miss}/> }
  </ul>
}

fn headline(placing: Placing) -> Text {
  verb = if placing.is_tied { "tied for" } else { "came" }
  "You {verb} {ordinal(placing.place)} of {placing.out_of}"
}

fn ordinal(number: Int) -> Text {
  if 11 <= number % 100 <= 13 { return "{number}th" }
  match number % 10 {
    1 => "{number}st"
    2 => "{number}nd"
    3 => "{number}rd"
    else => "{number}th"
  }
}

expect [1, 2, 3, 4, 11, 13, 22, 112].map(ordinal).join(" ")
  == "1st 2nd 3rd 4th 11th 13th 22nd 112th"

view Podium(places: [PodiumPlace]) {
  <section>
    <h2>"The first three places"</h2>
    <ul class="cards podium">
      for i, winner in places key i {
        <li class="card">
          <span class="place place-{winner.place}">{ordinal(winner.place)}</span>
          <b>{winner.name}</b>
          <StudentNumber number={winner.number}/>
        </li>
      }
    </ul>
  </section>
}

view Prizes(prizes: [PrizeView]) {
  <section>
    <h2>"Best at each station"</h2>
    <ul class="cards prizes">
      for prize in prizes key prize.station {
        <li class="card stack">
          <h3 class="eyebrow">{prize.station}</h3>
          for winner in prize.winners key winner.number {
            <p><b>{isolated(winner.name)}</b>" "<StudentNumber number={winner.number}/></p>
          }
        </li>
      }
    </ul>
  </section>
}
