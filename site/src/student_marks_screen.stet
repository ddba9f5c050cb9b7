// One student's marks in full, where a chief can strike one out, order a retake, accept a
// performance, or clear their kept steps.
import ../../share/bidi { isolated }
import ../../src/contests
import ../../src/corrections { GivenMark }
import ../../src/standings
import ../../src/turns { Turn }
import ./contest_frame { ContestFrame }
import ./correcting { AcceptPerformance, ClearKeptSteps, OrderRetake, sheet_of }
import ./score_card { Alerts, EarlierMissCard, ScoreCard, Totals, has_alerts }
import ./strike_outs { ChiefsStrikeOut }

view StudentMarksScreen(
  id: Text,
  student_id: Text,
) at "/contests/{id}/standings/{student_id}" in ContestFrame {
  live standing = await Server.standings.of_student(id, student_id)
  live contest = await Server.contests.one(id)
  live is_open = @contest.stage is :stations
  live earlier = @standing.kept.map(line => copy line.miss)

  <hgroup>
    <span class="eyebrow">"Number {@standing.student.number}"</span>
    <h2>{@standing.student.name}</h2>
  </hgroup>
  if @standing.lines.all(line => line.markers.is_empty()) {
    <p class="empty">"They have no marks."</p>
  } else {
    <Totals
      scores={@standing.lines.map(line => copy line.score)}
      earlier={@earlier}
      maximum={@contest.details.maximum}
    />
  }
  <ul class="cards">
    for line in @standing.lines {
      may_decide = @is_open and line.examiners > 1
      if line.markers.is_empty() and not may_decide { continue }
      turn = Turn { contest_id: id, student_id, station_id: line.station_id }
      <ScoreCard score={line.score} earlier={@earlier}>
        view alerts() {
          if has_alerts(line) { <div class="alerts"><Alerts line={line}/></div> }
        }
        view signature(i) {
          marker = line.markers.get(i) else return
          mark = line.score.marks.get(i) else return
          <small class="muted">"Marked by {isolated(marker.name)}"</small>
          if @is_open {
            <ChiefsStrikeOut
              key={marker.id}
              turn={turn}
              mark={GivenMark { examiner_id: marker.id, sheet: sheet_of(mark) }}
              is_shared={line.examiners > 1}
            />
          }
        }
        if may_decide {
          <div class="row sheet">
            if line.score.averages is none and not line.markers.is_empty() {
              <AcceptPerformance turn={turn} line={line}/>
            }
            <OrderRetake turn={turn} line={line}/>
          </div>
        }
      </ScoreCard>
    }
    for line in @standing.kept {
      <EarlierMissCard miss={line.miss}>
        if @is_open {
          <ClearKeptSteps
            turn={Turn { contest_id: id, student_id, station_id: line.station_id }}
            line={line}
          />
        }
      </EarlierMissCard>
    }
  </ul>
}
