// One student's marks in full, where a chief can strike one out, or clear their kept steps.
import ../../src/contests
import ../../src/marking { SheetForm, Turn }
import ../../src/standings
import ./contest_frame { ContestFrame }
import ./correcting { ClearKeptSteps, StrikeOut }
import ./score_card { EarlierMissCard, ScoreCard, Totals }

view StudentMarksScreen(
  id: Text,
  student_id: Text,
) at "/contests/{id}/standings/{student_id}" in ContestFrame {
  live standing = await Server.standings.of_student(id, student_id)
  live contest = await Server.contests.one(id)
  live earlier = @standing.kept.map(line => copy line.miss)

  <hgroup>
    <span class="eyebrow">"Number {@standing.student.number}"</span>
    <h2>{@standing.student.name}</h2>
  </hgroup>
  if @standing.lines.is_empty() {
    <p class="empty">"They have no marks."</p>
  } else {
    <Totals
      scores={@standing.lines.map(line => copy line.score)}
      earlier={@earlier}
      maximum={@contest.details.maximum}
    />
  }
  <ul class="cards">
    for line in @standing.lines {
      score = line.score
      <ScoreCard score={score} earlier={@earlier}>
        <small class="muted">"Marked by {line.examiner}"</small>
        if @contest.stage is :stations {
          <StrikeOut
            turn={Turn { contest_id: id, student_id, station_id: line.station_id }}
            examiner_id={line.examiner_id}
            sheet={SheetForm {
              mark: score.raw,
              missed_steps: score.missed_steps,
              feedback: score.feedback,
            }}
          />
        }
      </ScoreCard>
    }
    for line in @standing.kept {
      <EarlierMissCard miss={line.miss}>
        if @contest.stage is :stations {
          <ClearKeptSteps
            turn={Turn { contest_id: id, student_id, station_id: line.station_id }}
            line={line}
          />
        }
      </EarlierMissCard>
    }
  </ul>
}
