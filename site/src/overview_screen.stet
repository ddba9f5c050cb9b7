// A contest's first screen, which tells each person where it stands and what they can do next.
import icons
import ../../src/account
import ../../src/contests
import ./chief_overview { ChiefOverview }
import ./contest_frame { ContestFrame }
import ./examiner_overview { ExaminerOverview }
import ./notice { Notice }
import ./results_overview { ResultsOverview }
import ./student_overview { Invitation, StudentOverview }

view OverviewScreen(id: Text) at "/contests/{id}" in ContestFrame {
  live contest = await Server.contests.one(id)
  live me = await Server.account.me()

  if @contest.stage is not :released and not @contest.details.about.is_blank() {
    <p class="prose">{@contest.details.about}</p>
  }
  match @contest.my_part {
    some(:chief) if @contest.stage is :released => <Released id={id}/>
    some(:chief) => <ChiefOverview id={id}/>
    some(:examiner) => <ExaminerOverview contest={@contest}/>
    some(:student(entry)) => <StudentOverview contest={@contest} entry={entry}/>
    none if @me.role is :student => <Invitation contest={@contest}/>
    none if @me.role is :chief => <JoinAsChief id={id}/>
    none => <Notice
      icon={icons.users}
      title="You aren't on this panel"
      text="The chief examiner chooses each contest's examiners."
    />
  }
  if @contest.stage is :released and @contest.my_part is not none {
    <ResultsOverview id={id} maximum={@contest.details.maximum}/>
  }
  <HowItWorks/>
}

view Released(id: Str) {
  <Notice
    icon={icons.party_popper}
    title="The results are out"
    text="Each student can now see their own marks and place."
  >
    <a class="button primary" href="/contests/{id}/standings">"See the final standings"</a>
  </Notice>
}

view JoinAsChief(id: Str) {
  <Notice
    icon={icons.user_cog}
    title="Another chief examiner runs this contest"
    text="Join them to see its marks and help run it. You then can't be one of its examiners."
  >
    <button on.click={await Server.contests.join_as_chief(id)}>"Join as a chief"</button>
  </Notice>
}

view HowItWorks() {
  <section>
    <h2>"How the marking works"</h2>
    <ol class="cards">
      <li>
        <h3>"One demonstration"</h3>
        <p class="muted">
          "Every examiner marks the same performance on a training dummy. Their gap is how far they are from its true mark."
        </p>
      </li>
      <li>
        <h3>"Every mark is adjusted"</h3>
        <p class="muted">
          "An examiner who was 4 too generous has 4 taken off each mark, and a strict one has theirs raised. No mark goes below zero or above the maximum. Where several examiners mark, their adjusted marks are averaged."
        </p>
      </li>
      <li>
        <h3>"Safety comes first"</h3>
        <p class="muted">
          "Anyone who misses a safety step ranks below everyone who misses none, whatever their points."
        </p>
      </li>
    </ol>
  </section>
}
