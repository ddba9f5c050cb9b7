// What a contest's overview tells an examiner, and where they mark the demonstration.
import calls
import icons { Icon }
import widgets/dialog
import ../../src/contests { ContestView }
import ../../src/demonstration
import ../../src/marking
import ../../src/rows { Mark }
import ./addresses
import ./gaps { leaning, signed }
import ./layout { Field }
import ./notice { Notice }

pub view ExaminerOverview(contest: ContestView) {
  live marks = Server.demonstration.of_contest(contest.id)

  if contest.stage.has_opened_stations() { <MyStations id={contest.id}/> }
  if contest.stage is :preparing {
    <Notice
      icon={icons.hourglass}
      title="You're on the panel"
      text="When the chief examiner opens the demonstration, you'll mark it here."
    />
  } else if @marks is some(marks) and marks.examiners.first() is some(me) {
    match (me.mark, marks.true_mark, me.gap) {
      (none, _, _) => <DemonstrationForm id={contest.id} maximum={contest.details.maximum}/>
      (some(mark), some(true_mark), some(gap)) => <MyGap
        mark={mark}
        true_mark={true_mark}
        gap={gap}
      />
      (some(mark), _, _) => <Notice
        icon={icons.lock}
        title="Your mark of {mark} is locked in"
        text="Keep marking just as you did on the demonstration. The app makes any correction, so you mustn't. You'll see the true mark when the results are released."
      />
    }
  }
}

view MyStations(id: Text) {
  live queues = Server.marking.my_queues(id)

  if @queues is some(queues) {
    if queues.is_empty() {
      <p class="empty">"The chief examiner hasn't posted you at a station."</p>
    }
    <ul class="cards">
      for queue in queues {
        marked = queue.candidates.count(it => it.is_marked)
        <li class="card stack link-card">
          <span class="eyebrow spread">"Your station"<Icon name={icons.arrow_right}/></span>
          <h2><a href={addresses.queue(id, queue.station_id)}>{queue.title}</a></h2>
          <progress aria-label="Marked" value={marked} max={queue.candidates.size}></progress>
          <p class="muted">"{marked} of {queue.candidates.size} marked"</p>
        </li>
      }
    </ul>
  }
}

view DemonstrationForm(id: Str, maximum: Int) {
  action lock_in(mark: Mark) {
    skip if running

    if mark > maximum {
      fail calls.invalid("The maximum is {maximum}.", field: "mark")
    }

    detail = "You can't change it afterward. It decides how all your marks are adjusted."
    if await dialog.confirm("Lock in {mark} out of {maximum}?", detail, accept: "Lock it in") {
      await Server.demonstration.enter_mark(id, mark)
    }
  }

  <form class="card" on.submit={lock_in(form)}>
    <hgroup>
      <h2>"Mark the demonstration"</h2>
      <p>"Mark it just as you would a student, and don't confer. You get one go."</p>
    </hgroup>
    <div class="mark-form">
      <Field
        label="Your mark, out of {maximum}"
        name="mark"
        class="mark"
        inputmode="numeric"
        autocomplete="off"
        required
      />
      <button class="primary">"Enter my mark"</button>
    </div>
  </form>
}

view MyGap(mark: Int, true_mark: Int, gap: Int) {
  <div class="card stack">
    <hgroup>
      <h2>"On the demonstration, you were {leaning(gap).lower_ascii()}"</h2>
      <p>"The app has adjusted each of your marks for that."</p>
    </hgroup>
    <dl class="sum">
      <div><dt>"Your mark"</dt><dd>"{mark}"</dd></div>
      <div><dt>"True mark"</dt><dd>"{true_mark}"</dd></div>
      <div><dt>"Adjustment"</dt><dd>{signed(-gap)}</dd></div>
    </dl>
  </div>
}
