// What the server saves, and the rules that it follows. Rows are held in memory, and each change is
// synced to a log on disk before the reply is sent.
import server/members
import server/private_rows { Private }
import server/saved_state
import server/store
import ../share/roles { Role }
import ./performance { Performance }
import ./rows {
  Contest, Correction, KeptSteps, Mark, Part, Prize, Report, Station, UserName, Winner,
}
import ./rules

// The comment above each table gives its key.
pub type State {
  // By user. Others are shown these, and not email addresses.
  pub names: store.Table<Text, UserName> = store.Table(),

  // By contest.
  pub contests: store.Table<Text, Contest> = store.Table(),

  // By contest and user, so that nobody has two parts in one contest.
  pub parts: store.Table<(Text, Text), Part> = store.Table(),

  // By contest and user. The name that they had when the stations opened, if they've since had
  // another.
  pub fixed_names: store.Table<(Text, Text), UserName> = store.Table(),

  // By contest and station.
  pub stations: store.Table<(Text, Text), Station> = store.Table(),

  // By contest, examiner and station.
  pub posts: store.Table<(Text, Text, Text), ()> = store.Table(),

  // By contest. A Private row can only be read through access.stet.
  pub true_marks: store.Table<Text, Private<Mark>> = store.Table(),

  // By contest and examiner.
  pub demonstration_marks: store.Table<(Text, Text), Private<Mark>> = store.Table(),

  // By contest, student and station. Read one with `State.performance`.
  pub performances: store.Table<(Text, Text, Text), Performance> = store.Table(),

  // By contest, student and station.
  pub kept_steps: store.Table<(Text, Text, Text), Private<KeptSteps>> = store.Table(),

  // By contest and id.
  pub corrections: store.Table<(Text, Text), Private<Correction>> = store.Table(),

  // By contest and student. These three are written once, when the results are released.
  pub reports: store.Table<(Text, Text), Private<Report>> = store.Table(),

  // By contest.
  pub podiums: store.Table<Text, List<Winner>> = store.Table(),

  // By contest. One that was released before there were prizes has no row.
  pub prizes: store.Table<Text, List<Prize>> = store.Table(),
}

pub State is store.Tables { performances as "sheets" }

// One that has no row has no marks yet.
pub fn State.performance(self, contest_id: Str, student_id: Str, station_id: Str) -> Performance {
  @performances.get((contest_id, student_id, station_id)) else Performance {}
}

// A loop that adds people to one contest says this, so that the rules can be proved of it.
pub spec fn State.has_same_parts_outside(self, before: State, contest_id: Str) -> Bool {
  every key: (Text, Text) {
    key.0 == contest_id or identical(@parts.row(key), before.parts.row(key))
  }
}

// The standings would panic without this. It's true of a new server, each change keeps it, and the
// server doesn't start on rows that break it.
pub spec fn State.has_every_gap(self) -> Bool {
  has_true_marks = every id: Text {
    if @contests.row(id)?.stage is some(:stations | :released) { @true_marks.row(id) is not none }
  }

  has_true_marks and every key: (Text, Text, Text) {
    every examiner_id: Text {
      if @performances.row(key) is some(saved) and saved.sheets.has(examiner_id) {
        @contests.row(key.0)?.stage is some(:stations | :released)
          and @demonstration_marks.row((key.0, examiner_id)) is not none
      }
    }
  }
}

pub proof fn new_state_has_every_gap() { claim State {}.has_every_gap() }

pub const database = saved_state.Database<State>.new()

// Users sign in with an email address that they've shown is theirs. Their session is in a cookie.
pub const store_options: saved_state.Options = saved_state.Options {
  members: members.Options {
    token_transport: :cookie,
    names: :confirmed_emails,
    // A chief examiner who leaves can be demoted or disabled by another.
    top_role: Role.chief.rank,
  },
}

pub State is saved_state.Stored {
  keeps_members = true
  keeps_jobs = true
  staff_role = Role.chief.rank  // The lowest rank for an export that takes `Staff`.

  // This runs after every change, and nothing is saved if a rule is broken. Each `proved require`
  // has `stet prove` show that no mutation can break that rule.
  fn rules(before: State, after: State, edit tx: saved_state.Tx) {
    only_own_name = after.names.all_changes(before.names, (id, _, _) => id == tx.user_id)
    tx.guard_rule(
      "only a chief examiner can set someone else's name",
      only_own_name or tx.role >= Role.chief.rank,
    )

    is_calibrated = tx.keeps_rule(
      "the stations wait for the demonstration",
      rules.stations_wait_for_demonstration(before, after),
    )
    proved require is_calibrated

    is_run_by_chief = tx.keeps_rule(
      "only its chief runs a contest",
      rules.only_chiefs_run_contests(before, after, tx),
    )
    proved require is_run_by_chief

    keeps_maximum = tx.keeps_rule(
      "the maximum is fixed once marking begins",
      rules.maximum_is_fixed(before, after),
    )
    proved require keeps_maximum

    keeps_chiefs =
      tx.keeps_rule("a chief never takes another part", rules.chiefs_stay_chiefs(before, after))
    proved require keeps_chiefs

    keeps_stations = tx.keeps_rule(
      "only a chief changes stations, before they open",
      rules.stations_are_fixed(before, after, tx),
    )
    proved require keeps_stations

    keeps_posts = tx.keeps_rule(
      "only a chief posts examiners",
      rules.only_chiefs_post_examiners(before, after, tx),
    )
    proved require keeps_posts

    keeps_parts = tx.keeps_rule(
      "only a chief appoints examiners or withdraws students",
      rules.nobody_appoints_themselves(before, after, tx),
    )
    proved require keeps_parts

    is_closed = tx.keeps_rule(
      "the panel and the entries close when the stations open",
      rules.panel_and_entries_close(before, after),
    )
    proved require is_closed

    keeps_names =
      tx.keeps_rule("names are fixed when the stations open", rules.names_are_fixed(before, after))
    proved require keeps_names

    keeps_order =
      tx.keeps_rule("a contest only moves forward", rules.stages_go_in_order(before, after))
    proved require keeps_order

    keeps_final = tx.keeps_rule(
      "a demonstration mark never changes",
      rules.demonstration_marks_are_final(before, after),
    )
    proved require keeps_final

    is_own_mark = tx.keeps_rule(
      "examiners mark the demonstration for themselves",
      rules.examiners_mark_for_themselves(before, after, tx),
    )
    proved require is_own_mark

    keeps_true_mark = tx.keeps_rule(
      "only a chief sets the true mark, during the demonstration",
      rules.true_mark_is_fixed(before, after, tx),
    )
    proved require keeps_true_mark

    is_after_panel = tx.keeps_rule(
      "the true mark waits for the panel's marks",
      rules.true_mark_waits_for_panel(before, after),
    )
    proved require is_after_panel

    has_joiner_marked = tx.keeps_rule(
      "once the true mark is set, only someone who has marked joins the panel",
      rules.true_mark_closes_panel(before, after),
    )
    proved require has_joiner_marked

    is_open = tx.keeps_rule(
      "marks change only while the stations are open",
      rules.marks_change_only_while_open(before, after),
    )
    proved require is_open

    is_posted = tx.keeps_rule(
      "a mark is within the maximum, from a posted examiner who has a gap",
      rules.posted_examiners_give_marks(before, after, tx),
    )
    proved require is_posted

    is_within_number = tx.keeps_rule(
      "a performance gets no more marks than its station takes",
      rules.marks_stop_at_the_number(before, after),
    )
    proved require is_within_number

    is_competing = tx.keeps_rule(
      "a mark is for a competing student",
      rules.marks_are_for_competing_students(before, after),
    )
    proved require is_competing

    has_own_steps = tx.keeps_rule(
      "a mark has only its station's safety steps",
      rules.missed_steps_are_the_stations(before, after),
    )
    proved require has_own_steps

    is_own_sheet = tx.keeps_rule(
      "only its examiner changes a mark, while posted there, though a chief may strike it out",
      rules.marks_stay_their_examiners(before, after, tx),
    )
    proved require is_own_sheet

    ends_attempt = tx.keeps_rule(
      "a retake takes all of a performance's marks, and needs a chief where several mark",
      rules.retakes_end_attempts(before, after, tx),
    )
    proved require ends_attempt

    is_accepted_by_chief = tx.keeps_rule(
      "only a chief accepts a performance, and a strike-out or a retake cancels that",
      rules.only_chiefs_accept_performances(before, after, tx),
    )
    proved require is_accepted_by_chief

    is_logged =
      tx.keeps_rule("every correction is logged", rules.corrections_are_logged(before, after))
    proved require is_logged

    is_logged_truly =
      tx.keeps_rule("the log says what happened", rules.log_says_what_happened(before, after, tx))
    proved require is_logged_truly

    keeps_steps = tx.keeps_rule(
      "a kept step stays until a chief clears it, and both are logged",
      rules.kept_steps_stay(before, after, tx),
    )
    proved require keeps_steps

    keeps_log = tx.keeps_rule("the log never changes", rules.log_is_fixed(before, after))
    proved require keeps_log

    is_fully_marked = tx.keeps_rule(
      "the release waits for every competing student's marks",
      rules.release_waits_for_marks(before, after),
    )
    proved require is_fully_marked

    keeps_results = tx.keeps_rule(
      "results are written once, at their release",
      rules.results_are_written_once(before, after),
    )
    proved require keeps_results

    is_for_student = tx.keeps_rule(
      "only a contest's students get reports",
      rules.only_students_get_reports(before, after),
    )
    proved require is_for_student

    keeps_entries = tx.keeps_rule(
      "nobody enters or is withdrawn after the release",
      rules.entries_are_final(before, after),
    )
    proved require keeps_entries

    if not tx.skips_proof {
      proved require rules.stages_wait_for_examiners(before, after, tx.members)
      proved require rules.numbers_stay_apart(before, after)
      proved require rules.nobody_marks_once_it_is_over(before, after)
      proved require rules.released_results_are_fair(before, after)
      proved require if before.has_every_gap() { after.has_every_gap() }
    }
  }

  // A start runs this with an empty `before`, to test the rows that another version saved.
  fn invariants(before: State, after: State, edit checks: saved_state.Checks) {
    has_gaps = before.contests.size() > 0 or rules.marks_have_gaps(after)
    checks.guard_rule("every mark has a gap to adjust it by", has_gaps)
    proved require if before.has_every_gap() and has_gaps and checks.have_passed() {
      after.has_every_gap()
    }
  }
}
