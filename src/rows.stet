// The rows that the server saves. A form shows the message that follows each `where`.
import calls
import json { Json }
import time
import server/store
import ../share/points { Sixtieths }
import ../share/stage { Stage }

pub type UserName = Text
  where not it.is_blank() and it.char_count() <= 100, "Enter a name of up to 100 characters."

pub type Title = Text
  where not it.is_blank() and it.char_count() <= 100, "Enter a title of up to 100 characters."

pub type Paragraph = Text where it.char_count() <= 1_000, "Keep this to 1,000 characters."

pub type Reason = Text
  where not it.is_blank() and it.char_count() <= 200, "Give a reason, in up to 200 characters."

pub type Maximum = Int where 1 <= it <= 1_000, "Choose a whole number from 1 to 1,000."
pub type Mark = Int where 0 <= it <= 1_000, "Enter a whole number from 0 to the maximum."

pub data Contest {
  title: Title,
  date: time.Date,
  about: Paragraph,
  maximum: Maximum,  // What the demonstration and each station are marked out of.
  stage: Stage,
}

pub fn Contest.check_mark(self, mark: Mark) {
  if mark > @maximum {
    fail calls.invalid("The maximum is {@maximum}.", field: "mark")
  }
}

// What someone does in one contest.
pub type Part = chief | examiner | student(Entry)

// A student gives their number at each station, since two of them may share a name.
pub data Entry { number: Int, is_withdrawn: Bool }
pub Entry is Json  // A student is sent the whole of their own.

pub type ExaminerCount = Int where 1 <= it <= 5, "Choose a whole number from 1 to 5."

pub data Station {
  title: Title,
  task: Paragraph,
  safety_steps: List<Text>,
  examiners: ExaminerCount = 1,  // How many mark each performance.
}

// What an examiner enters for one student at one station. The mark is raw.
pub data Sheet { mark: Mark, missed_steps: List<Text>, feedback: Paragraph }

// Why a mark is struck out. `:wrong_student` takes its missed steps with it, and `:retake` keeps
// them and begins a new attempt. share/striking.stet says when there has to be a choice.
pub type Grounds = wrong_student | retake

// The steps that a student missed at one station before a retake. Each retake gives a new
// `revision`, so that a chief doesn't clear a step that has been missed again since they looked.
pub data KeptSteps { steps: List<Text>, revision: Text }

pub data SignedSheet { examiner_id: Text, sheet: Sheet }

pub type Outcome =
  | changed_to(Sheet)
  // No choice was made, which is only allowed where several examiners mark. Earlier versions also
  // saved this where one does.
  | struck_out(Reason)
  // A choice was made. Where one examiner marks, this is how a retake is saved.
  | struck_out_for(Grounds, Reason)
  | cleared(steps: List<Text>, reason: Reason)
  // A chief ordered a retake, where several examiners mark.
  | retaken(marks: List<SignedSheet>, reason: Reason)
  | accepted(mark_count: Int, reason: Reason)

pub data Correction {
  at: Moment,
  author_id: Text,
  student_id: Text,
  station_id: Text,
  examiner_id: Text? = none,  // Whose mark it was. Earlier versions didn't say.
  was: Sheet?,                // This is none unless it's about one mark.
  outcome: Outcome,
}

// A sheet with its adjustment. `gap` is the examiner's.
pub data AdjustedMark {
  raw: Mark,
  gap: Int,
  adjusted: Mark,
  missed_steps: List<Text>,
  feedback: Paragraph,
}

pub AdjustedMark is Json

// A performance's averages, or their totals.
pub data Points { raw: Sixtieths, adjusted: Sixtieths }
pub Points is Json

// All that a student is shown of a performance. It has no averages until it's complete.
pub data StationScore { station: Text, marks: List<AdjustedMark>, averages: Points? }
pub StationScore is Json

pub StationScore is store.Row {
  version = 2

  fn upgrade(take old: SingleScore) -> StationScore {
    SingleScore { station, raw, gap, adjusted, missed_steps, feedback } = take old
    StationScore {
      station,
      marks: [AdjustedMark { raw, gap, adjusted, missed_steps, feedback }],
      averages: Points { raw: raw * points.per_mark, adjusted: adjusted * points.per_mark },
    }
  }
}

// A StationScore as it was saved when every performance had one mark.
data SingleScore {
  station: Text,
  raw: Mark,
  gap: Int,
  adjusted: Mark,
  missed_steps: List<Text>,
  feedback: Paragraph,
}

pub data Placing { place: Int, out_of: Int, is_tied: Bool }
pub Placing is Json

// Steps that were kept through a retake, as their student is shown them.
pub data EarlierMiss { station: Text, steps: List<Text> }
pub EarlierMiss is Json

// A student's released result. One who was withdrawn has no placing.
pub data Report {
  placing: Placing?,
  scores: List<StationScore>,
  earlier_misses: List<EarlierMiss> = [],
}

pub Report is Json

pub data Winner { place: Int, student_id: Text }

// The best at one station, in the order of their numbers. There are several if they tie.
pub data Prize { station_id: Text, student_ids: List<Text> }
