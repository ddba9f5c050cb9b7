// How the page and the server speak of a turn at a station, and of a sheet for it.
import ./rows { Mark, Paragraph, Sheet }

// One student's go at one station.
pub data Turn { contest_id: Text, student_id: Text, station_id: Text }

pub data SheetForm { mark: Mark, missed_steps: List<Text> = [], feedback: Paragraph = "" }

pub fn SheetForm.new(sheet: Sheet) -> SheetForm {
  Sheet { mark, missed_steps, feedback } = sheet
  SheetForm { mark, missed_steps, feedback }
}
