// The addresses of an examiner's screens. Each has to match its screen's `at`.
import ../../src/turns { Turn }

pub fn queue(contest_id: Str, station_id: Str) -> Href {
  "/contests/{contest_id}/marking/{station_id}"
}

pub fn sheet(turn: Turn) -> Href {
  "/contests/{turn.contest_id}/marking/{turn.station_id}/{turn.student_id}"
}

// The turn whose sheet is at that path.
pub fn turn_at(path: Str) -> Turn? {
  ["", "contests", contest_id, "marking", station_id, student_id] =
    path.split('/').list() else return none
  Turn { contest_id, student_id, station_id }
}

test "only a sheet's address leads back to a turn" {
  turn = Turn { contest_id: "cup", student_id: "ann", station_id: "drip" }
  expect turn_at("{sheet(turn)}") == turn
  expect turn_at("{queue("cup", "drip")}") is none
}
