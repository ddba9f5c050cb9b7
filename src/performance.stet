// One student's performance at one station, as it's saved.
import server/private_rows { Private }
import server/store
import ./rows { Sheet, Station }

pub data Performance {
  // By examiner, so that nobody gives two marks.
  sheets: Map<Text, Private<Sheet>> = Map(),

  // A chief has let it count with fewer marks than its station takes.
  is_accepted: Bool = false,

  // How many there have been, which also numbers the present attempt, from 0. A sheet is for the
  // attempt that it was begun in.
  retakes: Int = 0,
} where sheets.size <= 5

pub fn Performance.is_complete(self, station: Station) -> Bool {
  @sheets.size >= if @is_accepted { 1 } else { station.examiners }
}

// Each of these rows was once a single sheet, whose owner was its examiner.
pub Performance is store.Row {
  version = 2

  fn upgrade(take old: Private<Sheet>) -> Performance {
    var sheets = Map<Text, Private<Sheet>>()
    sheets[old.owner] = old
    Performance { sheets }
  }
}
