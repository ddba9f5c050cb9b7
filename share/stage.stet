// The stages that a contest goes through, in order.

pub table Stage | label: Str {
  preparing     | "Preparing"
  demonstration | "Demonstration"
  stations      | "Stations open"
  released      | "Results out"
}

// This stays true once the results are released.
pub fn Stage.has_opened_stations(self) -> Bool { self is :stations | :released }

pub table Stage.next(self) -> Stage? {
  :preparing     => :demonstration
  :demonstration => :stations
  :stations      => :released
  :released      => none
}
