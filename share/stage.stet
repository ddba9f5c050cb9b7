// The stages that a contest goes through, in order.

pub table Stage | label: Str {
  preparing     | "Preparing"
  demonstration | "Demonstration"
  stations      | "Stations open"
  released      | "Results released"
}
