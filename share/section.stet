// A contest's screens, apart from its overview. Each one's name ends its address.

pub table Section | label: Str      | is_for_chiefs: Bool {
  stations        | "Stations"      | false
  panel           | "Panel"         | true
  students        | "Students"      | true
  demonstration   | "Demonstration" | true
  standings       | "Standings"     | true
}
