// Which part of the planner is showing.

pub table Section | label: Str {
  people          | "People"
  interview       | "Interview"
  obligations     | "Obligations"
  extras          | "One more?"
  guest_list      | "Guest list"
}

pub var section = Section.interview

pub fn show(chosen: Section) { @section = chosen }
