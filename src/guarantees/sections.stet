// Rules 11 and 12 of NOTES.md: which pairs a report has in full, and what its list says of the
// rest.
part of report

spec fn full_section(scenario: Scenario, section: Section) -> [u8] {
  pairs_in(scenario, section).flat_map(answer => "\n{answer_text(answer)}".bytes)
}

spec fn pairs_in(scenario: Scenario, section: Section) -> [Answer] {
  scenario.answers.filter(answer => section_of(answer, scenario.vessels.size) == section)
}

spec fn listed_section(scenario: Scenario) -> [u8] {
  listed = pairs_in(scenario, :listed)
  if listed.is_empty() { return [] }

  footnote = "  * Assumes neither is still overtaking the other (Rule 13(d))\n"
  "\nNo risk of collision: neither gives way or stands on (Rule 7)\n".bytes
    + listed.flat_map(answer => list_line(answer.pair).bytes)
    + if listed.any(answer => is_assumed(answer.pair)) { footnote.bytes } else { [] }
}
