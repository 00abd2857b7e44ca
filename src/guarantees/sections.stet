// "Every pair" in NOTES.md: which pairs a report has in full, and what its list says of the rest.
// These terms call the code's `section_of`, `answer_text` and `list_line`, so they say only that
// the page is put together from those. What each of the three gives is in its own claims.
part of report

// The answers in one section, among the first `count` of the scenario's.
spec fn answers_in(scenario: Scenario, section: Section, count: Size) -> [Answer] {
  scenario.answers[..count].filter(answer => section_of(answer, scenario.vessels.size) == section)
}

spec fn in_full(answers: [Answer]) -> [u8] {
  answers.flat_map(answer => "\n{answer_text(answer)}".bytes)
}

spec fn as_lines(answers: [Answer]) -> [u8] {
  answers.flat_map(answer => list_line(answer.pair).bytes)
}

spec fn any_is_assumed(answers: [Answer]) -> Bool { answers.any(answer => is_assumed(answer.pair)) }

spec fn full_section(scenario: Scenario, section: Section) -> [u8] {
  in_full(answers_in(scenario, section, scenario.answers.size))
}

spec fn listed_section(scenario: Scenario) -> [u8] {
  listed = answers_in(scenario, :listed, scenario.answers.size)
  if listed.is_empty() { return [] }

  footnote = "  * Assumes neither is still overtaking the other (Rule 13(d))\n"
  "\nNo risk of collision: neither gives way or stands on (Rule 7)\n".bytes
    + as_lines(listed)
    + if any_is_assumed(listed) { footnote.bytes } else { [] }
}

// A plotted pair with no risk, no overtaker and no duty not to impede.
spec fn is_all_clear(answer: Answer) -> Bool {
  ruling.is_without_risk(answer.pair)
    and not ruling.has_overtaker(answer.pair)
    and answer.ruling.duties.is_empty()
}

// The figures are those that `shows_approach` has in the "Range" and "CPA" rows.
spec fn shows_listed(line: [u8], pair: Encounter) -> Bool {
  approach = pair.approach else return false
  start = "  {pair.first.name} and {pair.second.name}: range {approach.range.text()} nm, "
  end = if is_assumed(pair) { " *\n" } else { "\n" }
  if approach.cpa is some(cpa) {
    line == start + "CPA {cpa.distance.text()} nm in {cpa.time.text()} min" + end
  } else {
    line == start + "not closing" + end
  }
}

// The harm that a shorter report could do: the list never hides that a vessel has to do something.
pub proof fn the_list_lets_nobody_off(answer: Answer, vessel_count: Size, who: Who, rule: Rule) {
  require section_of(answer, vessel_count) is :listed

  spec pair = answer.pair
  claim answer.ruling.verdict is :neither(situation) and situation_number(situation) == "7"
  claim pair.overtaker != some(:vessel(who)) and not ruling.is_overtaking_by_plot(pair, who)
  claim not ruling.must_not_impede(
    pair.waters,
    ruling.own_vessel(pair, who),
    ruling.own_vessel(pair, ruling.opposite(who)),
    rule,
  )
}
