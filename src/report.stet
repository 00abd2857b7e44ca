// Puts a scenario's answers into words, each with the rule that it rests on.
part guarantees/page, guarantees/sections

import unicode
import unicode/wrapping
import ./bearing
import ./encounter { Encounter, Waters, Who }
import ./keep_clear { Ground, Situation }
import ./not_impede { Duty, Rule }
import ./plot { Cpa }
import ./ruling
import ./scenario { Answer, Scenario }
import ./vessel { Status, Vessel }

const page_width = 79
const heading_width = 14
const assumption = "neither is still overtaking the other (Rule 13(d))"

// Where a pair stands in the report. The first two are printed in full.
type Section = at_risk | other_in_full | listed

pub fn text(scenario: Scenario, number: Int) -> Text {
  // Each pair is in one section, and the page has each section's pairs once and in order.
  claim result
    == opening_lines(scenario, number).bytes
      + full_section(scenario, :at_risk)
      + full_section(scenario, :other_in_full)
      + listed_section(scenario)

  var page = opening_lines(scenario, number)
  add_in_full(edit page, scenario, :at_risk)
  add_in_full(edit page, scenario, :other_in_full)
  add_list(edit page, scenario)
  page
}

// A line of the list can't say that a vessel gives way or mustn't impede, so a pair that has either
// duty stays in full, even without risk ("Overtaking" and "Not impeding" in NOTES.md).
fn section_of(answer: Answer, vessel_count: Size) -> Section {
  claim (result is :at_risk) == ruling.is_at_risk(answer.pair)
  claim (result is :listed) == (vessel_count >= 3 and is_all_clear(answer))

  if answer.pair.approach is some(approach) and approach.has_risk() { return :at_risk }

  has_no_duty = answer.ruling.verdict is :neither(:no_risk) and answer.ruling.duties.is_empty()
  if vessel_count >= 3 and has_no_duty { :listed } else { :other_in_full }
}

fn add_in_full(edit page: Text, scenario: Scenario, section: Section) {
  claim page == (old page).bytes + full_section(scenario, section)

  for done, answer in scenario.answers {
    invariant page == (old page).bytes + in_full(answers_in(scenario, section, done))

    if section_of(answer, scenario.vessels.size) == section { page.add("\n{answer_text(answer)}") }
  }
}

fn add_list(edit page: Text, scenario: Scenario) {
  claim page == (old page).bytes + listed_section(scenario)

  var lines = "", has_star = false
  for done, answer in scenario.answers {
    invariant lines == as_lines(answers_in(scenario, :listed, done))
    invariant lines.is_empty() == answers_in(scenario, :listed, done).is_empty()
    invariant has_star == any_is_assumed(answers_in(scenario, :listed, done))

    if section_of(answer, scenario.vessels.size) is :listed {
      lines.add(list_line(answer.pair))
      if assumes_no_overtaking(answer.pair) { has_star = true }
    }
  }

  if lines.is_empty() { return }
  page.add("\nNo risk of collision: neither gives way or stands on (Rule 7)\n")
  page.add(lines)
  if has_star { page.add("  * Assumes {assumption}\n") }
}

fn list_line(pair: Encounter) -> Text {
  claim shows_listed(result, pair)

  approach = pair.approach else panic("only a plot's pairs are listed")
  closest = cpa_text(approach.cpa, label: "CPA ")
  star = if assumes_no_overtaking(pair) { " *" } else { "" }
  "  {pair.first.name} and {pair.second.name}: range {approach.range.text()} nm, {closest}{star}\n"
}

fn opening_lines(scenario: Scenario, number: Int) -> Text {
  setup = scenario.setup
  var page = "Scenario {number}: {setup.waters.label}"
  if setup.safe_distance is some(distance) { page.add(", safe distance {distance.text()} nm") }
  page.add("\n")
  for vessel in scenario.vessels {
    page.add("  {vessel.name}: {particulars(vessel, setup.waters)}\n")
  }

  page
}

fn particulars(vessel: Vessel, waters: Waters) -> Text {
  var parts: List<Text> = [vessel.description()]
  if vessel.tack is some(tack) { parts.push("wind on the {tack.name} side") }
  if vessel.passage is some(passage) {
    parts.push(match passage {
      :confined => "confined to the {waters.label}"
      :following => "following the {waters.label}"
      :crossing if waters is :traffic_lane => "not following the {waters.label}"
      :crossing => "crossing the {waters.label}"
    })
  }

  if vessel.track is some(track) {
    parts.push("course {bearing.format(track.course)}, {track.speed.text()} kn")
  }

  parts.join(", ")
}

fn answer_text(answer: Answer) -> Text {
  claim result
    == "{answer.pair.first.name} and {answer.pair.second.name}\n"
      + rows(answer).map(row => row.wrapped()).join("")

  title = "{answer.pair.first.name} and {answer.pair.second.name}\n"
  title + rows(answer).map(row => row.wrapped()).join("")
}

data Row { heading: Text, body: Text }

// Wraps the body in a column beside its heading.
fn Row.wrapped(self) -> Text {
  lines = wrapping.at_spaces(
    @body,
    F64(page_width - heading_width),
    word => F64(unicode.display_width(word)),
  )
  "  {@heading}".pad_end(heading_width) + lines.join("\n" + " ".repeat(heading_width)) + "\n"
}

fn rows(answer: Answer) -> List<Row> {
  spec plotted = if answer.pair.approach is none { 0 } else { 3 }
  spec assumed = if is_assumed(answer.pair) { 1 } else { 0 }
  claim result.size >= 4 + plotted and shows_bearings(result[0], answer.pair)
  claim result.size >= 4 + plotted and shows_approach(result[1..1 + plotted], answer.pair)
  claim result.size >= 4 + plotted
    and shows_verdict(result[1 + plotted], result[2 + plotted], answer)
  claim result.size >= 4 + plotted
    and shows_duties(result[3 + plotted..result.size - assumed], answer)

  // A pair that's only taken not to be overtaking says so, and no other does.
  claim result.size >= 4 and shows_assumption(result[result.size - 1]) == is_assumed(answer.pair)

  bearings = "{sighting(answer.pair, :first)}\n{sighting(answer.pair, :second)}"
  [Row { heading: "Bearings", body: bearings }]
    + approach_rows(answer.pair)
    + verdict_rows(answer)
    + duty_rows(answer)
    + assumption_rows(answer.pair)
}

fn approach_rows(pair: Encounter) -> List<Row> {
  claim shows_approach(result, pair)

  approach = pair.approach else return []
  [
    Row { heading: "Range", body: "{approach.range.text()} nm" },
    Row { heading: "CPA", body: cpa_text(approach.cpa) },
    Row { heading: "Risk", body: if approach.has_risk() { "yes" } else { "no" } },
  ]
}

// `label` goes before the figures, if there are any.
fn cpa_text(cpa: Cpa?, label: Str = "") -> Text {
  closest = cpa else return "not closing"
  "{label}{closest.distance.text()} nm in {closest.time.text()} min"
}

// The overtaker is none only if it was neither asked for nor given with a bearing or a track.
fn assumes_no_overtaking(pair: Encounter) -> Bool {
  pair.overtaker is none and pair.overtaker_by_plot() is none
}

fn assumption_rows(pair: Encounter) -> List<Row> {
  if not assumes_no_overtaking(pair) { return [] }
  [Row { heading: "Assumes", body: assumption }]
}

fn sighting(pair: Encounter, who: Who) -> Text {
  seen = bearing.format(pair.bearing_from(who))
  "{pair.vessel(who.other()).name} bears {seen} from {pair.vessel(who).name}"
}

fn verdict_rows(answer: Answer) -> List<Row> {
  claim result.size == 2 and shows_verdict(result[0], result[1], answer)

  (giving_way, standing_on): (Text, Text) = match answer.ruling.verdict {
    :gives_way(who, ground) => {
      own = answer.pair.vessel(who)
      other = answer.pair.vessel(who.other())
      (
        "{own.name}\n{ground_text(ground, own.status, other.status)}",
        "{other.name}\nRule 17: she keeps her course and speed, but may act "
          + "if the other doesn't, and must if the other's action alone can't avoid collision.",
      )
    }
    :neither(situation) => ("neither", "neither\n{situation_text(situation)}")
  }

  [Row { heading: "Gives way", body: giving_way }, Row { heading: "Stands on", body: standing_on }]
}

fn ground_text(ground: Ground, own: Status, other: Status) -> Text {
  proved require ground is not :lower_status or own.rank < other.rank
  claim cites(result, ground_number(ground, own, other))

  match ground {
    :overtaking =>
      "Rule 13(a): she is overtaking, from more than 22.5° abaft the beam, and keeps clear "
        + "whatever either vessel's status."
    :not_past_and_clear =>
      "Rule 13(d): she began by overtaking, and keeps clear until she is finally past and clear, "
        + "whatever the bearings or either vessel's status."
    :lower_status => status_text(own, other)
    :port_tack =>
      "Rule 12(a)(i): she has the wind on her port side, and the other has it on her starboard "
        + "side."
    :to_windward => "Rule 12(a)(ii): both have the wind on the same side, and she is to windward."
    :crossing =>
      "Rule 15: two power-driven vessels are crossing, and the other is coming from her starboard "
        + "side. She avoids crossing ahead if she can."
  }
}

fn status_text(own: Status, other: Status) -> Text {
  proved require own.rank < other.rank
  claim never panics
  claim cites(result, ground_number(:lower_status, own, other))

  (paragraph, duty) = match own {
    :power => ("a", "a power-driven vessel keeps")
    :constrained => ("a", "though constrained by her draft, she is power-driven, and keeps")
    :sail => ("b", "a sailing vessel keeps")
    :fishing => ("c", "so far as possible, a vessel engaged in fishing keeps")
    :restricted | :not_under_command => never
  }

  (item, toward) = match other {
    :not_under_command => ("i", "a vessel not under command")
    :restricted => ("ii", "a vessel restricted in her ability to maneuver")
    :fishing => ("iii", "a vessel engaged in fishing")
    :sail => ("iv", "a sailing vessel")
    :power | :constrained => never
  }

  "Rule 18({paragraph})({item}): {duty} out of the way of {toward}."
}

fn situation_text(situation: Situation) -> Text {
  claim cites(result, situation_number(situation))

  match situation {
    :not_closing => "Rule 7: they aren't closing, so there is no risk of collision. Keep watching."
    :passing_clear =>
      "Rule 7: each has the other on the same side, so they are passing and not crossing. Keep "
        + "watching: a steady compass bearing, or close range, means risk of collision."
    :diverging =>
      "Rule 7: their courses are parallel or drawing apart, so they aren't crossing. Keep "
        + "watching: a steady compass bearing, or close range, means risk of collision."
    :head_on =>
      "Rule 14: they are meeting head-on, or nearly so. Each alters course to starboard, to pass "
        + "port to port."
    :unranked =>
      "Rule 2: both are hampered, and Rule 18 puts neither first. Each does what she can to avoid "
        + "collision, as good seamanship requires."
    :no_risk =>
      "Rule 7: at these courses and speeds, the plot shows no risk of collision. Keep watching."
    :too_close =>
      "Rule 8(d): there is risk of collision, but no steering rule makes either give way. Each "
        + "acts in good time to pass at a safe distance."
  }
}

fn duty_rows(answer: Answer) -> List<Row> {
  claim shows_duties(result, answer)

  duties = answer.ruling.duties
  if duties.is_empty() { return [Row { heading: "Not impede", body: "no duty" }] }

  duties.map(duty => duty_row(answer.pair, duty)) + [Row { heading: "Note", body: note(answer) }]
}

fn note(answer: Answer) -> Text {
  if answer.ruling.verdict is :gives_way(who, ground)
      and answer.ruling.duties.any(duty => duty.who != who) {
    giving_way = answer.pair.vessel(who).name
    standing_on = answer.pair.vessel(who.other()).name

    // An overtaker keeps clear with or without risk.
    condition = if ground is :overtaking | :not_past_and_clear {
      ""
    } else {
      "If there is risk of collision, "
    }

    return "Rule 8(f): standing on doesn't end the duty not to impede, so "
      + "{standing_on} acts early to leave sea room. {condition}{giving_way} must still keep clear."
  }

  "Rule 8(f): not impeding means acting early to leave sea room. It doesn't change who keeps clear."
}

fn duty_row(pair: Encounter, duty: Duty) -> Row {
  claim shows_duty(result, pair, duty)

  own = pair.vessel(duty.who).name
  other = pair.vessel(duty.who.other()).name
  Row { heading: "Not impede", body: "{own} is not to impede {other}\n{rule_text(duty.rule)}" }
}

fn rule_text(rule: Rule) -> Text {
  claim cites(result, duty_number(rule))

  match rule {
    :small_or_sail_in_channel =>
      "Rule 9(b): a sailing vessel, or one of less than 20 m, shall not impede a vessel that can "
        + "safely navigate only within the channel."
    :fishing_in_channel =>
      "Rule 9(c): a vessel engaged in fishing shall not impede any other in the channel."
    :crossing_channel =>
      "Rule 9(d): a vessel shall not cross the channel if that impedes one that can safely "
        + "navigate only within it."
    :fishing_in_lane =>
      "Rule 10(i): a vessel engaged in fishing shall not impede any vessel following the lane."
    :small_or_sail_in_lane =>
      "Rule 10(j): a sailing vessel, or one of less than 20 m, shall not impede a power-driven "
        + "vessel following the lane."
    :deep_draft =>
      "Rule 18(d): if circumstances admit, she avoids impeding a vessel constrained by her draft."
  }
}
