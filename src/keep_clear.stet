// Who keeps out of whose way: Rules 7, 8 and 12 to 18.
import ./bearing { Sector }
import ./encounter { Approach, Encounter, Question, Who }
import ./vessel { Tack }

// Only one vessel can be named as giving way, and the other then stands on.
pub type Verdict = gives_way(Who, Ground) | neither(Situation)

// Why a vessel gives way.
pub type Ground =
  | overtaking          // Rule 13(a) and (b)
  | not_past_and_clear  // Rule 13(d)
  | lower_status        // Rule 18
  | port_tack           // Rule 12(a)(i)
  | to_windward         // Rule 12(a)(ii)
  | crossing            // Rule 15

// Why neither vessel gives way or stands on.
pub type Situation =
  | not_closing    // Rule 7
  | passing_clear  // Rule 7
  | diverging      // Rule 7
  | head_on        // Rule 14
  | unranked       // Rule 2
  | no_risk        // Rule 7
  | too_close      // Rule 8(d)

// Rule 13 applies "notwithstanding anything" in the others, so overtaking is always settled first.
pub fn verdict(pair: Encounter) -> Verdict fails Question {
  if pair.approach is some(approach) { from_plot(pair, approach) } else { from_bearings(pair) }
}

fn from_bearings(pair: Encounter) -> Verdict fails Question {
  if pair.overtaker is some(:vessel(who)) { return by_rule_13(pair, who) }
  if is_overtaking_in_doubt(pair) { fail Question.overtaker }
  if is_opening(pair) { return :neither(:not_closing) }
  by_steering_rules(pair)
    else :neither(if pair.is_diverging() { :diverging } else { :passing_clear })
}

// The five steps are those of NOTES.md.
fn from_plot(pair: Encounter, approach: Approach) -> Verdict fails Question {
  // 1. The user has named an overtaker, in a contact's line or in reply to step 3.
  if pair.overtaker is some(:vessel(who)) { return by_rule_13(pair, who) }

  // 2. The plot shows one.
  if pair.overtaker_by_plot() is some(who) { return by_rule_13(pair, who) }

  // 3. There may be one, and they aren't well clear.
  is_well_clear = not approach.has_risk() and approach.range >= approach.safe_distance
  if not is_well_clear and is_overtaking_in_doubt(pair) { fail Question.overtaker }

  // 4. Without risk, nobody else gives way.
  if not approach.has_risk() { return :neither(:no_risk) }

  // 5. With risk, the steering rules decide at any bearings, or else both have to act.
  by_steering_rules(pair) else :neither(:too_close)
}

fn by_rule_13(pair: Encounter, overtaker: Who) -> Verdict {
  is_astern = pair.is_following_in_stern_sector(overtaker)
  :gives_way(overtaker, if is_astern { :overtaking } else { :not_past_and_clear })
}

// Bearings can't show whether a follower is gaining, or whether a vessel that's now abeam came up
// from astern, so either is in doubt until the user says. After a large turn, it's up to the user
// to say so unasked, and the report says what was assumed.
fn is_overtaking_in_doubt(pair: Encounter) -> Bool {
  pair.overtaker is none and (has_follower(pair) or pair.has_similar_headings())
}

// Whether the range can't be closing, given that a vessel astern isn't gaining.
fn is_opening(pair: Encounter) -> Bool {
  has_follower(pair)
    or (bearing.is_abaft_beam(pair.from_first) and bearing.is_abaft_beam(pair.from_second))
}

fn has_follower(pair: Encounter) -> Bool {
  pair.is_following_in_stern_sector(:first) or pair.is_following_in_stern_sector(:second)
}

// Decides between vessels of which neither is overtaking: by status, and then by the wind or the
// bearings. Returns none for power-driven vessels that are neither head-on nor crossing.
fn by_steering_rules(pair: Encounter) -> Verdict? fails Question {
  first = pair.first.status
  second = pair.second.status
  if first.rank < second.rank { return :gives_way(:first, :lower_status) }
  if second.rank < first.rank { return :gives_way(:second, :lower_status) }

  match first {
    :power | :constrained if pair.is_diverging() => none
    :power | :constrained => between_power_vessels(
      bearing.sector(pair.from_first),
      bearing.sector(pair.from_second),
      pair.has_reciprocal_headings(),
    )
    :sail => between_sailing_vessels(pair)
    :fishing | :restricted | :not_under_command => :neither(:unranked)
  }
}

fn between_sailing_vessels(pair: Encounter) -> Verdict fails Question {
  first = pair.first.tack else fail Question.tack(:first)
  second = pair.second.tack else fail Question.tack(:second)
  if first != second {
    return :gives_way(if first is :port { :first } else { :second }, :port_tack)
  }

  seen =
    windward_by_bearings(first, bearing.sector(pair.from_first), bearing.sector(pair.from_second))
  windward = seen else pair.windward else fail Question.windward
  :gives_way(windward, :to_windward)
}

// On one tack, the windward vessel is the one on the other's windward side. The bearings show which
// that is only if the vessels see each other on opposite sides.
table windward_by_bearings(tack: Tack, from_first: Sector, from_second: Sector) -> Who? {
  :port      | :port      | :starboard => :second
  :port      | :starboard | :port      => :first
  :starboard | :port      | :starboard => :first
  :starboard | :starboard | :port      => :second
  _          | _          | _          => none
}

// Each sector is where that vessel sees the other. A vessel that sees a red sidelight ahead has a
// vessel crossing from her starboard side, unless their headings are nearly reciprocal. Green to
// green, both have the other to starboard, but their courses don't cross, so Rule 15 doesn't apply.
table between_power_vessels(from_first: Sector, from_second: Sector, reciprocal: Bool) -> Verdict? {
  :ahead          | :ahead          | _    => :neither(:head_on)
  :ahead          | _               | true => :neither(:head_on)
  _               | :ahead          | true => :neither(:head_on)
  :starboard      | :port or :ahead | _    => :gives_way(:first, :crossing)
  :ahead          | :port           | _    => :gives_way(:first, :crossing)
  :port or :ahead | :starboard      | _    => :gives_way(:second, :crossing)
  :port           | :ahead          | _    => :gives_way(:second, :crossing)
  :starboard      | :starboard      | _    => none
  :port           | :port           | _    => none
  :astern         | _               | _    => none
  _               | :astern         | _    => none
}
