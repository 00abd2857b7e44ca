// Who keeps out of whose way: Rules 7, 8 and 12 to 18.
import ./bearing { Sector }
import ./encounter { Encounter, Question, Who }
import ./vessel { Tack }

// Only one vessel can be named as giving way, and the other then stands on.
pub type Verdict = gives_way(Who, Ground) | neither(Situation)

// Why a vessel gives way.
pub type Ground =
  | overtaking          // Rule 13(a) and (b)
  | not_past_and_clear  // Rule 13(d)
  | lower_status        // Rule 18
  | port_tack           // Rule 12(a)(i)
  | to_windward         // Rule 12(a)(ii)
  | crossing            // Rule 15

// Why neither vessel gives way or stands on.
pub type Situation =
  | not_closing    // Rule 7
  | passing_clear  // Rule 7
  | diverging      // Rule 7
  | head_on        // Rule 14
  | unranked       // Rule 2
  | no_risk        // Rule 7
  | too_close      // Rule 8(d)

pub fn verdict(pair: Encounter) -> Verdict fails Question {
  // Rule 13 applies "notwithstanding anything" in the others, so it comes first.
  if overtaker(pair) is some(who) {
    return :gives_way(
      who,
      if pair.is_following_in_stern_sector(who) { :overtaking } else { :not_past_and_clear },
    )
  }

  approach = pair.approach else {
    return if is_opening(pair) { :neither(:not_closing) } else { by_bearings(pair) }
  }

  if not approach.has_risk() { return :neither(:no_risk) }

  // The plot shows a risk, even where the bearings alone wouldn't.
  found = by_bearings(pair)
  if found is :neither(:not_closing | :passing_clear | :diverging) {
    :neither(:too_close)
  } else {
    found
  }
}

// Decides between vessels of which neither is overtaking.
fn by_bearings(pair: Encounter) -> Verdict fails Question {
  first = pair.first.status
  second = pair.second.status
  if first.rank < second.rank { return :gives_way(:first, :lower_status) }
  if second.rank < first.rank { return :gives_way(:second, :lower_status) }

  match first {
    :power | :constrained if pair.is_diverging() => :neither(:diverging)
    :power | :constrained => between_power_vessels(
      bearing.sector(pair.from_first),
      bearing.sector(pair.from_second),
      pair.has_reciprocal_headings(),
    )
    :sail => between_sailing_vessels(pair)
    :fishing | :restricted | :not_under_command => :neither(:unranked)
  }
}

fn overtaker(pair: Encounter) -> Who? fails Question {
  if pair.overtaker is some(:vessel(who)) { return who }
  if pair.overtaker_by_plot() is some(who) { return who }
  if pair.overtaker is none and is_overtaking_in_doubt(pair) { fail Question.overtaker }
  none
}

// Bearings can't show whether a follower is gaining, or whether a vessel that's now abeam came up
// from astern, so the user is asked wherever either is likely. After a large turn, or if a plot has
// them well clear, it's up to the user to say so, and the report says what was assumed.
fn is_overtaking_in_doubt(pair: Encounter) -> Bool {
  is_well_clear = pair.approach is some(approach)
    and not approach.has_risk()
    and approach.range >= approach.safe_distance

  not is_well_clear
    and (pair.is_following_in_stern_sector(:first)
      or pair.is_following_in_stern_sector(:second)
      or pair.has_similar_headings())
}

// Whether the range can't be closing, given that a vessel astern isn't gaining. A plot doesn't need
// this, since it shows whether they're closing.
fn is_opening(pair: Encounter) -> Bool {
  pair.is_following_in_stern_sector(:first)
    or pair.is_following_in_stern_sector(:second)
    or (bearing.is_abaft_beam(pair.from_first) and bearing.is_abaft_beam(pair.from_second))
}

fn between_sailing_vessels(pair: Encounter) -> Verdict fails Question {
  first = pair.first.tack else fail Question.tack(:first)
  second = pair.second.tack else fail Question.tack(:second)
  if first != second {
    return :gives_way(if first is :port { :first } else { :second }, :port_tack)
  }

  seen =
    windward_by_bearings(first, bearing.sector(pair.from_first), bearing.sector(pair.from_second))
  windward = seen else pair.windward else fail Question.windward
  :gives_way(windward, :to_windward)
}

// On one tack, the windward vessel is the one on the other's windward side. The bearings show which
// that is only if the vessels see each other on opposite sides.
table windward_by_bearings(tack: Tack, from_first: Sector, from_second: Sector) -> Who? {
  :port      | :port      | :starboard => :second
  :port      | :starboard | :port      => :first
  :starboard | :port      | :starboard => :first
  :starboard | :starboard | :port      => :second
  _          | _          | _          => none
}

// Each sector is where that vessel sees the other. A vessel that sees a red sidelight ahead has a
// vessel crossing from her starboard side, unless their headings are nearly reciprocal. Green to
// green, both have the other to starboard, but their courses don't cross, so Rule 15 doesn't apply.
table between_power_vessels(from_first: Sector, from_second: Sector, reciprocal: Bool) -> Verdict {
  :ahead          | :ahead          | _    => :neither(:head_on)
  :ahead          | _               | true => :neither(:head_on)
  _               | :ahead          | true => :neither(:head_on)
  :starboard      | :port or :ahead | _    => :gives_way(:first, :crossing)
  :ahead          | :port           | _    => :gives_way(:first, :crossing)
  :port or :ahead | :starboard      | _    => :gives_way(:second, :crossing)
  :port           | :ahead          | _    => :gives_way(:second, :crossing)
  :starboard      | :starboard      | _    => :neither(:passing_clear)
  :port           | :port           | _    => :neither(:passing_clear)
  :astern         | _               | _    => :neither(:not_closing)
  _               | :astern         | _    => :neither(:not_closing)
}
