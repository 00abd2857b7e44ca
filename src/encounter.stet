// What's known about one pair of vessels.
//
// An optional fact is one that's asked for only if it matters. A rule that needs a missing one
// fails with the Question for it, so the rules themselves decide what the user is asked.
import ./bearing { Bearing, Degrees }
import ./plot { Cpa }
import ./track { Distance, Miles }
import ./vessel { Vessel }

pub table Waters | label: Str {
  open           | "open water"
  narrow_channel | "narrow channel"
  traffic_lane   | "traffic lane"
}

// One vessel of a pair, by the order in which they were entered.
pub type Who = first | second

pub fn Who.other(self) -> Who {
  if self is :first { :second } else { :first }
}

// The vessel that is coming up from astern, or that did and isn't yet past and clear.
pub type Overtaker = neither | vessel(Who)

pub type Question = length(Who) | passage(Who) | overtaker | tack(Who) | windward

// What a plot says of a pair, besides their bearings. They have no `cpa` unless they're closing.
// `first_moves` is the direction of the first vessel's motion relative to the second, from the
// second's bow, and `second_moves` is the other way round.
pub data Approach {
  range: Miles,
  cpa: Cpa?,
  safe_distance: Distance,
  first_moves: Bearing,
  second_moves: Bearing,
}

pub fn Approach.has_risk(self) -> Bool { @cpa is some(cpa) and cpa.distance < @safe_distance }

pub data Encounter {
  waters: Waters,
  first: Vessel,
  second: Vessel,
  from_first: Bearing,         // Where the first vessel sees the second.
  from_second: Bearing,        // Where the second vessel sees the first.
  approach: Approach? = none,  // Only in a plot.
  overtaker: Overtaker? = none,
  windward: Who? = none,
}

// Works out two vessels of a plot, given in the order of entry.
pub fn plotted(
  waters: Waters,
  safe_distance: Distance,
  first: Vessel,
  second: Vessel,
) -> Encounter {
  (some(own), some(other)) = (first.track, second.track) else panic("a plot's vessels have tracks")

  // A contact's line speaks only of her and the vessel that the plot is taken from.
  overtaker: Overtaker? = match other.overtaking {
    some(:overtaking) if own.range == 0 => :vessel(:second)
    some(:overtaken) if own.range == 0 => :vessel(:first)
    else => none
  }

  Encounter {
    waters,
    first,
    second,
    from_first: plot.relative_bearing(own, other),
    from_second: plot.relative_bearing(other, own),
    approach: Approach {
      range: plot.range(own, other),
      cpa: plot.cpa(own, other),
      safe_distance,
      first_moves: plot.relative_course(other, own),
      second_moves: plot.relative_course(own, other),
    },
    overtaker,
  }
}

pub fn Encounter.vessel(self, who: Who) -> edit Vessel {
  if who is :first { @first } else { @second }
}

// Returns where this vessel sees the other.
pub fn Encounter.bearing_from(self, who: Who) -> Bearing {
  if who is :first { @from_first } else { @from_second }
}

// Whether this vessel is in the other's stern sector, and heading toward her (Rule 13(b)).
pub fn Encounter.is_following_in_stern_sector(self, who: Who) -> Bool {
  bearing.sector(@bearing_from(who.other())) is :astern
    and not bearing.is_abaft_beam(@bearing_from(who))
}

// Returns the vessel that a plot shows to be overtaking (Rule 13(b)). Closing in the stern sector
// isn't enough, since she may have got there by being passed or by crossing.
pub fn Encounter.overtaker_by_plot(self) -> Who? {
  some(Approach { cpa: some(_), first_moves, second_moves, .. }) = @approach else return none
  if @is_following_in_stern_sector(:first) and bearing.is_track_from_astern(first_moves) {
    return :first
  }

  if @is_following_in_stern_sector(:second) and bearing.is_track_from_astern(second_moves) {
    return :second
  }

  none
}

// Returns how far the other's heading is to starboard of this vessel's, from -180° to 180°. On the
// same heading, the bearings would differ by exactly 180°.
fn Encounter.heading_difference(self, who: Who) -> Degrees {
  turn = @bearing_from(who) - @bearing_from(who.other()) + 180
  if turn > 180 { turn - 360 } else { turn }
}

pub fn Encounter.has_similar_headings(self) -> Bool { @heading_difference(:first).abs() < 90 }

// Whether the headings are within 6° of reciprocal.
pub fn Encounter.has_reciprocal_headings(self) -> Bool { @heading_difference(:first).abs() >= 174 }

// Whether one has the other to starboard and is seen to port, but their courses are parallel or
// drawing apart.
pub fn Encounter.is_diverging(self) -> Bool {
  Who.all.any(
    who => @bearing_from(who) < 180 < @bearing_from(who.other()) and @heading_difference(who) >= 0
  )
}
