// Relative bearings, and the sectors around a vessel that the steering rules speak of.

// Tenths of a degree are exact, so the 112.5° of Rule 13 is too.
pub type Degrees = Decimal(1)

// Where something lies from a vessel, measured clockwise from her bow.
pub type Bearing = Degrees where 0 <= it < 360

// `astern` is more than 22.5° abaft the beam (Rule 13(b)). Rule 14 gives no figure for "ahead or
// nearly ahead", so `ahead` is the customary half a compass point, rounded to 6°, on either bow.
pub type Sector = ahead | starboard | astern | port

pub fn sector(bearing: Bearing) -> Sector {
  if bearing <= 6 or bearing >= 354 { return :ahead }
  if bearing <= 112.5 { return :starboard }
  if bearing < 247.5 { :astern } else { :port }
}

pub fn is_abaft_beam(bearing: Bearing) -> Bool { 90 < bearing < 270 }

// Whether a track in this direction comes from the stern sector.
pub fn is_track_from_astern(direction: Bearing) -> Bool { direction < 67.5 or direction > 292.5 }

// Reads a bearing from 0 to 360, or up to 180 from the bow on one side, as in "red 30" or "G45".
pub fn parse(text: Str) -> Bearing? {
  lower = text.lower_ascii()
  typed = lower.trim().trim_suffix("°")
  if (typed.strip_prefix("green") else typed.strip_prefix("g")) is some(angle) {
    return clockwise(try parse_angle(angle, 180))
  }

  if (typed.strip_prefix("red") else typed.strip_prefix("r")) is some(angle) {
    return clockwise(360 - try parse_angle(angle, 180))
  }

  clockwise(try parse_angle(typed, 360))
}

// A vessel's bearing, and whether she came up from astern of the observer and isn't yet past and
// clear.
pub data Sighting { bearing: Bearing, is_overtaking: Bool }

// Reads a bearing that may be followed by a space and "overtaking", in any case.
pub fn parse_sighting(text: Str) -> Sighting? {
  claim if result is some(sighting) {
    sighting.is_overtaking == text.lower_ascii().ends_with(" overtaking")
  }

  lower = text.lower_ascii()
  before_word = lower.strip_suffix(" overtaking")
  Sighting { bearing: try parse(before_word else lower), is_overtaking: before_word is not none }
}

fn parse_angle(text: Str, most: Degrees) -> Degrees? {
  angle = try Degrees.read(text.trim())
  if 0 <= angle <= most { angle } else { none }
}

fn clockwise(angle: Degrees) -> Bearing {
  require 0 <= angle <= 360

  if angle == 360 { 0 } else { angle }
}

// Writes a bearing in three figures, as in 045° or 112.5°.
pub fn format(bearing: Bearing) -> Text {
  whole = (bearing.units / 10).zero_pad(3)
  tenths = bearing.units % 10
  if tenths == 0 { "{whole}°" } else { "{whole}.{tenths}°" }
}
