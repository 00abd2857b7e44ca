// Where a vessel is on a radar plot and how she's moving, as the user types it.
import ./bearing { Degrees }

// Clockwise from true north.
pub type Direction = Degrees where 0 <= it < 360

pub type Knots = Decimal(1)
pub type Speed = Knots where 0 <= it <= 99.9

// Nautical miles.
pub type Miles = Decimal(2)
pub type Distance = Miles where 0.01 <= it <= 99.99
pub type Range = Miles where 0 <= it <= 99.99

// A contact is overtaking the first vessel, or is being overtaken by her.
pub type Overtaking = overtaking | overtaken

// `bearing` and `range` are from the first vessel, so only her own range is 0. A stopped vessel's
// course is her heading.
pub data Track {
  bearing: Direction = 0,
  range: Range = 0,
  course: Direction,
  speed: Speed,
  overtaking: Overtaking? = none,
}

// Reads the first vessel's course and speed, as in "000 12".
pub fn parse_first(line: Str) -> Track? {
  [course, speed] = line.words().list() else return none
  Track { course: try parse_direction(course), speed: try parse_speed(speed) }
}

// Reads a contact's bearing, range, course and speed, as in "045 4 270 12". They may be followed by
// "overtaking" or "overtaken", in any case.
pub fn parse_contact(line: Str) -> Track? {
  words = line.words().list()
  overtaking: Overtaking? = match words {
    [_, _, _, _] => none
    [_, _, _, _, word] => try Overtaking.from_name(word.lower_ascii())
    else => return none
  }

  Track {
    bearing: try parse_direction(words[0]),
    range: try parse_distance(words[1]),
    course: try parse_direction(words[2]),
    speed: try parse_speed(words[3]),
    overtaking,
  }
}

pub fn parse_distance(text: Str) -> Distance? { Distance.of(try parse_figure<Miles>(text)) }

fn parse_speed(text: Str) -> Speed? { Speed.of(try parse_figure<Knots>(text)) }

fn parse_direction(text: Str) -> Direction? {
  angle = try parse_figure<Degrees>(text)
  if angle == 360 { 0 } else { Direction.of(angle) }
}

// `read` alone would also take a sign, an exponent, or zeros past the last place.
fn parse_figure<D: Decimal>(text: Str) -> D? {
  is_plain = text.bytes.all(byte => byte is '0'..='9' | '.')
  decimals = text.cut('.').1 else ""
  if is_plain and decimals.size <= D.places { D.read(text) } else { none }
}
