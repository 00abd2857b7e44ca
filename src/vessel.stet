// What the user says about one vessel.
import unicode
import ./track { Track }

// `rank` is the order of Rule 18(a) to (c), in which the lower keeps out of the way of the higher.
// A vessel constrained by her draft is power-driven (Rule 3(h)), and is only not to be impeded.
pub table Status    | rank: Int | label: Str {
  power             | 0         | "power-driven"
  sail              | 1         | "sailing"
  fishing           | 2         | "fishing"
  restricted        | 3         | "restricted in ability to maneuver (RAM)"
  not_under_command | 3         | "not under command (NUC)"
  constrained       | 0         | "constrained by draft (CBD)"
}

pub type Meters = Decimal(2)
pub type Length = Meters where it > 0

// How a vessel uses a narrow channel or a traffic lane. `confined` is following a channel, and able
// to navigate safely only within it. In a lane, `crossing` includes joining and leaving.
pub type Passage = confined | following | crossing

// The side that a sailing vessel has the wind on.
pub type Tack = port | starboard

// She has a track only in a plot. Any other optional field is none until an answer turns on it.
pub data Vessel {
  name: Text,
  status: Status,
  length: Length? = none,
  passage: Passage? = none,
  tack: Tack? = none,
  track: Track? = none,
}

pub fn Vessel.is_named(self, name: Str) -> Bool {
  unicode.name_key(@name) == unicode.name_key(name)
}

// Returns her status, and her length if it's known.
pub fn Vessel.description(self) -> Text {
  length = @length else return @status.label
  "{@status.label}, {length.text().without_trailing_zeros()} m"
}

// Reads a length in meters, as in "19.5" or "180 m".
pub fn parse_length(text: Str) -> Length? {
  Length.of(try Meters.read(text.trim_suffix("m").trim()))
}
