// Works out two tracks on a flat sea, at steady courses and speeds. Every figure is rounded here,
// halves up, so the rules judge by just what the report shows.
part guarantees/figures

import ./bearing { Bearing, Degrees }
import ./track { Direction, Miles, Track }

pub type Minutes = Decimal(1)

// The closest point of approach: how near two vessels will come, and how soon.
pub data Cpa { distance: Miles, time: Minutes }

pub fn relative_bearing(observer: Track, seen: Track) -> Bearing {
  from_bow(observer, separation(observer, seen))
}

// Which way the one that's seen moves relative to the observer, clockwise from the observer's bow.
// It means nothing if neither moves relative to the other, but then they aren't closing.
pub fn relative_course(observer: Track, seen: Track) -> Bearing {
  from_bow(observer, relative_motion(observer, seen))
}

fn from_bow(observer: Track, line: Difference) -> Bearing {
  from_north = line.tenths + round_half_up(line.swing.to_degrees() * 10.0, scale: 900.0)
  Degrees.units((from_north - observer.course.units).floor_mod(3600))
}

pub fn range(first: Track, second: Track) -> Miles { range_along(separation(first, second)) }

fn range_along(sight: Difference) -> Miles {
  Miles.units(round_half_up(sight.length, scale: sight.length))
}

// Returns none if they aren't closing.
pub fn cpa(first: Track, second: Track) -> Cpa? {
  // They're closing only if the figures show it: it's some time off, or nearer than they are now.
  claim if result is some(found) { found.time > 0 or found.distance < range(first, second) }

  closest_approach(separation(first, second), relative_motion(first, second))
}

fn closest_approach(sight: Difference, motion: Difference) -> Cpa? {
  if motion.length == 0.0 { return none }

  // A hundredth of a mile takes 60 tenths of a minute, at a tenth of a knot.
  time_to_cover_range = 60.0 * sight.length / motion.length
  angle = radians(motion.tenths - sight.tenths) + (motion.swing - sight.swing)
  ahead = -angle.cos() * time_to_cover_range
  if ahead <= 0.0 { return none }

  time = Minutes.units(round_half_up(ahead, scale: time_to_cover_range))
  distance = Miles.units(round_half_up(angle.sin().abs() * sight.length, scale: sight.length))
  if time > 0 or distance < range_along(sight) { Cpa { distance, time } } else { none }
}

// A position in hundredths of a mile, or a velocity in tenths of a knot.
data Arrow { size: Int, direction: Direction }

// What lies between two arrows' heads. Its direction is a whole number of `tenths` of a degree,
// which are exact, and then a `swing` in radians.
data Difference { length: F64, tenths: Tenths, swing: F64 }

type Tenths = Int where 0 <= it < 3600

fn separation(from: Track, to: Track) -> Difference {
  difference(
    Arrow { size: from.range.units, direction: from.bearing },
    Arrow { size: to.range.units, direction: to.bearing },
  )
}

fn relative_motion(from: Track, to: Track) -> Difference {
  difference(
    Arrow { size: from.speed.units, direction: from.course },
    Arrow { size: to.speed.units, direction: to.course },
  )
}

// The floats are the same whichever arrow comes first, so the order of entry can't tip a rounding.
fn difference(from: Arrow, to: Arrow) -> Difference {
  if from.size < to.size or (from.size == to.size and from.direction <= to.direction) {
    return subtract(to, from)
  }

  back = subtract(from, to)
  Difference { ..back, tenths: (back.tenths + 1800) % 3600 }
}

fn subtract(longer: Arrow, shorter: Arrow) -> Difference {
  tenths = longer.direction.units
  if longer == shorter { return Difference { length: 0.0, tenths, swing: 0.0 } }
  if shorter.size == 0 {
    return Difference { length: F64(longer.size), tenths, swing: 0.0 }
  }

  // `along` is longer - shorter * cos(angle), in a form that loses no digits if they nearly cancel.
  angle = radians(tenths - shorter.direction.units)
  half_sine = (angle / 2.0).sin()
  along = F64(longer.size - shorter.size) + 2.0 * F64(shorter.size) * half_sine * half_sine
  across = F64(shorter.size) * angle.sin()
  Difference { length: along.hypot(across), tenths, swing: across.atan2(along) }
}

// Whole turns are dropped while the angle is still exact.
fn radians(tenths: Int) -> F64 {
  (F64((tenths + 1800).floor_mod(3600) - 1800) / 10.0).to_radians()
}

// An exact half, such as 5 * sin 30°, may come out a hair short in floats. They're off by a few
// parts in 1e16 of `scale`, the most that the figure could have been, so a little more is allowed.
fn round_half_up(figure: F64, scale: F64) -> Int {
  (figure + 0.5 + scale * 1e-14).floor().to_int() else panic("a plot's figures are all under 1e10")
}
