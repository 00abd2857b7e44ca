// "Order of entry" in NOTES.md, for a plot's figures. That the figures are right is only tested.
part of plot

// Two vessels that aren't in one place have the same figures in either order. Each bearing already
// goes by just the observer and the vessel that's seen.
pub proof fn order_changes_no_figure(a: Track, b: Track) {
  require a.range != b.range or a.bearing != b.bearing

  claim range(a, b) == range(b, a)
  claim cpa(a, b) == cpa(b, a)

  reversing_keeps_cpa(
    separation(a, b),
    relative_motion(a, b),
    separation(b, a),
    relative_motion(b, a),
  )
}

// Whether these are two plots of the same two vessels, one taken from each.
pub spec fn is_replotted(a: Track, b_from_a: Track, b: Track, a_from_b: Track) -> Bool {
  a.range == 0
    and b.range == 0
    and a_from_b.range == b_from_a.range > 0
    and a_from_b.bearing.units == (b_from_a.bearing.units + 1800) % 3600
    and a_from_b.course == a.course
    and a_from_b.speed == a.speed
    and b_from_a.course == b.course
    and b_from_a.speed == b.speed
    and match b_from_a.overtaking {
      some(:overtaking) => a_from_b.overtaking is some(:overtaken)
      some(:overtaken) => a_from_b.overtaking is some(:overtaking)
      none => a_from_b.overtaking is none
    }
}

// It doesn't matter which of two vessels the plot is taken from.
pub proof fn either_may_be_first(a: Track, b_from_a: Track, b: Track, a_from_b: Track) {
  require is_replotted(a, b_from_a, b, a_from_b)

  claim relative_bearing(a, b_from_a) == relative_bearing(a_from_b, b)
  claim relative_bearing(b_from_a, a) == relative_bearing(b, a_from_b)
  claim relative_course(a, b_from_a) == relative_course(a_from_b, b)
  claim relative_course(b_from_a, a) == relative_course(b, a_from_b)
  claim range(a, b_from_a) == range(b, a_from_b)
  claim cpa(a, b_from_a) == cpa(b, a_from_b)

  reversing_keeps_cpa(
    separation(a, b_from_a),
    relative_motion(a, b_from_a),
    separation(b, a_from_b),
    relative_motion(b, a_from_b),
  )
}

spec fn is_reversed(a: Difference, b: Difference) -> Bool {
  identical(a.length, b.length)
    and identical(a.swing, b.swing)
    and (a.tenths - b.tenths).abs() == 1800
}

proof fn reversing_keeps_cpa(
  sight: Difference,
  motion: Difference,
  back_sight: Difference,
  back_motion: Difference,
) {
  require is_reversed(sight, back_sight)
  require is_reversed(motion, back_motion) or (motion.length == 0.0 and back_motion.length == 0.0)

  claim closest_approach(sight, motion) == closest_approach(back_sight, back_motion)

  if is_reversed(motion, back_motion) {
    turns_are_dropped(motion.tenths - sight.tenths, back_motion.tenths - back_sight.tenths)
  }
}

proof fn turns_are_dropped(a: Int, b: Int) {
  require -7200 < a < 7200, a == b or (a - b).abs() == 3600

  claim identical(radians(a), radians(b))
}
