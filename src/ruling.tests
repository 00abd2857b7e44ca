import ./bearing { Degrees }

// Returns where a point that's `east` and `north` of a vessel bears from her bow.
fn sighted(east: F64, north: F64, heading: Int) -> Bearing {
  tenths = (east.atan2(north).to_degrees() * 10.0).round().to_int() else panic("it's an angle")
  Degrees.units((tenths - heading * 10).floor_mod(3600))
}

// This works from the vessels' motion, and not from the rules' sectors. Both would reach one point
// in an hour, the first heading north at 10 knots.
test "power-driven vessels on a collision course are never left without an answer" {
  for heading in 1..360 {
    for speed in [0.5, 3.0, 9.0, 10.0, 11.0, 25.0, 60.0] {
      east = -speed * F64(heading).to_radians().sin()
      north = 10.0 - speed * F64(heading).to_radians().cos()
      from_first = sighted(east, north, 0)
      from_second = sighted(-east, -north, heading)
      overtaker: Overtaker = if 112.5 < from_first < 247.5 {
        :vessel(:second)
      } else if 112.5 < from_second < 247.5 {
        :vessel(:first)
      } else {
        :neither
      }

      ship = Vessel { name: "", status: :power }
      pair = Encounter {
        waters: :open,
        first: ship,
        second: ship,
        from_first,
        from_second,
        overtaker,
      }

      :ruled(ruling) = decide(pair) else panic("every fact was given")
      match ruling.verdict {
        :gives_way(who, :overtaking) => expect (who is :first) == (speed < 10.0)
        :gives_way(who, :crossing) => expect (who is :first) == (heading > 180)
        else => expect ruling.verdict == :neither(:head_on) and 168 <= heading <= 192
      }
    }
  }
}

// The first vessel heads north at 10 knots. The second starts two miles off, in her stern sector.
test "a vessel that came up from astern is asked about for as long as she's closing" {
  ship = Vessel { name: "", status: :power }
  var steps_abeam = 0
  for start in 115..=245 by 10 {
    for heading in 0..360 by 5 {
      for speed in [11.0, 15.0, 40.0] {
        east_rate = speed * F64(heading).to_radians().sin()
        north_rate = speed * F64(heading).to_radians().cos() - 10.0
        var east = 2.0 * F64(start).to_radians().sin(), north = 2.0 * F64(start).to_radians().cos()
        while east * east_rate + north * north_rate < -0.1 {
          from_first = sighted(east, north, 0)
          from_second = sighted(-east, -north, heading)
          pair = Encounter { waters: :open, first: ship, second: ship, from_first, from_second }
          expect decide(pair) == :needs(:overtaker)
          if not (112.5 < from_first < 247.5) { steps_abeam += 1 }
          east += east_rate / 60.0
          north += north_rate / 60.0
        }
      }
    }
  }

  expect steps_abeam > 0  // Some did draw out of the stern sector.
}

// Returns how fast a vessel is going east and north.
fn velocity(own: Track) -> (F64, F64) {
  (speed, course) = (F64(own.speed.units), (F64(own.course.units) / 10.0).to_radians())
  (speed * course.sin(), speed * course.cos())
}

// Whether one vessel was in the other's stern sector long ago, had both held course and speed.
fn was_astern_long_ago(own: Track, other: Track) -> Bool {
  (ours, theirs) = (velocity(own), velocity(other))
  112.5 < sighted(theirs.0 - ours.0, theirs.1 - ours.1, other.course.units / 10) < 247.5
}

// This runs the tracks backward, and doesn't use the rule's 67.5°.
test "a plot names an overtaker unasked just if her steady track leads back astern" {
  own = Track { course: each(0, 235), speed: each(0, 12) }
  speed: track.Speed = each(0, 6, 12, 13, 30)
  for place in 0..3600 by 50 {
    for course in 0..3600 by 50 {
      contact = Track {
        bearing: Degrees.units(place),
        range: 2,
        course: Degrees.units(course),
        speed,
      }

      pair = encounter.plotted(
        :open,
        1,
        Vessel { name: "A", status: :power, track: own },
        Vessel { name: "B", status: :power, track: contact },
      )

      is_closing = plot.cpa(own, contact) is not none
      roles: List<(Who, Track, Track)> = [(:first, own, contact), (:second, contact, own)]
      for (who, behind, ahead) in roles {
        is_named = decide(pair) is :ruled(ruling) and ruling.verdict == :gives_way(who, :overtaking)
        expect not is_named or behind.speed > ahead.speed
        expect is_named
          == (is_closing
            and pair.is_following_in_stern_sector(who)
            and was_astern_long_ago(behind, ahead))
      }
    }
  }
}
