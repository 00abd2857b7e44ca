fn typed(line: Str) -> Track {
  track.parse_first(line) else track.parse_contact(line) else panic("that's a line of a plot")
}

// Gives where each sees the other, the range, and the CPA and its time, as in "45 315 4 0 14.1".
fn worked(first_line: Str, second_line: Str) -> Text {
  (first, second) = (typed(first_line), typed(second_line))
  var figures: List<Text> = [
    relative_bearing(first, second).text(),
    relative_bearing(second, first).text(),
    range(first, second).text(),
  ]

  if cpa(first, second) is some(found) { figures += [found.distance.text(), found.time.text()] }
  figures.map(figure => Text(figure.without_trailing_zeros())).join(" ")
}

test "a contact is worked out against the first vessel, or another contact" {
  expect worked("000 12", "045 4 270 12") == "45 315 4 0 14.1"
  expect worked("000 12", "025 4 270 12") == "25 295 4 1.37 13.3"
  expect worked("000 5", "150 3 000 8") == "150 330 3 1.5 52"
  expect worked("045 4 270 12", "315 4 090 12") == "0 0 5.66 0 14.1"
}

test "vessels that keep their distance, are opening or are at their closest aren't closing" {
  expect worked("000 5", "150 3 360 5") == "150 330 3"
  expect worked("010 0", "150 3 200 0") == "140 130 3"
  expect worked("000 12", "150 3 000 5") == "150 330 3"
  expect worked("000 12", "090 0.5 000 16") == "90 270 0.5"
}

test "closing is judged by the rounded time, or else by the rounded CPA and range" {
  expect worked("000 12", "000 0.01 000 0") == "0 180 0.01 0 0.1"
  expect worked("000 12.1", "000 0.01 000 0") == "0 180 0.01 0 0"
  expect worked("000 12", "029.9 0.01 000 0") == "29.9 209.9 0.01 0 0"
  expect worked("000 12", "030 0.01 000 0") == "30 210 0.01"
  expect worked("000 10", "030 0.01 000 0") == "30 210 0.01 0.01 0.1"
}

test "exact halves round up, however the plot is turned" {
  for turn in 0..3600 {
    at = [0, 1, 300, 600, 1800].map(tenths => Degrees.units((turn + tenths) % 3600).text())
    expect worked("{at[0]} 1", "{at[2]} 0.05 {at[0]} 0") == "30 210 0.05 0.03 2.6"
    expect worked("{at[0]} 6", "{at[3]} 0.03 {at[0]} 0") == "60 240 0.03 0.03 0.2"
    expect worked("{at[0]} 4 {at[0]} 0", "{at[1]} 4 {at[4]} 0") == "90.1 90.1 0.01"
  }
}

test "a bearing that rounds up to 360 is 000" {
  expect worked("269.9 4 000 0", "270 4 000 0") == "0 180 0.01"
}

// The time is 199.98 miles * cos 0.05° / (0.2 knots * sin 0.05°).
test "the slowest approach at the longest range keeps all its digits" {
  expect worked("000 99.99 090 0.1", "180 99.99 089.9 0.1") == "90 270.1 199.98 0.17 68748042.5"
}

// Returns how far east and north an arrow reaches.
fn east_north(size: F64, direction: Direction) -> (F64, F64) {
  angle = (F64(direction.units) / 10.0).to_radians()
  (size * angle.sin(), size * angle.cos())
}

// Whether a figure is the nearest whole number, as far as plain floats can tell.
fn is_rounded(units: Int, exact: F64) -> Bool { (F64(units) - exact).abs() <= 0.501 }

test "the figures are those of a plain model, in miles east and north" (
  first: Track,
  second: Track,
) {
  places = [first, second].map(own => east_north(F64(own.range.units) / 100.0, own.bearing))
  rates = [first, second].map(own => east_north(F64(own.speed.units) / 10.0, own.course))
  (east, north) = (places[1].0 - places[0].0, places[1].1 - places[0].1)
  (eastward, northward) = (rates[1].0 - rates[0].0, rates[1].1 - rates[0].1)
  expect is_rounded(range(first, second).units, east.hypot(north) * 100.0)

  // A contact that's this near is refused.
  if range(first, second) == 0 { return }

  seen = F64(relative_bearing(first, second).units + first.course.units)
  expect is_rounded(1800, (east.atan2(north).to_degrees() * 10.0 - seen + 1800.0).floor_mod(3600.0))

  squared = eastward * eastward + northward * northward
  if squared > 0.0 {
    moves = F64(relative_course(first, second).units + first.course.units)
    off = eastward.atan2(northward).to_degrees() * 10.0 - moves
    expect is_rounded(1800, (off + 1800.0).floor_mod(3600.0))
  }

  hours = if squared == 0.0 { 0.0 } else { -(east * eastward + north * northward) / squared }
  passing = (east + eastward * hours).hypot(north + northward * hours)
  if cpa(first, second) is some(found) {
    expect hours > 0.0
    expect is_rounded(found.time.units, hours * 600.0)
    expect is_rounded(found.distance.units, passing * 100.0)
  } else {
    expect hours * 600.0 < 0.501
    expect hours <= 0.0 or is_rounded(range(first, second).units, passing * 100.0)
  }
}

// This moves the contact along her track, and doesn't work out a CPA. Each step is a hundredth of
// the range, so she's at her nearest within a hundred.
test "at any range and speed, a fall of 0.01 miles is closing, and a rise isn't" {
  (own, speed): (Track, track.Speed) = (Track { course: 0, speed: each(0, 15, 99.9) }, each(7, 99))
  hundredths = each(1, 2, 3, 5, 16, 400)
  for place in 0..3600 by 150 {
    for course in 0..3600 by 150 {
      contact = Track {
        bearing: Degrees.units(place),
        range: Miles.units(hundredths),
        course: Degrees.units(course),
        speed,
      }

      (east, north) = east_north(F64(hundredths), contact.bearing)
      (eastward, northward) = east_north(F64(speed.units), contact.course)
      gaining = northward - F64(own.speed.units)
      step = F64(hundredths) / 100.0 / eastward.hypot(gaining)
      ranges = List.filled_by(
        101,
        at => (east + eastward * step * F64(at)).hypot(north + gaining * step * F64(at)),
      )

      is_closing = cpa(own, contact) is not none
      if ranges.any(later => later < ranges[0] - 0.99) { expect is_closing }
      if ranges[1] > ranges[0] * 1.0001 { expect not is_closing }
    }
  }
}
