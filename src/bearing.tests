test "each sector ends where the rules say" {
  expect sector(each(354, 359.9, 0, 6)) == :ahead
  expect sector(each(6.1, 90, 112.5)) == :starboard
  expect sector(each(112.6, 180, 247.4)) == :astern
  expect sector(each(247.5, 270, 353.9)) == :port
}

test "a bearing is read in three figures, or as red or green" {
  expect parse(each("45", "045", " 45.0 ", "045°", "g45", "Green 45")) == 45
  expect parse(each("330", "R30", "red 30°")) == 330
  expect parse(each("0", "360", "red 0", "green 0")) == 0
  expect parse(each("180", "red 180", "green 180")) == 180
  expect parse("red 112.5") == 247.5
}

test "anything else is refused, and not rounded or wrapped" {
  expect parse(each("", "red", "-1", "360.1", "720", "112.55", "red 181", "green -5")) is none
  expect parse(each("abeam", "4 5", "nan", "99999999999999999999999")) is none
}

test "a bearing may be followed by the word overtaking" {
  expect parse_sighting("red 30") == Sighting { bearing: 330, is_overtaking: false }
  expect parse_sighting(each("030 overtaking", "G30 Overtaking", "green 30° OVERTAKING"))
    == Sighting { bearing: 30, is_overtaking: true }
  expect parse_sighting(each("overtaking", "030overtaking", "030 over", "overtaking 030")) is none
  expect parse_sighting(each("361 overtaking", "030 overtaking overtaking")) is none
}

expect format(5) == "005°"
expect format(112.5) == "112.5°"

test "every bearing reads back as it's written" {
  for tenths in 0..3600 {
    bearing: Bearing = Degrees.units(tenths)
    expect parse(format(bearing)) == bearing
  }
}

test "no text makes the reader panic" (text: Text) { _ = (parse(text), parse_sighting(text)) }

test "green is to starboard and red to port, at every angle" {
  for tenths in 0..=1800 {
    angle = "{tenths / 10}.{tenths % 10}"
    expect parse("green {angle}")?.units == tenths
    expect parse("red {angle}")?.units == (3600 - tenths) % 3600
  }
}
