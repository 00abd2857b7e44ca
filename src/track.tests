test "the first vessel's line is her course and speed, and nothing else" {
  expect parse_first(each("000 12", "0 12.0", "360 12")) == Track { course: 0, speed: 12 }
  expect parse_first("359.9 0") == Track { course: 359.9, speed: 0 }
  expect parse_first(each("", "000", "000 12 overtaking", "045 4 270 12", "12 000.00")) is none
}

const crossing = Track { bearing: 45, range: 4, course: 270, speed: 12 }

test "a contact's line is her bearing, range, course and speed" {
  expect parse_contact(each("045 4 270 12", "45.0 4.00 270.0 12.0")) == crossing
  expect parse_contact("360 .01 360 0") == Track { range: 0.01, course: 0, speed: 0 }
  expect parse_contact("359.9 99.99 0.1 99.9")
    == Track { bearing: 359.9, range: 99.99, course: 0.1, speed: 99.9 }
}

test "it may end in overtaking or overtaken, in any case" {
  expect parse_contact("045 4 270 12 {each("overtaking", "Overtaking")}")
    == Track { ..crossing, overtaking: :overtaking }
  expect parse_contact("045 4 270 12 {each("overtaken", "OVERTAKEN")}")
    == Track { ..crossing, overtaking: :overtaken }
}

test "a line of any other shape is refused" {
  expect parse_contact(each("", "045 4 270", "045 4 270 overtaking", "red 45 4 270 12")) is none
  expect parse_contact("045 4 270 12{each(" 1", " over", "overtaken", " overtaking overtaken")}")
    is none
}

test "a figure that's out of range or has too many decimals is refused, and not rounded" {
  direction = each("360.1", "45.05", "45.00", "g45", "045°")
  expect parse_contact(each("{direction} 4 270 12", "045 4 {direction} 12")) is none
  expect parse_contact("045 {each("0", "0.00", "100", "4.001", "4.000")} 270 12") is none
  expect parse_contact("045 4 270 {each("100", "12.05")}") is none
}

test "a figure is only digits and a point" {
  expect parse_speed(each("", ".", "-0", "+5", "1e1", "1.2.", "nan", "9".repeat(30))) is none
}

test "every track reads back as it's written" (track: Track) {
  motion = "{track.course.text()} {track.speed.text()}"
  expect parse_first(motion) == Track { course: track.course, speed: track.speed }

  word = track.overtaking?.name else ""
  contact = parse_contact("{track.bearing.text()} {track.range.text()} {motion} {word}")
  expect if track.range == 0 { contact is none } else { contact == track }
}

test "no text makes the readers panic" (text: Text) {
  _ = (parse_first(text), parse_contact(text), parse_contact("1 {text} 1 1"))
}
