test "a length is read exactly, with or without its unit" {
  expect parse_length(each("20", "20.00", "20m", "20 m", "020")) == 20
  expect parse_length("19.99") == 19.99
  expect parse_length("0.01") == 0.01
}

// 19.999 would be rounded to 20, which isn't small under Rules 9 and 10.
test "anything else is refused, and not rounded or taken for meters" {
  expect parse_length(each("", "m", "0", "-3", "19.999", "19,5", "60 ft", "2 nm", "20 mm")) is none
  expect parse_length("99999999999999999999999") is none
}

test "no text makes the reader panic" (text: Text) { _ = parse_length(text) }
