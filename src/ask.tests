const choices: List<Text> = ["Ark Royal", "Ark", "not under command (NUC)", "Écho"]

test "a choice is found by its number, its start or its abbreviation" {
  expect find_choice(each("1", "ark r", "ARK ROYAL"), choices) == 0
  expect find_choice("ark", choices) == 1
  expect find_choice(each("3", "n", "nuc"), choices) == 2
  expect find_choice("é", choices) == 3
}

test "an unclear answer chooses nothing" {
  expect find_choice(each("", "0", "5", "-1", "ar", "command"), choices) is none
}

test "only printable text is taken" {
  expect printable(" Écho\t") == "Écho"
  expect printable([0x1b, 'c']) is none
  expect printable([0xff]) is none
}
