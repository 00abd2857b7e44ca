const choices: List<Text> = ["Ark Royal", "Ark", "not under command (NUC)", "Écho"]

test "a choice is found by its number, its start or its abbreviation" {
  expect find_choice(each("1", "ark r", "ARK ROYAL"), choices) == 0
  expect find_choice("ark", choices) == 1
  expect find_choice(each("3", "n", "nuc"), choices) == 2
  expect find_choice("é", choices) == 3
}

test "an unclear answer chooses nothing" {
  expect find_choice(each("", "0", "5", "-1", "ar", "command"), choices) is none
}

test "a choice that repeats another leaves it the abbreviation, but two that share one get neither" {
  expect find_choice("nuc", choices + ["as before: not under command (NUC)"]) == 2
  expect find_choice("sea", ["Fox (Sea)", each("Red Fox (Sea)", "No. 2: Hen (Sea)")]) is none
}
