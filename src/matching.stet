// How a menu's choices are numbered, and which of them typed text picks, however it was typed.
import unicode

// A number can't stand both for a vessel named "2" and for the second choice.
pub fn can_number(choices: [Text]) -> Bool { choices.all(choice => choice.to_int() is none) }

pub fn rows(choices: [Text]) -> List<Text> {
  if not can_number(choices) { return copy choices }
  List.filled_by(choices.size, index => "{index + 1}. {choices[index]}")
}

// Finds a choice by its number, by its start, or by an abbreviation that it has in parentheses.
pub fn find_choice(typed: Str, choices: [Text]) -> Size? {
  claim if typed.to_int() is some(number) and not choices.has(typed) {
    if 1 <= number <= choices.size and every choice in choices { choice.to_int() is none } {
      result == number - 1
    } else {
      result is none
    }
  }

  // A choice that's typed in full is taken, whatever else it could be read as, unless another reads
  // the same.
  claim if choices.find(typed) is some(index) {
    result == index or (result is none and has_twin(choices, index))
  }

  // Words never pick one of two choices that read the same.
  claim if typed.to_int() is none and result is some(index) { not has_twin(choices, index) }

  if typed.to_int() is some(number) {
    if not can_number(choices) { return choices.find(typed) }
    return if 1 <= number <= choices.size { number - 1 } else { none }
  }

  key = unicode.name_key(typed)
  labels = choices.map(choice => unicode.name_key(choice))
  if labels.has(key) { return find_only(labels, label => label == key) }
  find_only(
    labels,
    label => label.starts_with(key)
      or (label.ends_with("({key})") and not repeats_one(label, labels)),
  )
}

// Whether a label repeats another after a colon, as "as before: not under command (NUC)" does. The
// abbreviation is then the other's.
fn repeats_one(label: Str, labels: [Text]) -> Bool {
  label.cut_text(": ").1 is some(rest) and labels.has(rest)
}

// Returns none if no label fits, or several do.
fn find_only(labels: [Text], fits: fn(Str) -> Bool) -> Size? {
  first = labels.find_where(label => fits(label))
  if first == labels.find_last_where(label => fits(label)) { first } else { none }
}

spec fn has_twin(choices: [Text], index: Size) -> Bool {
  any at, choice in choices {
    at != index and unicode.name_key(choice) == unicode.name_key(choices[index])
  }
}
