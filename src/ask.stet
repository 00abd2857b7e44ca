// Asks the user one question at a time, in whichever way the console allows, and refuses answers
// that can't be used.
import io
import screen_io
import system
import unicode
import extra/prompt
import ./console { Way }
import ./matching { can_number, find_choice, rows }
import ./menu

// Why a question got no answer. At Ctrl-C or Ctrl-D, it fails with `screen_io.Interrupted` instead.
pub type NoAnswer =
  | input_ended  // Plain lines ran out.
  | escaped      // Esc was pressed in a menu.

// Input that isn't a terminal had a line that can't be used. Lines are numbered from 1.
pub data BadLine { number: Int, reason: Text }

// Counts the plain lines that have been read.
port LineCount {
  add_one()
  total() readonly -> Int
}

shared type Counter { lines: Int = 0 }

Counter is LineCount {
  fn add_one(edit self) { @lines += 1 }
  fn total(self) -> Int { @lines }
}

default LineCount = Counter {}

// Refuses the latest answer, for a reason that says what's expected. Only a terminal may be asked
// again, since a script's later lines would go to the wrong questions.
pub fn refuse(reason: Str) {
  claim if succeeds { Terminal.is_terminal(:input) returned true }

  way = console.way()
  if way is :piped_answers { fail BadLine { number: LineCount.total(), reason } }
  way.tell(reason)
}

// Shows a menu, and returns the index of the choice. On a terminal, Enter alone takes `suggested`.
pub fn choose(question: Str, choices: [Text], suggested: Size? = 0) -> Size {
  claim if refuse failed { fails BadLine }

  // Wherever text is typed, it's `find_choice` that says what it picks.
  claim if succeeds {
    (last menu_reply returned some(:marked(marked)) and result == marked)
      or (last find_choice(_, among) returned some(index) and among == choices and result == index)
  }

  way = console.way()
  expected = if can_number(choices) {
    "a number from 1 to {choices.size}"
  } else {
    "a choice in full"
  }

  loop {
    reply = match menu_reply(way, question, choices, suggested) {
      some(:marked(index)) => return index
      some(:escaped) => fail NoAnswer.escaped
      some(:typed(text)) => printable(text)
      none => plain_line(way, "{question}\n  {rows(choices).join("\n  ")}")
    }

    if reply is some(typed) and find_choice(typed, choices) is some(index) { return index }
    refuse("Type {expected}, or the start of just one choice.")
  }
}

// Returns none if no menu can be drawn.
fn menu_reply(way: Way, question: Str, choices: [Text], suggested: Size?) -> menu.Reply? {
  way.prompt(screen => with screen_io.ScreenIo = screen {
    menu.show(question, rows(choices), suggested, text => find_choice(try printable(text), choices))
  })
}

// Asks until `parse` accepts the answer, and refuses any other with `hint`.
pub fn until_valid<T: Owned>(question: Str, hint: Str, parse: fn(Str) -> T?) -> T {
  claim if refuse failed { fails BadLine }

  loop {
    if parse(line(question)) is some(value) { return value }
    refuse(hint)
  }
}

// Returns a line of printable text, with one space between its words, as a report would wrap it. On
// a terminal, Up and Ctrl-R bring back the lines in `history`, which is oldest first.
pub fn line(question: Str, history: [Text] = []) -> Text {
  claim if refuse failed { fails BadLine }

  way = console.way()
  edited_line(way, question, history) else plain_line(way, question)
}

// Returns none if no line editor can be drawn.
fn edited_line(way: Way, question: Str, history: [Text]) -> Text? {
  var input = prompt.Input.new("{question} ", copy history)
  while way.prompt(screen => with screen_io.ScreenIo = screen { input.read() }) is some(result) {
    :text(edited) = result else fail screen_io.Interrupted {}
    if printable(edited) is some(typed) { return typed }
    refuse(unprintable_hint)
  }

  none
}

fn plain_line(way: Way, question: Str) -> Text {
  way.tell(question)
  loop {
    bytes = io.read_stdin_line(system.no_limit) else fail NoAnswer.input_ended
    LineCount.add_one()
    if printable(bytes) is some(typed) {
      // A terminal has shown the answer already.
      if way is :piped_answers { io.print_error("> {typed}") }
      return typed
    }

    refuse(unprintable_hint)
  }
}

const unprintable_hint = "Type plain text, on one line."

fn printable(bytes: [u8]) -> Text? {
  text = unicode.trim(try bytes.utf8())
  if text.chars.any(char => char.is_unsafe_to_print()) { return none }
  unicode.words(text).join(" ")
}
