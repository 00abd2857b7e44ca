// Asks the user one question at a time. A terminal gets menus and a line editor, unless the output
// goes to a pipe, and anything else gets plain lines. Questions go to standard error, so that
// standard output holds only the reports. If standard error is redirected and the answers are
// typed, the questions go straight to the terminal.
import io
import screen_io
import system
import tasks
import terminal
import unicode
import extra/prompt
import ./menu
import ./matching

// Why a question got no answer. At Ctrl-C or Ctrl-D, it fails with `screen_io.Interrupted` instead.
pub type NoAnswer =
  | input_ended  // Plain lines ran out.
  | escaped      // Esc was pressed in a menu.

// Input that isn't a terminal had a line that can't be used. Lines are numbered from 1.
pub data BadLine { number: Int, reason: Text }

// Counts the plain lines that have been read.
port LineCount {
  add_one()
  total() readonly -> Int
}

shared type Counter { lines: Int = 0 }

Counter is LineCount {
  fn add_one(edit self) { @lines += 1 }
  fn total(self) -> Int { @lines }
}

default LineCount = Counter {}

// Refuses the latest answer, for a reason that says what's expected. Only a terminal may be asked
// again, since a script's later lines would go to the wrong questions.
pub fn refuse(reason: Str) {
  claim if succeeds { Terminal.is_terminal(:input) returned true }

  if not Terminal.is_terminal(:input) { fail BadLine { number: LineCount.total(), reason } }
  tell(reason)
}

// Shows a menu, and returns the index of the choice. On a terminal, Enter alone takes `suggested`.
pub fn choose(question: Str, choices: [Text], suggested: Size? = 0) -> Size {
  claim if refuse failed { fails BadLine }

  // Wherever text is typed, it's `find_choice` that says what it picks.
  claim if succeeds {
    (last menu_reply returned some(:marked(marked)) and result == marked)
      or (last matching.find_choice(_, among) returned some(index)
        and among == choices
        and result == index)
  }

  way = if matching.can_number(choices) {
    "a number from 1 to {choices.size}"
  } else {
    "a choice in full"
  }

  loop {
    reply = match menu_reply(question, choices, suggested) {
      some(:marked(index)) => return index
      some(:escaped) => fail NoAnswer.escaped
      some(:typed(text)) => printable(text)
      none => plain_line("{question}\n  {matching.rows(choices).join("\n  ")}")
    }

    if reply is some(typed) and matching.find_choice(typed, choices) is some(index) { return index }
    refuse("Type {way}, or the start of just one choice.")
  }
}

// Returns none if there's no terminal.
fn menu_reply(question: Str, choices: [Text], suggested: Size?) -> menu.Reply? {
  on_terminal(screen => with screen_io.ScreenIo = screen {
    menu.show(
      question,
      matching.rows(choices),
      suggested,
      text => matching.find_choice(try printable(text), choices),
    )
  })
}

// Runs a prompt, or returns none if there's no terminal to draw it on. Piped input is ruled out
// first, or else its end would send the next question to the terminal.
fn on_terminal<T: Owned, E>(run: fn(terminal.PromptIo) -> T fails E) -> T? {
  if not Terminal.is_terminal(:input) or may_be_piped() { return none }

  {
    if Terminal.is_terminal(:error) { return terminal.prompt(run) }
    some(terminal.take_over_output(() => terminal.prompt(run)))
  } catch terminal.NoTerminal(_) {
    none
  }
}

// Whether standard output may go to another program, such as `tee`. That could print a report on
// the terminal at any moment, and a prompt's raw mode would scramble it. Plain lines are always
// safe, so an output that can't be looked at counts as a pipe.
fn may_be_piped() -> Bool {
  if Terminal.is_terminal(:output) { return false }

  output = io.stat("/dev/stdout") catch _ { return true }
  output?.kind is not some(:file | :char_device)
}

// Gives a pipe's reader time to show a report, or the next question would land in the middle of it.
// There's no way to know when it has.
pub fn wait_for_report() {
  if Terminal.is_terminal(:input) and may_be_piped() { _ = tasks.sleep(200ms) }
}

// Prints where whoever is answering will see it.
fn tell(text: Str) {
  if Terminal.is_terminal(:input) and not Terminal.is_terminal(:error) {
    terminal.take_over_output(() => Console.print(text)) catch _ { io.print_error(text) }
  } else {
    io.print_error(text)
  }
}

// Asks until `parse` accepts the answer, and refuses any other with `hint`.
pub fn until_valid<T: Owned>(question: Str, hint: Str, parse: fn(Str) -> T?) -> T {
  claim if refuse failed { fails BadLine }

  loop {
    if parse(line(question)) is some(value) { return value }
    refuse(hint)
  }
}

// Returns a line of printable text, with one space between its words, as a report would wrap it. On
// a terminal, Up and Ctrl-R bring back the lines in `history`, which is oldest first.
pub fn line(question: Str, history: [Text] = []) -> Text {
  claim if refuse failed { fails BadLine }

  edited_line(question, history) else plain_line(question)
}

// Returns none if there's no terminal.
fn edited_line(question: Str, history: [Text]) -> Text? {
  var input = prompt.Input.new("{question} ", copy history)
  while on_terminal(screen => with screen_io.ScreenIo = screen { input.read() }) is some(result) {
    :text(edited) = result else fail screen_io.Interrupted {}
    if printable(edited) is some(typed) { return typed }
    refuse(unprintable_hint)
  }

  none
}

fn plain_line(question: Str) -> Text {
  tell(question)
  loop {
    bytes = io.read_stdin_line(system.no_limit) else fail NoAnswer.input_ended
    LineCount.add_one()
    if printable(bytes) is some(typed) {
      // A terminal has shown the answer already.
      if not Terminal.is_terminal(:input) { io.print_error("> {typed}") }
      return typed
    }

    refuse(unprintable_hint)
  }
}

const unprintable_hint = "Type plain text, on one line."

fn printable(bytes: [u8]) -> Text? {
  text = unicode.trim(try bytes.utf8())
  if text.chars.any(char => char.is_unsafe_to_print()) { return none }
  unicode.words(text).join(" ")
}
