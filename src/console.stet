// Where and how a question can be shown. Questions go to standard error, so that standard output
// holds only the reports. If standard error is redirected and the answers are typed, the questions
// go straight to the terminal.
import io
import tasks
import terminal

// The ways of asking.
pub type Way =
  | menus          // The answers are typed, with menus and a line editor if the terminal can draw.
  | plain_lines    // The answers are typed, but the output may go to a pipe.
  | piped_answers  // The answers come from a pipe or a file, one to a line.

pub fn way() -> Way {
  if not Terminal.is_terminal(:input) { return :piped_answers }
  if may_be_piped() { :plain_lines } else { :menus }
}

// Whether standard output may go to another program, such as `tee`. That could print a report on
// the terminal at any moment, and a prompt's raw mode would scramble it. Plain lines are always
// safe, so an output that can't be looked at counts as a pipe.
fn may_be_piped() -> Bool {
  if Terminal.is_terminal(:output) { return false }

  output = io.stat("/dev/stdout") catch _ { return true }
  output?.kind is not some(:file | :char_device)
}

// Whether whoever is answering wouldn't see what's printed to standard error.
fn Way.bypasses_stderr(self) -> Bool { self != :piped_answers and not Terminal.is_terminal(:error) }

// Draws a menu or a line editor. Returns none if the question has to be a plain line, because this
// way has no menus, or because the terminal turns out to be a dumb one.
pub fn Way.prompt<T: Owned, E>(self, run: fn(terminal.PromptIo) -> T fails E) -> T? {
  // The library would draw on the terminal as soon as piped answers had run out.
  if self != :menus { return none }

  {
    if not @bypasses_stderr() { return terminal.prompt(run) }
    some(terminal.take_over_output(() => terminal.prompt(run)))
  } catch terminal.NoTerminal(_) {
    none
  }
}

// Prints where whoever is answering will see it.
pub fn Way.tell(self, text: Str) {
  if @bypasses_stderr() {
    terminal.take_over_output(() => Console.print(text)) catch _ { io.print_error(text) }
  } else {
    io.print_error(text)
  }
}

// Gives a pipe's reader time to show a report, or the next question would land in the middle of it.
// There's no way to know when it has.
pub fn wait_for_report() {
  if way() is :plain_lines { _ = tasks.sleep(200ms) }
}
