// A console that says who keeps out of whose way at sea.
import cli
import io
import screen_io
import system
import ./ask
import ./interview
import ./session

// Asks about two or more vessels, and says who gives way, who stands on and who mustn't impede.
data Options {}

Options is cli.Cli

fn main() -> u8 {
  // A piped line that's refused never passes for success.
  claim if ask.refuse failed { result == 1 }

  _ = cli.read<Options>("keepclear") catch e { return cli.report(e) }
  io.print_error("Who keeps clear? For vessels in sight of one another, under the COLREGs.")
  session.run() catch e {
    return match e {
      screen_io.Interrupted(_) => 0
      ask.BadLine(bad) =>
        io.report(1, "keepclear: line {bad.number}: {system.unquoted_line(bad.reason)}")
      interview.Unfinished(_) =>
        io.report(1, "keepclear: the input ended in the middle of a scenario")
      system.FsError(reason) => io.report(2, "keepclear: the terminal failed: {reason}")
      io.Error(reason) => io.report(2, "keepclear: {reason}")
    }
  }

  0
}
