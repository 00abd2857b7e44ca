// A console that says who keeps out of whose way at sea.
import cli
import io
import screen_io
import system
import ./ask
import ./interview
import ./report

// Asks about two or more vessels, and says who gives way, who stands on and who mustn't impede.
data Options {}

Options is cli.Cli

const greeting = "Who keeps clear? For vessels in sight of one another, under the COLREGs."

fn run() {
  io.print_error(greeting)
  scenario = interview.ask_scenario(interview.ask_waters())
  io.write_stdout("\n{report.text(scenario, 1)}\n")
}

fn main() -> u8 {
  _ = cli.read<Options>("keepclear") catch e { return cli.report(e) }
  run() catch e {
    return match e {
      ask.NoAnswer(:escaped) | screen_io.Interrupted(_) => 0
      system.FsError(reason) => io.report(2, "keepclear: the terminal failed: {reason}")
      ask.NoAnswer(:input_ended) =>
        io.report(1, "keepclear: the input ended in the middle of a scenario")
      io.Error(reason) => io.report(2, "keepclear: {reason}")
    }
  }

  0
}
