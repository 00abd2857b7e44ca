// The helpers that the tests in end_to_end/ share. Those run the real main on a simulated machine,
// and have a file for each subject.
import extra/tui
import server/scenarios { CommandResult, HostProcess, becomes_true, run_command, start_command }

// The machine has a /dev/stdout that isn't a pipe, so `has_piped_output` stands for `> file`.
pub fn with_console(scene: fn()) {
  scenarios.run(main, autostart: false, files: [("/dev/stdout", "")], scene)
}

// Pipes in the answers, which are written here with ";" between them.
pub fn answer(answers: Str) -> CommandResult {
  run_command("", input: answers.replace(";", "\n") + "\n")
}

// Whether the run ended by refusing this line of its input.
pub fn stopped_at(run: CommandResult, number: Int) -> Bool {
  run.exit_code == 1
    and run.stderr.lines().last() is some(message)
    and message.starts_with("keepclear: line {number}: ")
}

pub const up = "\u{1b}[A"
pub const down = "\u{1b}[B"
pub const escape = "\u{1b}"
pub const ctrl_c = "\u{3}"
pub const ctrl_d = "\u{4}"

// Starts the program on a terminal, with its reports going to a file.
pub fn start_on_terminal(settings: Str = "") -> HostProcess {
  start_command(settings, has_piped_output: true, has_terminal: true)
}

// Returns the keys that type these answers, with Enter after each.
pub fn keys_for(answers: Str) -> Text { answers.replace(";", "\r") + "\r" }

// Types all of the answers on a terminal. The last has to end the program, without an error.
pub fn run_on_terminal(answers: Str, settings: Str = "") -> HostProcess {
  console = start_on_terminal(settings)
  console.type_text(keys_for(answers))
  expect console.wait_for_exit(5s) == 0
  console
}

// Types all of the answers on a terminal, leaves, and returns the reports.
pub fn typed_on_terminal(answers: Str, leave_by: Str = ctrl_d) -> Text {
  run_on_terminal("{answers};{leave_by}").stdout()
}

pub fn screen(console: HostProcess) -> Text {
  var pane = tui.Pane.new(80, 24, 0)
  _ = pane.push(console.terminal_output().bytes)
  pane.frame(0).text()
}

// Waits for the screen to show the text, and then types the keys.
pub fn reply(console: HostProcess, shown: Str, keys: Str) {
  expect becomes_true(1s, () => screen(console).contains(shown))
  console.type_text(keys)
}

const last_menu = "What next?\n  1. new scenario\n  2. show an earlier scenario\n  3. quit\n"

// Returns the questions that a run asked after the vessels were listed, other than for bearings.
pub fn follow_ups(run: CommandResult) -> Text {
  after_vessels = run.stderr.cut_text("Relative bearing").1 else panic("no bearing was asked for")
  after_vessels.trim_suffix(last_menu)
    .lines()[1..]
    .filter(line => line.ends_with("?") and not line.starts_with("Relative"))
    .join(" ")
}

// Returns the question about overtaking that a run asked, if it asked one.
pub fn overtaking_question(run: CommandResult) -> Text? {
  run.stderr.lines().first_where(line => line.contains("from astern")).map(line => Text(line))
}

pub const which_came_up = "Which came up from astern, or may have, and isn't yet past and clear?"

// Pipes in answers that have to be just those that are needed, and returns the reports.
pub fn report_for(answers: Str) -> Text {
  run = answer(answers)
  expect run.exit_code == 0 and run.stderr.ends_with(last_menu)
  run.stdout
}

// Returns a report's rows for one pair, with single spaces in place of its layout. That's checked
// here: each body is in its column, and a rule has a new line below the vessel that it's about.
pub fn rows_of(report: Str, title: Str = "A and B") -> Text {
  from_title = report.cut_text("\n\n{title}\n").1 else panic("the report lacks a pair")
  rows = from_title.cut_text("\n\n").0
  var is_below_subject = false
  for line in rows.lines() {
    (heading, body) = (line[..14].trim(), line[14..])
    expect line[..14] == "  {heading}".pad_end(14) and not body.starts_with(" ")
    if is_below_subject and heading.is_empty() { expect body.starts_with("Rule ") }
    is_below_subject = heading is "Gives way" | "Stands on" | "Not impede"
  }

  rows.words().list().join(" ")
}

// Returns the rows that these answers give one pair.
pub fn judged(answers: Str, title: Str = "A and B") -> Text { rows_of(report_for(answers), title) }

// Returns what follows the vessels' lines in the report for these answers, with just the title of
// each pair that's in full.
pub fn outline(answers: Str) -> Text {
  report_for(answers)
    .trim_suffix("\n\n")
    .split_text("\n\n")
    .list()[1..]
    .map(block => Text(if block.contains("\n  Bearings ") { block.cut('\n').0 } else { block }))
    .join("\n")
}

pub const by_rule_7 = "Gives way neither Stands on neither Rule 7:"
pub const by_rule_14 = "Gives way neither Stands on neither Rule 14:"
pub const assumes_row = "  Assumes     neither is still overtaking the other (Rule 13(d))\n"

// Launch is asked for her length, 12.5 m, and is crossing the channel.
pub const launch_in_channel = "narrow;Ship;power;Launch;power;no;40;320;crossing;confined;12.5"

// A plot in open water, whose first vessel heads north at 12 knots.
pub const plot_start = "plot;open;1;A;power;000 12"

// In that plot, she and A are on a collision course.
pub const collision_contact = "C;power;045 4 270 12"
