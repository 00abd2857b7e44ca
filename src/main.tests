// These tests run the real main on a simulated machine.
import extra/tui
import server/scenarios { CommandResult, HostProcess, becomes_true, run_command, start_command }
import ./encounter { Waters }
import ./vessel { Passage, Status, Tack }

// The machine has a /dev/stdout that isn't a pipe, so `has_piped_output` stands for `> file`.
pub fn with_console(scene: fn()) {
  scenarios.run(main, autostart: false, files: [("/dev/stdout", "")], scene)
}

// Pipes in the answers, which are written here with ";" between them.
pub fn answer(answers: Str) -> CommandResult {
  run_command("", input: answers.replace(";", "\n") + "\n")
}

// Whether the run ended by refusing this line of its input.
pub fn stopped_at(run: CommandResult, number: Int) -> Bool {
  run.exit_code == 1
    and run.stderr.lines().last() is some(message)
    and message.starts_with("keepclear: line {number}: ")
}

pub const up = "\u{1b}[A"
pub const down = "\u{1b}[B"
pub const escape = "\u{1b}"
pub const ctrl_c = "\u{3}"
pub const ctrl_d = "\u{4}"

// Starts the program on a terminal, with its reports going to a file.
pub fn start_on_terminal(settings: Str = "") -> HostProcess {
  start_command(settings, has_piped_output: true, has_terminal: true)
}

// Returns the keys that type these answers, with Enter after each.
pub fn keys_for(answers: Str) -> Text { answers.replace(";", "\r") + "\r" }

// Types all of the answers on a terminal. The last has to end the program, without an error.
pub fn run_on_terminal(answers: Str, settings: Str = "") -> HostProcess {
  console = start_on_terminal(settings)
  console.type_text(keys_for(answers))
  expect console.wait_for_exit(5s) == 0
  console
}

// Types all of the answers on a terminal, leaves, and returns the reports.
pub fn typed_on_terminal(answers: Str, leave_by: Str = ctrl_d) -> Text {
  run_on_terminal("{answers};{leave_by}").stdout()
}

pub fn screen(console: HostProcess) -> Text {
  var pane = tui.Pane.new(80, 24, 0)
  _ = pane.push(console.terminal_output().bytes)
  pane.frame(0).text()
}

// Waits for the screen to show the text, and then types the keys.
pub fn reply(console: HostProcess, shown: Str, keys: Str) {
  expect becomes_true(1s, () => screen(console).contains(shown))
  console.type_text(keys)
}

const last_menu = "What next?\n  1. new scenario\n  2. show an earlier scenario\n  3. quit\n"

// Returns the questions that a run asked after the vessels were listed, other than for bearings.
pub fn follow_ups(run: CommandResult) -> Text {
  after_vessels = run.stderr.cut_text("Relative bearing").1 else panic("no bearing was asked for")
  after_vessels.trim_suffix(last_menu)
    .lines()[1..]
    .filter(line => line.ends_with("?") and not line.starts_with("Relative"))
    .join(" ")
}

// Returns the question about overtaking that a run asked, if it asked one.
pub fn overtaking_question(run: CommandResult) -> Text? {
  run.stderr.lines().first_where(line => line.contains("from astern")).map(line => Text(line))
}

pub const which_came_up = "Which came up from astern, or may have, and isn't yet past and clear?"

// Pipes in answers that have to be just those that are needed, and returns the reports.
fn report_for(answers: Str) -> Text {
  run = answer(answers)
  expect run.exit_code == 0 and run.stderr.ends_with(last_menu)
  run.stdout
}

// Returns a report's rows for one pair, with single spaces in place of its layout. That's checked
// here: each body is in its column, and a rule has a new line below the vessel that it's about.
pub fn rows_of(report: Str, title: Str = "A and B") -> Text {
  from_title = report.cut_text("\n\n{title}\n").1 else panic("the report lacks a pair")
  rows = from_title.cut_text("\n\n").0
  var is_below_subject = false
  for line in rows.lines() {
    (heading, body) = (line[..14].trim(), line[14..])
    expect line[..14] == "  {heading}".pad_end(14) and not body.starts_with(" ")
    if is_below_subject and heading.is_empty() { expect body.starts_with("Rule ") }
    is_below_subject = heading is "Gives way" | "Stands on" | "Not impede"
  }

  rows.words().list().join(" ")
}

// Returns the rows that these answers give one pair.
pub fn judged(answers: Str, title: Str = "A and B") -> Text { rows_of(report_for(answers), title) }

// Returns what follows the vessels' lines in the report for these answers, with just the title of
// each pair that's in full.
pub fn outline(answers: Str) -> Text {
  report_for(answers)
    .trim_suffix("\n\n")
    .split_text("\n\n")
    .list()[1..]
    .map(block => Text(if block.contains("\n  Bearings ") { block.cut('\n').0 } else { block }))
    .join("\n")
}

pub const by_rule_7 = "Gives way neither Stands on neither Rule 7:"
pub const by_rule_14 = "Gives way neither Stands on neither Rule 14:"
pub const assumes_row = "  Assumes     neither is still overtaking the other (Rule 13(d))\n"

// Launch is asked for her length, 12.5 m, and is crossing the channel.
pub const launch_in_channel = "narrow;Ship;power;Launch;power;no;40;320;crossing;confined;12.5"

// All that's true of three vessels, whether or not it's asked. `overtakes` and `is_to_windward` are
// about the next vessel round.
data Fleet { waters: Waters, vessels: [Facts; 3] }

data Facts {
  status: Status,
  is_small: Bool,
  passage: Passage,
  tack: Tack,
  sees: [u8; 3],
  overtakes: Bool,
  is_to_windward: Bool,
}

const names: List<Text> = ["Alba", "Brig", "Cutty"]

// Returns the true reply to a question about one vessel or two, going only by its words.
fn Fleet.reply(self, question: Str) -> Text {
  named = question.words().filter_map(word => names.find(word.trim_chars(ascii_set(",?"))))
  own = @vessels[named[0]]
  if question.starts_with("Length") {
    return if own.is_small { "19.99" } else { "20" }
  }

  if question.starts_with("How is") { return own.passage.name }
  if question.starts_with("On which side") { return own.tack.name }
  if question.contains("the lane?") {
    return if own.passage is :crossing { "no" } else { "yes" }
  }

  if question.starts_with("Relative") {
    return "{Int(@vessels[named[1]].sees[named[0]]) * 40 % 360}"
  }

  (a, b) = (named[0], named[1])
  (one, next) = if (a + 1) % 3 == b { (a, b) } else { (b, a) }
  facts = @vessels[one]
  if question.contains("windward?") {
    return names[if facts.is_to_windward { one } else { next }]
  }

  if question.starts_with("Which came") {
    return if facts.overtakes { names[one] } else { "neither" }
  }

  if not facts.overtakes { "no" } else if one == a { "yes" } else { "just" }
}

// Enters these vessels in this order, replies to whatever's asked, and returns the report.
fn Fleet.enter(self, order: [Size]) -> Text {
  var script = "{Int(@waters) + 1}"
  for at, place in order {
    script.add(";{names[place]};{Int(@vessels[place].status) + 1}")
    if at > 0 {
      script.add(if at + 1 < order.size { ";yes" } else { ";no" })
    }
  }

  loop {
    run = answer(script)
    if run.exit_code == 0 { return run.stdout }
    expect run.stderr.ends_with("the input ended in the middle of a scenario\n")
    since_last_reply = run.stderr.split_text("\n> ").last() else panic("there's always one part")
    question = since_last_reply.cut('\n').1 else panic("no question was asked")
    script.add(";{@reply(question)}")
  }
}

// Returns what a report says of two vessels, after their bearings. Its duties may be in any order.
fn said_of(report: Str, a: Size, b: Size) -> List<Text> {
  titles = ["{names[a]} and {names[b]}\n", "{names[b]} and {names[a]}\n"]
  blocks = report.split_text("\n\n").filter(block => titles.any(title => block.starts_with(title)))
  expect blocks.size == 1
  (rows, note) = blocks[0].cut_text("\n  Note")
  parts = rows.lines()[3..].join("\n").split_text("\n  Not impede").map(part => Text(part))
  [parts[0]] + parts[1..].sorted() + [Text(note else "")]
}

test "among three vessels in any order, a pair gets the answer that it gets alone" (fleet: Fleet)
    with scenarios {
  with_console(() => {
    pairs: List<[Size; 2]> = [[0, 1], [0, 2], [1, 2]]
    alone = pairs.map(pair => said_of(fleet.enter(pair), pair[0], pair[1]))
    orders: List<[Size; 3]> = [[0, 1, 2], [0, 2, 1], [1, 0, 2], [1, 2, 0], [2, 0, 1], [2, 1, 0]]
    for order in orders {
      report = fleet.enter(order)
      expect pairs.map(pair => said_of(report, pair[0], pair[1])) == alone
    }
  })
}

// A plot in open water, whose first vessel heads north at 12 knots.
pub const plot_start = "plot;open;1;A;power;000 12"

const list_heading = "No risk of collision: neither gives way or stands on (Rule 7)"
const footnote = "  * Assumes neither is still overtaking the other (Rule 13(d))"

const wide_contact = "B;power;025 4 270 12"
pub const collision_contact = "C;power;045 4 270 12"

test "a busy plot lists its pairs without risk, and can be shown again" with scenarios {
  with_console(() => {
    plotted = "{plot_start};{wide_contact};yes;{collision_contact};no"
    report = answer(plotted).stdout
    expect report == """

      Scenario 1: open water, safe distance 1.00 nm
        A: power-driven, course 000°, 12.0 kn
        B: power-driven, course 270°, 12.0 kn
        C: power-driven, course 270°, 12.0 kn

      A and C
        Bearings    C bears 045° from A
                    A bears 315° from C
        Range       4.00 nm
        CPA         0.00 nm in 14.1 min
        Risk        yes
        Gives way   A
                    Rule 15: two power-driven vessels are crossing, and the other is
                    coming from her starboard side. She avoids crossing ahead if she
                    can.
        Stands on   C
                    Rule 17: she keeps her course and speed, but may act if the other
                    doesn't, and must if the other's action alone can't avoid
                    collision.
        Not impede  no duty
        Assumes     neither is still overtaking the other (Rule 13(d))

      No risk of collision: neither gives way or stands on (Rule 7)
        A and B: range 4.00 nm, CPA 1.37 nm in 13.3 min *
        B and C: range 1.39 nm, not closing *
        * Assumes neither is still overtaking the other (Rule 13(d))


      """
    expect answer("{plotted};show;1").stdout == report + report
    expect typed_on_terminal(plotted) == report
  })
}

test "the safe distance decides what's listed, and the order of entry where" with scenarios {
  with_console(() => {
    expect outline("plot;open;1.38;A;power;000 12;{wide_contact};yes;{collision_contact};no") == """
      A and B
      A and C
      {list_heading}
        B and C: range 1.39 nm, not closing *
      {footnote}
      """
    expect outline("{plot_start};{collision_contact};yes;{wide_contact};no") == """
      A and C
      {list_heading}
        A and B: range 4.00 nm, CPA 1.37 nm in 13.3 min *
        C and B: range 1.39 nm, not closing *
      {footnote}
      """
  })
}

test "a plot whose pairs are all at risk has no list" with scenarios {
  with_console(() => {
    expect outline("{plot_start};B;power;045 4 270 12;yes;C;power;315 4 090 12;no")
      == "A and B\nA and C\nB and C"
  })
}

test "a listed pair has a star only if overtaking wasn't asked about" with scenarios {
  with_console(() => {
    abreast = "{plot_start};B;power;090 0.5 000 12;yes;C;power"
    expect outline("{abreast};270 0.6 000 12;no;neither;neither") == """
      {list_heading}
        A and B: range 0.50 nm, not closing
        A and C: range 0.60 nm, not closing
        B and C: range 1.10 nm, not closing *
      {footnote}
      """
    expect outline("{abreast};270 0.4 000 12;no;neither;neither;neither") == """
      {list_heading}
        A and B: range 0.50 nm, not closing
        A and C: range 0.40 nm, not closing
        B and C: range 0.90 nm, not closing
      """
  })
}

test "two plotted vessels, and any number by bearings, keep their full reports" with scenarios {
  with_console(() => {
    expect outline("{plot_start};{wide_contact};no") == "A and B"
    expect judged("{plot_start};{wide_contact};no").contains("Risk no {by_rule_7}")

    // Only the last pair is closing.
    expect outline("open;A;power;B;power;yes;C;power;no;180;180;180;180;040;320")
      == "A and B\nA and C\nB and C"
  })
}

test "an overtaker without risk stays in full, after the pairs at risk" with scenarios {
  with_console(() => {
    (line, replies, verdict) = each(
      ("150 6 000 15", "", "Gives way B Rule 13(a):"),
      ("270 3 000 12 overtaking", "", "Gives way B Rule 13(d):"),
      ("270 3 000 12 overtaken", "", "Gives way A Rule 13(d):"),
      ("270 0.9 000 30", ";B", "Gives way B Rule 13(d):"),
    )
    plotted = "{plot_start};B;power;{line};yes;{collision_contact};no{replies}"
    expect outline(plotted).starts_with("A and C\nA and B\n{list_heading}\n  B and C: ")
    expect outline(plotted).count("A and B") == 1
    expect judged(plotted).contains("Risk no {verdict}")
  })
}

test "a duty not to impede without risk stays in full, after the pairs at risk" with scenarios {
  with_console(() => {
    plotted = "{plot_start};B;cbd;025 4 270 12;yes;{collision_contact};no"
    expect outline(plotted) == "A and C\nA and B\nB and C"
    expect judged(plotted).contains("Risk no {by_rule_7}")
    expect judged(plotted).contains("A is not to impede B Rule 18(d):")
  })
}

test "a line of the list isn't wrapped" with scenarios {
  with_console(() => {
    name = "Sovereign of the Seas ".repeat(4) + "II"
    expect outline("{plot_start};{name};power;025 4 270 12;yes;{collision_contact};no")
      .contains("\n  A and {name}: range 4.00 nm, CPA 1.37 nm in 13.3 min *\n")
  })
}
