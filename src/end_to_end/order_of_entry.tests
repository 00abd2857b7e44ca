// Generated fleets of three, entered in every order.
import server/scenarios
import ../encounter { Waters }
import ../vessel { Passage, Status, Tack }
import ../main { answer, with_console }

// All that's true of three vessels, whether or not it's asked. `overtakes` and `is_to_windward` are
// about the next vessel round.
data Fleet { waters: Waters, vessels: [Facts; 3] }

data Facts {
  status: Status,
  is_small: Bool,
  passage: Passage,
  tack: Tack,
  sees: [u8; 3],
  overtakes: Bool,
  is_to_windward: Bool,
}

const names: List<Text> = ["Alba", "Brig", "Cutty"]

// Returns the true reply to a question about one vessel or two, going only by its words.
fn Fleet.reply(self, question: Str) -> Text {
  named = question.words().filter_map(word => names.find(word.trim_chars(ascii_set(",?"))))
  own = @vessels[named[0]]
  if question.starts_with("Length") {
    return if own.is_small { "19.99" } else { "20" }
  }

  if question.starts_with("How is") { return own.passage.name }
  if question.starts_with("On which side") { return own.tack.name }
  if question.contains("the lane?") {
    return if own.passage is :crossing { "no" } else { "yes" }
  }

  if question.starts_with("Relative") {
    return "{Int(@vessels[named[1]].sees[named[0]]) * 40 % 360}"
  }

  (a, b) = (named[0], named[1])
  (one, next) = if (a + 1) % 3 == b { (a, b) } else { (b, a) }
  facts = @vessels[one]
  if question.contains("windward?") {
    return names[if facts.is_to_windward { one } else { next }]
  }

  if question.starts_with("Which came") {
    return if facts.overtakes { names[one] } else { "neither" }
  }

  if not facts.overtakes { "no" } else if one == a { "yes" } else { "just" }
}

// Enters these vessels in this order, replies to whatever's asked, and returns the report.
fn Fleet.enter(self, order: [Size]) -> Text {
  var script = "{Int(@waters) + 1}"
  for at, place in order {
    script.add(";{names[place]};{Int(@vessels[place].status) + 1}")
    if at > 0 {
      script.add(if at + 1 < order.size { ";yes" } else { ";no" })
    }
  }

  loop {
    run = answer(script)
    if run.exit_code == 0 { return run.stdout }
    expect run.stderr.ends_with("the input ended in the middle of a scenario\n")
    since_last_reply = run.stderr.split_text("\n> ").last() else panic("there's always one part")
    question = since_last_reply.cut('\n').1 else panic("no question was asked")
    script.add(";{@reply(question)}")
  }
}

// Returns what a report says of two vessels, after their bearings. Its duties may be in any order.
fn said_of(report: Str, a: Size, b: Size) -> List<Text> {
  titles = ["{names[a]} and {names[b]}\n", "{names[b]} and {names[a]}\n"]
  blocks = report.split_text("\n\n").filter(block => titles.any(title => block.starts_with(title)))
  expect blocks.size == 1
  (rows, note) = blocks[0].cut_text("\n  Note")
  parts = rows.lines()[3..].join("\n").split_text("\n  Not impede").map(part => Text(part))
  [parts[0]] + parts[1..].sorted() + [Text(note else "")]
}

test "among three vessels in any order, a pair gets the answer that it gets alone" (fleet: Fleet)
    with scenarios {
  with_console(() => {
    pairs: List<[Size; 2]> = [[0, 1], [0, 2], [1, 2]]
    alone = pairs.map(pair => said_of(fleet.enter(pair), pair[0], pair[1]))
    orders: List<[Size; 3]> = [[0, 1, 2], [0, 2, 1], [1, 0, 2], [1, 2, 0], [2, 0, 1], [2, 1, 0]]
    for order in orders {
      report = fleet.enter(order)
      expect pairs.map(pair => said_of(report, pair[0], pair[1])) == alone
    }
  })
}
