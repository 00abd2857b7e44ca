// Vessels' names that could be taken for each other, for a number or for one of the replies.
import unicode
import server/scenarios
import ../main { answer, judged, rows_of, stopped_at, typed_on_terminal, up, with_console }

// A terminal's menu once took "d" for "C did, or may have", and "Vessel 2" for "2. Vessel 1".
test "a vessel's name or number chooses her, on a terminal and in plain lines" with scenarios {
  with_console(() => {
    (one, other) = each(
      ("C", "D"),
      ("No. 3", "No. 2"),
      ("N", "E"),
      ("Ark Royal", "Ark"),
      ("Vessel 1", "Vessel 2"),
    )
    (first, second) = each((one, other), (other, one))
    (abeam, on_one_tack) = (
      "open;{first};power;{second};power;no;080;275",
      "open;{first};sail;{second};sail;no;000;040;port;port",
    )

    (answers, meant) = each(
      ("{abeam};{first}", first),
      ("{abeam};{second}", second),
      ("{abeam};3", second),
      ("{on_one_tack};{first}", first),
      ("{on_one_tack};{second}", second),
      ("{on_one_tack};2", second),
    )

    report = typed_on_terminal(answers, leave_by: "quit")
    expect rows_of(report, "{first} and {second}").contains("Gives way {meant} Rule")
    expect report == answer(answers).stdout
  })
}

// The vessels here are named just as the reply is typed.
test "the vessels' names never turn a reply to a follow-up into another" with scenarios {
  with_console(() => {
    (waters, status, bearings, replies) = each(
      ("open", "power", "010;190", "yes no just"),
      ("open", "sail", "040;320", "port starboard"),
      ("traffic", "power", "040;320", "yes no"),
      ("narrow", "power", "040;320", "confined following crossing"),
    )

    word = each(replies.words().list())
    starts: List<Text> = [word[..1], word[..2], word]
    start = each(starts)
    typed = each(start, start[..1].upper_ascii() + start[1..], start.upper_ascii())

    // "1" answers whatever else is asked. "c" starts two replies, so it answers nothing.
    answers = "{waters};{typed} A;{status};{typed} B;{status};no;{bearings};{typed}"
    rest = if start == "c" { "" } else { ";1;1;1;1" }
    meant = answer("{answers}{rest}").stdout
    expect meant.contains("Gives way") == (start != "c")
    expect typed_on_terminal("{answers}{rest}") == meant
  })
}

test "vessels named 1 and 2 are chosen by their names" with scenarios {
  with_console(() => {
    abeam = "open;1;power;2;power;no;080;275"
    expect answer("{abeam};3").stderr
      .contains("clear?\n  neither\n  1\n  2\n> 3\nkeepclear: line 9: Type a choice")
    expect judged("{abeam};2", "1 and 2").contains("Gives way 2 Rule 13(d):")
    expect judged("{abeam};1", "1 and 2").contains("Gives way 1 Rule 13(d):")
    expect judged("{abeam};neither", "1 and 2").contains("Gives way 1 Rule 15:")
    expect typed_on_terminal("{abeam};{up}") == answer("{abeam};2").stdout

    yachts = "open;2;sail;4711;sail;no;000;040;port;port"
    expect judged("{yachts};2", "2 and 4711").contains("Gives way 2 Rule")
    expect judged("{yachts};4711", "2 and 4711").contains("Gives way 4711 Rule")
  })
}

test "a name that the report couldn't tell from something else is refused" with scenarios {
  with_console(() => {
    name = each("neither", "Neither", "Sea  Fox")
    answers = "open;Sea Fox;power;{name};Hulk;power;no;080;275;Hulk"
    expect stopped_at(answer(answers), 4)
    expect typed_on_terminal(answers)
      == answer("open;Sea Fox;power;Hulk;power;no;080;275;Hulk").stdout
  })
}

// Names that are like each other, like a choice's number, or like the console's own words.
fn awkward_names() -> List<Text> {
  gaps: List<Text> = [" ", "  ", "\u{a0}", " \u{3000}"]
  others: List<Text> = ["neither", "NEITHER", "neither one", "2", "3", "02", "Sea", "Fox (Sea)"]
  others + gaps.map(gap => "Sea{gap}Fox")
}

fn as_read_aloud(name: Str) -> Text { unicode.words(name).join(" ").lower_ascii() }

test "any two names are refused as alike, or else told apart from question to report"
    with scenarios {
  with_console(() => {
    (first, second) = (each(awkward_names()), each(awkward_names()))
    vessels = "open;{first};power;{second};power"
    are_clear = Set.of([as_read_aloud(first), as_read_aloud(second), Text("neither")]).size == 3
    expect answer(vessels).stderr.contains("another vessel?") == are_clear
    if not are_clear { return }

    for place, name in [first, second] {
      report = answer("{vessels};no;080;275;{name}").stdout
      listed = report.lines()[2..4].map(line => Text(line.trim().trim_suffix(": power-driven")))
      expect as_read_aloud(listed[place]) == as_read_aloud(name)
      expect rows_of(report, listed.join(" and ")).contains("Gives way {listed[place]} Rule 13(d):")
    }
  })
}
