// Overtaking outside a plot: when it's asked about, said with a bearing, or assumed not to be.
import server/scenarios { CommandResult }
import ../encounter { Waters }
import ../vessel { Status }
import ../main {
  answer, assumes_row, by_rule_7, follow_ups, judged, overtaking_question, rows_of, with_console,
}

test "each answer about overtaking names the right vessel" with scenarios {
  with_console(() => {
    (following, title) = each(
      ("open;A;nuc;B;power;no;010;190", "A and B"),
      ("open;B;power;A;nuc;no;190;010", "B and A"),
    )
    expect follow_ups(answer("{following};yes")) == "Is A coming up with B from astern?"
    expect judged("{following};yes", title).contains("Gives way A Rule 13(a):")
    expect judged("{following};no", title).contains(by_rule_7)
    expect judged("{following};just", title).contains("Gives way B Rule 13(d):")

    abeam = "open;A;power;B;power;no;080;275"
    expect judged("{abeam};neither").contains("Gives way A Rule 15:")
    expect judged("{abeam};a").contains("Gives way A Rule 13(d):")
    expect judged("{abeam};b").contains("Gives way B Rule 13(d):")
  })
}

test "outside a plot, neither gives way if the one astern isn't gaining" with scenarios {
  with_console(() => {
    status = each("power", "fishing", "sail")
    expect judged("open;A;{status};B;{status};no;114;024;no").contains(by_rule_7)
  })
}

test "a plain crossing asks nothing more, and says what it assumes" with scenarios {
  with_console(() => {
    crossing = answer("open;A;power;B;power;no;030;300")
    expect follow_ups(crossing) == ""
    expect rows_of(crossing.stdout).contains("Gives way A Rule 15:")
    expect crossing.stdout.ends_with("{assumes_row}\n")

    asked = answer("open;A;power;B;power;no;090;250;neither").stdout
    expect rows_of(asked).contains(by_rule_7) and not asked.contains("Assumes")
  })
}

test "an overtaker that cuts across the bow still gives way" with scenarios {
  with_console(() => {
    (answers, title) = each(
      ("open;A;power;B;power;no;030 overtaking;300", "A and B"),
      ("open;B;power;A;power;no;300;030 overtaking", "B and A"),
    )
    run = answer(answers)
    rows = rows_of(run.stdout, title)
    expect rows.contains("Gives way B Rule 13(d):")
    expect rows.contains("Stands on A Rule") and not run.stdout.contains("Assumes")
    expect run.stderr.lines()
      .any(line => line.starts_with("Relative") and line.contains("overtaking"))
  })
}

test "a vessel astern that's said to be overtaking isn't asked about" with scenarios {
  with_console(() => {
    run = answer("open;A;power;B;nuc;no;170 overtaking;010")
    expect follow_ups(run) == ""
    expect rows_of(run.stdout).contains("Gives way B Rule 13(a):")
  })
}

test "an overtaker keeps her duty not to impede" with scenarios {
  with_console(() => {
    answers = "narrow;Tanker;power;Petrel;sail;no;G30 Overtaking;red 60;following;confined"
    rows = judged(answers, "Tanker and Petrel")
    expect rows.contains("Gives way Petrel Rule 13(d):")
    expect rows.contains("Petrel is not to impede Tanker Rule 9(b):")
  })
}

test "the note puts no condition on an overtaker's duty to keep clear" with scenarios {
  with_console(() => {
    (bearings, rule, ending) = each(
      ("010;190 overtaking", "13(a)", "Tanker must still keep clear."),
      ("red 40;green 50 overtaking", "13(d)", "Tanker must still keep clear."),
      (
        "red 40;green 50",
        "18(a)(iv)",
        "If there is risk of collision, Tanker must still keep clear.",
      ),
    )
    run = answer("narrow;Tanker;power;Petrel;sail;no;{bearings};following;confined")
    rows = rows_of(run.stdout, "Tanker and Petrel")
    expect rows.contains("Gives way Tanker Rule {rule}:")
    expect rows.cut_text(" Assumes").0.ends_with("so Petrel acts early to leave sea room. {ending}")
  })
}

// Any two vessels, at any bearings.
data Meeting { waters: Waters, statuses: [Status; 2], sights: [u16; 2] }

// Enters Alba and Brig, with these words after Brig's bearing and Alba's, and then replies "1" to
// whatever else is asked.
fn Meeting.enter(self, after_brig: Str, after_alba: Str) -> CommandResult {
  angles = @sights.map(sight => Int(sight) * 75 % 3600).map(tenths => "{tenths / 10}.{tenths % 10}")
  vessels = "Alba;{Int(@statuses[0]) + 1};Brig;{Int(@statuses[1]) + 1};no"
  answer(
    "{Int(@waters) + 1};{vessels};{angles[0]}{after_brig};{angles[1]}{after_alba};1;1;1;1;1;1;1"
  )
}

test "a vessel that's said to be overtaking gives way, at any bearings" (meeting: Meeting)
    with scenarios {
  with_console(() => {
    runs = [("Brig", meeting.enter(" overtaking", "")), ("Alba", meeting.enter("", " OVERTAKING"))]
    for (name, run) in runs {
      expect rows_of(run.stdout, "Alba and Brig").contains("Gives way {name} Rule 13(")
      expect overtaking_question(run) is none and not run.stdout.contains("Assumes")
    }
  })
}

test "overtaking is asked about, or else the answer says that it's ruled out" (meeting: Meeting)
    with scenarios {
  with_console(() => {
    run = meeting.enter("", "")
    expect run.stdout.contains("Gives way")
    expect run.stdout.ends_with("{assumes_row}\n") == (overtaking_question(run) is none)
  })
}
