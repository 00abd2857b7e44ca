// Answers that can't be used: a terminal asks again, and a pipe stops at that line.
import server/scenarios { run_command }
import ../main {
  answer, ctrl_d, judged, plot_start, reply, report_for, run_on_terminal, start_on_terminal,
  stopped_at, typed_on_terminal, with_console,
}

test "on a terminal, a bad answer is asked for again" with scenarios {
  with_console(() => {
    answers = "9;;narrow;A;steam;1; a ;\u{1b}c;B;1;no;361;40;320;following;confined;0;-3;ten;20"
    console = run_on_terminal("{answers};quit", settings: "TERM=dumb")
    expect console.stdout() == answer("narrow;A;1;B;1;no;40;320;following;confined;20").stdout
    expect console.terminal_output().contains("This scenario already has a vessel named a.")
  })
}

test "a typo in a pipe stops the run, and says where and what was expected" with scenarios {
  with_console(() => {
    run = answer("opne;A;power;B;power;no;045;315")
    expect stopped_at(run, 1) and run.stdout == ""
    expect run.stderr.ends_with("""
      Where are the vessels?
        1. open water
        2. narrow channel
        3. traffic lane
        4. plot
      > opne
      keepclear: line 1: Type a number from 1 to 4, or the start of just one choice.

      """)
  })
}

test "a report that was printed before a typo stands" with scenarios {
  with_console(() => {
    first = "open;A;power;B;power;no;045;315"
    run = answer("{first};new;open;C;powre;power;D;power;no;045;315")
    expect stopped_at(run, 12) and run.stdout == answer(first).stdout
  })
}

test "on a terminal, a second overtaker's bearing is asked for again" with scenarios {
  with_console(() => {
    console = start_on_terminal()
    reply(console, "traffic lane", "1\rA\r1\rB\r1\r2\r030 overtaking\r300 overtaking\r")
    reply(console, "can't both be overtaking", "300\r{ctrl_d}")
    expect console.wait_for_exit(1s) == 0
    expect console.stdout() == answer("open;A;power;B;power;no;030 overtaking;300").stdout
  })
}

test "a second overtaker in a pipe stops the run" with scenarios {
  with_console(() => {
    run = answer("open;A;power;B;power;no;030 overtaking;300 overtaking")
    expect stopped_at(run, 8) and run.stdout == ""
    expect run.stderr.contains("line 8: They can't both be overtaking")
  })
}

test "a relative bearing may have more zeros or an exponent, but no finer value" with scenarios {
  with_console(() => {
    expect judged("open;A;power;B;power;no;45.10;3.2e2")
      .starts_with("Bearings B bears 045.1° from A A bears 320° from B")
    expect stopped_at(answer("open;A;power;B;power;no;45.11;3.2e2"), 7)
  })
}

test "in a plot, a length may have more zeros, but a contact's line may not" with scenarios {
  with_console(() => {
    launch = "plot;traffic;1;Ship;power;000 12;Launch;power"
    plotted = "{launch};045 4 270 12;no;no;yes"
    expect report_for("{plotted};19.990") == report_for("{plotted};19.99")
    expect stopped_at(answer("{launch};45.10 4 270 12;no;no;yes;19.99"), 9)
  })
}

test "an empty piped line picks a menu's only choice, and is refused among two" with scenarios {
  with_console(() => {
    first = "open;A;power;B;power;no;40;320"
    shown = answer("{first};show;;quit")
    expect shown.exit_code == 0 and shown.stdout == report_for(first).repeat(2)

    both = "{first};new;open;C;power;D;power;no;40;320"
    refused = answer("{both};show;;quit")
    expect stopped_at(refused, 19) and refused.stdout == report_for(both)
  })
}

test "a bad line of a plot stops a pipe, and a terminal asks again" with scenarios {
  with_console(() => {
    bad = each("045 0 270 12", "045 4 270", "045 4 270 100", "red 45 4 270 12", "045 4.001 270 12")
    answers = "{plot_start};B;power;{bad};045 4 270 12;no"
    run = answer(answers)
    expect stopped_at(run, 9) and run.stdout == ""
    expect typed_on_terminal(answers) == answer("{plot_start};B;power;045 4 270 12;no").stdout
  })
}

test "a contact that's 0.00 from an earlier one is refused" with scenarios {
  with_console(() => {
    two = "{plot_start};B;power;360 4 270 12;yes;C;power"
    run = answer("{two};000 4 090 5")
    expect stopped_at(run, 13) and run.stdout == ""
    expect run.stderr.contains("line 13: That puts C 0.00 nm from B.")
    expect typed_on_terminal("{two};000 4 090 5;315 4 090 12;no")
      == answer("{two};315 4 090 12;no").stdout

    // At 0.01 miles out, 28° apart is 0.0048 miles and 29° is 0.0050.
    near = "{plot_start};B;power;000 0.01 270 12;yes;C;power"
    expect stopped_at(answer("{near};028 0.01 090 5"), 13)
    expect answer("{near};029 0.01 090 5").stderr.count("another vessel?") == 2
  })
}

// A session that meets every kind of question. Each good line comes before those that it refuses.
const whole_session: List<Text> = [
  "narrow|opne||5",
  "Ship|neither",
  "power|powre||7",
  "Launch|SHIP|Neither",
  "power|as before",
  "no|maybe",
  "040 overtaking|361|overtaking|",
  "320|320 overtaking|red",
  "crossing|c",
  "confined|4",
  "12.5|0|ten",
  "new|",
  "open|0",
  "",
  "sail|x",
  "Tern|vessel 1",
  "sail|x",
  "no|x",
  "000|x",
  "040|x",
  "port|x",
  "port|x",
  "Tern|Petrel|",
  "new|x",
  "traffic|x",
  "Ship",
  "as|x",
  "Launch",
  "as|x",
  "no|x",
  "010|x",
  "190|x",
  "no|x",
  "yes|x",
  "yes|x",
  "new|x",
  "plot|x",
  "open|plot|4|",
  "0.5|0|100|0.501|1 nm",
  "Ship",
  "as|x",
  "000 12|000|000 12 overtaking|045 4 270 12|",
  "Launch",
  "as|x",
  "090 0.2 000 16|000 12|090 0.2 000 16 over|",
  "yes|x",
  "Tern",
  "as|x",
  "270 9 180 5|090 0.2 180 5",
  "no|x",
  "Launch|Tern|",
  "show|x",
  "2|5|Ship",
  "quit|x",
]

test "any bad line in a pipe is the last one used, and a terminal asks again" with scenarios {
  set_time_limit(120s)
  with_console(() => {
    good = whole_session.map(line => Text(line.cut('|').0))
    whole = answer(good.join(";"))
    expect whole.exit_code == 0 and whole.stdout.count("Scenario") == 5

    at = each(0..good.size)
    bad = each(whole_session[at].split('|').list()[1..] + ["a\u{202e}b"])
    before = good[..at].map(line => "{line};").join("")

    // The right line follows the bad one, so a run that went on would finish.
    answers = "{before}{bad};{good[at..].join(";")}"
    run = answer(answers)
    expect stopped_at(run, at + 1)
    expect run.stdout == run_command("", input: before.replace(";", "\n")).stdout
    expect run.stderr == answer("{before}{bad}").stderr

    // On a terminal, Enter alone may take a suggested choice.
    expect bad.is_empty() or typed_on_terminal(answers) == whole.stdout
  })
}
