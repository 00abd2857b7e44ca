// A sitting of several scenarios: showing one again, recalling a vessel, and the end of the input.
import server/scenarios { run_command, start_command }
import ../main {
  answer, ctrl_d, launch_in_channel, plot_start, reply, report_for, rows_of, typed_on_terminal, up,
  with_console,
}

test "an earlier scenario is shown again just as it was" with scenarios {
  with_console(() => {
    first = "open;A;power;B;power;no;40;320"
    both = "{first};new;open;C;fishing;D;fishing;no;0;0"
    run = answer("{both};show;1;quit")
    expect run.exit_code == 0
    expect run.stderr.contains("  1. A, B (open water)\n  2. C, D (open water)\n")
    expect run.stdout == answer(both).stdout + answer(first).stdout
    expect run.stdout.contains("Scenario 2: open water\n  C: fishing\n")
  })
}

test "a title that two scenarios share shows neither" with scenarios {
  with_console(() => {
    both = "open;A;power;B;power;no;40;320;new;open;A;nuc;B;power;no;40;320"
    asked = "{both};show;A, B (open water)"
    expect answer(asked).stdout == answer(both).stdout
    expect typed_on_terminal(asked) == answer(both).stdout
  })
}

test "a recalled vessel keeps her status and length, but not her passage" with scenarios {
  with_console(() => {
    run = answer("{launch_in_channel};new;traffic;Ship;as;launch;as before;no;40;320;no;yes")
    expect run.exit_code == 0
    expect run.stderr.contains("  7. as before: power-driven, 12.5 m\n")
    expect run.stderr.count("Length of") == 1
    expect run.stdout.contains("  launch: power-driven, 12.5 m, not following the traffic lane\n")
  })
}

test "a vessel described afresh keeps nothing, and is then recalled that way" with scenarios {
  with_console(() => {
    afresh = "new;open;Launch;fishing;Ship;power;no;40;320"
    run = answer("{launch_in_channel};{afresh};new;open;Launch;as;Ship;as;no;40;320")
    expect run.stdout.contains("Scenario 2: open water\n  Launch: fishing\n")
    expect run.stdout.contains("Scenario 3: open water\n  Launch: fishing\n")
  })
}

test "a recalled vessel needs her line again, and takes none into bearings" with scenarios {
  with_console(() => {
    first = "{plot_start};B;nuc;045 4 270 12;no"
    run = answer(
      "{first};new;plot;open;1;B;as;090 0;A;as;270 2 270 7.5;no;new;open;A;as;B;as;no;40;320"
    )
    expect run.exit_code == 0
    expect run.stdout.contains("  B: not under command (NUC), course 090°, 0.0 kn\n")
    expect run.stdout.contains("  A: power-driven, course 270°, 7.5 kn\n")
    expect run.stdout.contains("3: open water\n  A: power-driven\n  B: not under command (NUC)\n")
  })
}

test "an abbreviation picks its status for a recalled vessel too" with scenarios {
  with_console(() => {
    (typed, rule) = each(("nuc", "18(a)(i)"), ("RAM", "18(a)(ii)"), ("Cbd", "15"))
    once = "open;A;power;B;{typed};no;040;320"
    run = answer("{once};new;{once}")
    expect run.exit_code == 0
    reports = run.stdout.split_text("Scenario").list()[1..]
    expect reports.count(report => rows_of(report).contains("Gives way A Rule {rule}:")) == 2
    expect ["  Range", "  CPA", "  Risk"].all(heading => not run.stdout.contains(heading))
    expect typed_on_terminal("{once};new;{once}") == run.stdout
  })
}

test "on a terminal, A recalls a vessel as before" with scenarios {
  with_console(() => {
    report = typed_on_terminal("{launch_in_channel};new;open;Launch;A;Ship;power;no;040;320")
    expect report.contains("Scenario 2: open water\n  Launch: power-driven, 12.5 m\n")
  })
}

test "on a terminal, Up brings back an earlier name" with scenarios {
  with_console(() => {
    console = start_command("", has_terminal: true)
    reply(console, "traffic lane", "1\rPetrel\r2\rHulk\r5\r2\r40\r320\r")
    reply(console, "What next?", "1\r1\r{up}\r")
    reply(console, "7. as before: not under command", ctrl_d)
    expect console.wait_for_exit(1s) == 0
  })
}

test "the input may end between scenarios" with scenarios {
  with_console(() => {
    expect run_command("", input: "").exit_code == 0
    expect answer("open;A;power;B;power;no;40;320;{each("new", "show", "quit")}").exit_code == 0
  })
}

test "piped lines may end in CR LF, and those after \"quit\" aren't read" with scenarios {
  with_console(() => {
    first = "open;A;power;B;power;no;40;320"
    run = run_command("", input: "{first};quit;nonsense;".replace(";", each("\n", "\r\n")))
    expect run.exit_code == 0 and run.stdout == report_for(first)
  })
}

test "an unfinished scenario gets no answer" with scenarios {
  with_console(() => {
    run = answer("open;A;power;B;power;no;040")
    expect run.exit_code == 1 and run.stdout == ""
    expect run.stderr.ends_with("keepclear: the input ended in the middle of a scenario\n")
  })
}

test "input that ends anywhere after \"plot\" is an unfinished scenario" with scenarios {
  with_console(() => {
    lines = "{plot_start};B;power;045 4 270 12".split(';').list()
    run = answer(lines[..=each(0..lines.size)].join(";"))
    expect run.exit_code == 1 and run.stdout == ""
    expect run.stderr.ends_with("the input ended in the middle of a scenario\n")
  })
}
