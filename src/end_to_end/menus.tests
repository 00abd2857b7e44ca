// Answering on a terminal: menus, keys and typed choices, and plain questions when there's a pipe.
import server/scenarios { becomes_true, start_command }
import ../main {
  answer, ctrl_c, ctrl_d, down, escape, keys_for, launch_in_channel, reply, rows_of,
  run_on_terminal, screen, start_on_terminal, typed_on_terminal, up, with_console,
}

test "on a terminal, a choice is made by arrows, by its number or by its name" with scenarios {
  with_console(() => {
    console = start_on_terminal()
    reply(console, "traffic lane", "\r")
    reply(console, "Name of vessel 1", "Petrel\r")
    reply(console, "status of Petrel", "{down}\r")
    reply(console, "Name of vessel 2", "Hulk\r")
    reply(console, "status of Hulk", "nuc\r")
    reply(console, "another vessel", "\r")
    reply(console, "Hulk from Petrel", "400\r")
    reply(console, "Type 0 to 360", "190\r")
    reply(console, "Petrel from Hulk", "10\r")
    reply(console, "coming up with", "1\r")
    reply(console, "What next?", "quit\r")
    expect console.wait_for_exit(1s) == 0
    expect console.stdout() == answer("open;Petrel;sail;Hulk;nuc;no;190;10;yes").stdout
  })
}

test "on a terminal, a status is picked by its start, in any case" with scenarios {
  with_console(() => {
    (typed, status) = each(
      ("c", "constrained by draft (CBD)"),
      ("co", "constrained by draft (CBD)"),
      ("Sailing", "sailing"),
      ("NUC", "not under command (NUC)"),
    )

    expect typed_on_terminal("open;A;{typed};B;power;no;040;320").contains("  A: {status}\n")
  })
}

test "on a terminal, the start of two choices picks neither" with scenarios {
  with_console(() => {
    vessels = "narrow;Tanker;power;Petrel;sail;no;red 40;green 50;following"
    expect typed_on_terminal("{vessels};c") == ""
    expect typed_on_terminal("{vessels};c;cr").contains("Tanker: power-driven, crossing the")
  })
}

// Each of these answers can also be found inside another choice.
test "typed answers choose the same on a terminal as in plain lines" with scenarios {
  with_console(() => {
    answers = each(
      "open;;sail;;sail;no;000;040;starboard;starboard;2",
      "open;;sail;;sail;no;000;040;port;port;1",
      "open;;power;;power;no;080;275;2",
      "open;;power;;power;no;010;190;no",
      "{launch_in_channel};new;open;Launch;1;Ship;not;no;40;320",
      "{launch_in_channel};new;open;Launch;power;Ship;ram;no;40;320",
      "{launch_in_channel};new;open;Launch;2;Ship;as;no;40;320",
    )

    expect typed_on_terminal(answers, leave_by: "quit") == answer(answers).stdout
  })
}

test "a yes to overtaking never makes the yacht ahead give way" with scenarios {
  with_console(() => {
    astern = "open;Ship;power;Yacht;sail;no;010;190"
    report = typed_on_terminal("{astern};{each("y", "Y")}")
    expect rows_of(report, "Ship and Yacht").contains("Gives way Ship Rule 13(a):")
  })
}

test "the arrows wrap around, go on from what was typed, and give way to typing" with scenarios {
  with_console(() => {
    (keys, status) = each(
      (up, "constrained by draft (CBD)"),
      ("{up}{down}", "power-driven"),
      ("fish{up}", "sailing"),
      ("{down}{down}sail", "sailing"),
      ("{down}x\u{7f}", "sailing"),
    )

    expect typed_on_terminal("open;A;{keys};B;power;no;040;320").contains("  A: {status}\n")
  })
}

test "Enter alone takes the suggested choice, and names nobody" with scenarios {
  with_console(() => {
    console = start_on_terminal()
    reply(console, "traffic lane", keys_for("{launch_in_channel};new;open;Launch"))
    reply(console, "> 7. as before", "\rShip\r1\r2\r080\r275\r")
    reply(console, "3. Ship", "\r")
    reply(console, "Type a number from 1 to 3", "{down}{down}\r{ctrl_d}")
    expect console.wait_for_exit(1s) == 0
    expect console.stdout()
      == answer("{launch_in_channel};new;open;Launch;as;Ship;1;2;080;275;2").stdout
  })
}

test "a menu that's taller than the terminal keeps its question and its mark in view"
    with scenarios {
  with_console(() => {
    console = start_on_terminal()
    console.resize(80, 8)
    console.type_text(
      keys_for("open;A;1;B;1;no;40;320;new;".repeat(11) + "open;C;1;D;1;no;40;320;show")
    )
    reply(console, "> 12. C, D", down)
    expect becomes_true(1s, () => screen(console).contains("Which scenario?\n> 1. A, B"))
  })
}

test "when a name is asked for on a terminal, Up offers one and Ctrl-D leaves" with scenarios {
  with_console(() => {
    console = start_on_terminal()
    reply(console, "traffic lane", "1\rPetrel\r1\rHulk\r1\r2\r80\r275\r")
    reply(console, "3. Hulk", "Tern\r")
    if each(false, true) {
      reply(console, "Type a number from 1 to 3", ctrl_d)
      expect console.wait_for_exit(1s) == 0 and console.stdout() == ""
    } else {
      reply(console, "Type a number from 1 to 3", "{up}\r")
      reply(console, "What next?", "quit\r")
      expect console.wait_for_exit(1s) == 0
      expect rows_of(console.stdout(), "Petrel and Hulk").contains("Gives way Hulk Rule")
    }
  })
}

test "Esc drops the scenario that's being described" with scenarios {
  with_console(() => {
    console = start_on_terminal()
    reply(console, "traffic lane", "\r")
    reply(console, "Name of vessel 1", "Petrel\r")
    reply(console, "status of Petrel", escape)
    reply(console, "2. quit", "2\r")
    expect console.wait_for_exit(1s) == 0 and console.stdout() == ""
  })
}

test "Esc drops the scenario from a list of names too" with scenarios {
  with_console(() => {
    console = start_on_terminal()
    reply(console, "traffic lane", "1\rPetrel\r1\rHulk\r1\r2\r80\r275\r")
    reply(console, "3. Hulk", escape)
    reply(console, "2. quit", "2\r")
    expect console.wait_for_exit(1s) == 0 and console.stdout() == ""
  })
}

test "Ctrl-C and Ctrl-D leave from a menu or a line" with scenarios {
  with_console(() => {
    key = each(ctrl_c, ctrl_d)
    console = start_command("", has_terminal: true)
    if each(false, true) {
      reply(console, "traffic lane", "\r")
      reply(console, "Name of vessel 1", key)
    } else {
      reply(console, "traffic lane", key)
    }

    expect console.wait_for_exit(1s) == 0
  })
}

test "a terminal gets plain questions if the output may be a pipe" with scenarios {
  with_console(() => {
    scenarios.remove_file("/dev/stdout")
    console = run_on_terminal("opne;open;A;power;B;power;no;400;40;320;quit")
    expect console.stdout() == answer("open;A;power;B;power;no;40;320").stdout
    expect not console.terminal_output().contains(escape)
  })
}

test "the next question waits a moment for a piped report, and for no other" with scenarios {
  with_console(() => {
    is_piped = each(true, false)
    if is_piped { scenarios.remove_file("/dev/stdout") }

    // A menu takes a moment of its own to appear, so both get plain questions.
    console = start_on_terminal("TERM=dumb")
    console.type_text(keys_for("open;A;power;B;power;no;40;320"))
    scenarios.wait(100ms)
    expect console.stdout().contains("Gives way")
    expect screen(console).contains("What next?") != is_piped
    reply(console, "What next?", "quit\r")
    expect console.wait_for_exit(1s) == 0
  })
}
