// A radar plot's figures, whether they show risk, and who then gives way.
import server/scenarios
import ../main {
  answer, assumes_row, by_rule_14, by_rule_7, judged, plot_start, rows_of, typed_on_terminal,
  with_console,
}

test "a plot's report gives its figures, and can be shown again" with scenarios {
  with_console(() => {
    plotted = "{plot_start};B;power;045 4 270 12;no"
    report = answer(plotted).stdout
    expect report.trim() == """
      Scenario 1: open water, safe distance 1.00 nm
        A: power-driven, course 000°, 12.0 kn
        B: power-driven, course 270°, 12.0 kn

      A and B
        Bearings    B bears 045° from A
                    A bears 315° from B
        Range       4.00 nm
        CPA         0.00 nm in 14.1 min
        Risk        yes
        Gives way   A
                    Rule 15: two power-driven vessels are crossing, and the other is
                    coming from her starboard side. She avoids crossing ahead if she
                    can.
        Stands on   B
                    Rule 17: she keeps her course and speed, but may act if the other
                    doesn't, and must if the other's action alone can't avoid
                    collision.
        Not impede  no duty
        Assumes     neither is still overtaking the other (Rule 13(d))
      """
    expect answer("{plotted};show;1").stdout == report + report
    expect typed_on_terminal(plotted) == report
  })
}

test "every pair of a plot is worked out, two contacts included" with scenarios {
  with_console(() => {
    run = answer("{plot_start};B;power;045 4 270 12;yes;C;power;315 4 090 12;no")
    expect run.exit_code == 0 and run.stdout.count(assumes_row) == 3

    meeting = "CPA 0.00 nm in 14.1 min Risk yes Gives way"
    crossing = "Range 4.00 nm {meeting}"
    expect rows_of(run.stdout)
      .starts_with("Bearings B bears 045° from A A bears 315° from B {crossing} A Rule 15:")
    expect rows_of(run.stdout, "A and C").contains("{crossing} C Rule 15:")
    expect rows_of(run.stdout, "B and C").contains(
      "C bears 000° from B B bears 000° from C Range 5.66 nm {meeting} neither "
        + "Stands on neither Rule 14:"
    )

    expect rows_of(answer("plot;open;1;B;power;270 12;A;power;225 4 000 12;no").stdout, "B and A")
      .starts_with("Bearings A bears 315° from B B bears 045° from A {crossing} A Rule 15:")
  })
}

test "there's risk only if the CPA is less than the safe distance" with scenarios {
  with_console(() => {
    vessels = "A;power;000 12;B;power;025 4 270 12;no"
    figures = "A bears 295° from B Range 4.00 nm CPA 1.37 nm in 13.3 min"
    expect judged("plot;open;{each("1", "1.37", "")};{vessels}")
      .contains("{figures} Risk no {by_rule_7}")
    expect judged("plot;open;1.38;{vessels}").contains("{figures} Risk yes Gives way A Rule 15:")
    expect answer("plot;open;;{vessels}").stdout.contains("open water, safe distance 1.00 nm\n")
    expect typed_on_terminal("plot;open;;{vessels}") == answer("plot;open;1;{vessels}").stdout
  })
}

test "seconds from a collision there's risk, and just after passing there's none" with scenarios {
  with_console(() => {
    contact = "plot;open;1;A;power;000 15;B;power"
    expect judged("{contact};000 0.02 180 15;no")
      .contains("CPA 0.00 nm in 0.0 min Risk yes {by_rule_14}")
    expect judged("{contact};180 0.02 180 15;no").contains("CPA not closing Risk no {by_rule_7}")
  })
}

test "vessels that would pass too close, green to green, are answered by Rule 8(d)" with scenarios {
  with_console(() => {
    neither = "Gives way neither Stands on neither"
    expect judged("{plot_start};B;power;010 3 180 12;no").contains(
      "B bears 010° from A A bears 010° from B Range 3.00 nm CPA 0.52 nm in 7.4 min Risk yes "
        + "{neither} Rule 8(d):"
    )
    expect judged("{plot_start};B;power;010 6 180 12;no")
      .contains("CPA 1.04 nm in 14.8 min Risk no {by_rule_7}")
    expect judged("{plot_start};B;power;003 3 180 12;no")
      .contains("CPA 0.16 nm in 7.5 min Risk yes {neither} Rule 14:")
  })
}

test "a plot of ships on nearly reciprocal courses is head-on" with scenarios {
  with_console(() => {
    expect judged("{plot_start};B;power;{each("355 4 182", "005 4 178")} 12;no").contains(
      "CPA 0.42 nm in 9.9 min Risk yes {by_rule_14} they are meeting head-on, or nearly so."
    )
  })
}

test "in a plot, sailing vessels are asked about the wind only if there's risk" with scenarios {
  with_console(() => {
    yachts = "A;sail;000 10;B;sail;060 0.5 180 5;no"
    expect judged("plot;open;0.1;{yachts}").contains(by_rule_7)
    expect judged("plot;open;0.5;{yachts};port;starboard").contains("Gives way A Rule 12(a)(i):")
  })
}

test "a duty not to impede is reported, risk or no risk" with scenarios {
  with_console(() => {
    (safe_distance, verdict) =
      each(("0.1", "Risk no {by_rule_7}"), ("0.5", "Risk yes Gives way Tanker Rule 18(a)(iv):"))
    vessels = "Tanker;power;000 10;Petrel;sail;060 0.5 180 5;no;following;confined"
    report = answer("plot;narrow;{safe_distance};{vessels}").stdout
    expect report.contains("confined to the narrow channel, course 000°, 10.0 kn\n")

    rows = rows_of(report, "Tanker and Petrel")
    expect rows.contains("CPA 0.43 nm in 1.0 min {verdict}")
    expect rows.contains("Petrel is not to impede Tanker Rule 9(b):")
  })
}

test "in a lane, a plotted launch mustn't impede a ship only if she's under 20 m" with scenarios {
  with_console(() => {
    (length, duty) = each(("19.99", "Launch is not to impede Ship Rule 10(j):"), ("20", "no duty"))
    vessels = "Ship;power;000 12;Launch;power;045 4 270 12;no"
    rows = judged("plot;traffic;1;{vessels};no;yes;{length}", "Ship and Launch")
    expect rows.contains("CPA 0.00 nm in 14.1 min Risk yes Gives way Ship Rule 15:")
    expect rows.contains("Not impede {duty}")
  })
}

// The two plots are a minute apart, and neither vessel has turned.
test "a ship still gives way to one that's not under command and crosses astern" with scenarios {
  with_console(() => {
    by_status = "Risk yes Gives way A Rule 18(a)(i):"
    expect judged("{plot_start};B;nuc;097 0.88 270 12;no").contains(by_status)
    expect judged("{plot_start};B;nuc;114 0.74 270 12;no;neither")
      .contains("CPA 0.69 nm in 0.9 min {by_status}")
    expect judged("{plot_start};B;nuc;114 0.74 270 14;no;neither").contains(by_status)
  })
}

test "at risk with one astern and no overtaker, the other rules decide" with scenarios {
  with_console(() => {
    neither = "neither Stands on neither"
    (first, second, wind, verdict) = each(
      ("power", "power", "", "{neither} Rule 8(d):"),
      ("fishing", "fishing", "", "{neither} Rule 2:"),
      ("sail", "sail", ";starboard;port", "B Rule 12(a)(i):"),
      ("sail", "sail", ";port;port;A", "A Rule 12(a)(ii):"),
    )
    expect judged("plot;open;1;A;{first};000 12;B;{second};114 0.74 270 12;no;neither{wind}")
      .contains("Risk yes Gives way {verdict}")
  })
}

test "a stopped ship gives way to a yacht at risk that's only crossing astern" with scenarios {
  with_console(() => {
    expect judged("plot;open;1;A;power;000 0;B;sail;120 2 292.5 10;no;neither")
      .contains("CPA 0.26 nm in 11.9 min Risk yes Gives way A Rule 18(a)(iv):")
  })
}
