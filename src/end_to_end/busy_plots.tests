// The report of a plot of three or more vessels: which pairs are in full, and which are listed.
import server/scenarios
import ../main {
  answer, by_rule_14, by_rule_7, collision_contact, judged, outline, plot_start, typed_on_terminal,
  with_console,
}

const wide_contact = "B;power;025 4 270 12"
const list_heading = "No risk of collision: neither gives way or stands on (Rule 7)"
const footnote = "  * Assumes neither is still overtaking the other (Rule 13(d))"

test "a busy plot lists its pairs without risk, and can be shown again" with scenarios {
  with_console(() => {
    plotted = "{plot_start};{wide_contact};yes;{collision_contact};no"
    report = answer(plotted).stdout
    expect report == """

      Scenario 1: open water, safe distance 1.00 nm
        A: power-driven, course 000°, 12.0 kn
        B: power-driven, course 270°, 12.0 kn
        C: power-driven, course 270°, 12.0 kn

      A and C
        Bearings    C bears 045° from A
                    A bears 315° from C
        Range       4.00 nm
        CPA         0.00 nm in 14.1 min
        Risk        yes
        Gives way   A
                    Rule 15: two power-driven vessels are crossing, and the other is
                    coming from her starboard side. She avoids crossing ahead if she
                    can.
        Stands on   C
                    Rule 17: she keeps her course and speed, but may act if the other
                    doesn't, and must if the other's action alone can't avoid
                    collision.
        Not impede  no duty
        Assumes     neither is still overtaking the other (Rule 13(d))

      No risk of collision: neither gives way or stands on (Rule 7)
        A and B: range 4.00 nm, CPA 1.37 nm in 13.3 min *
        B and C: range 1.39 nm, not closing *
        * Assumes neither is still overtaking the other (Rule 13(d))


      """
    expect answer("{plotted};show;1").stdout == report + report
    expect typed_on_terminal(plotted) == report
  })
}

test "the safe distance decides what's listed, and the order of entry where" with scenarios {
  with_console(() => {
    expect outline("plot;open;1.38;A;power;000 12;{wide_contact};yes;{collision_contact};no") == """
      A and B
      A and C
      {list_heading}
        B and C: range 1.39 nm, not closing *
      {footnote}
      """
    expect outline("{plot_start};{collision_contact};yes;{wide_contact};no") == """
      A and C
      {list_heading}
        A and B: range 4.00 nm, CPA 1.37 nm in 13.3 min *
        C and B: range 1.39 nm, not closing *
      {footnote}
      """
  })
}

test "a plot whose pairs are all at risk has no list" with scenarios {
  with_console(() => {
    expect outline("{plot_start};B;power;045 4 270 12;yes;C;power;315 4 090 12;no")
      == "A and B\nA and C\nB and C"
  })
}

test "a listed pair has a star only if overtaking wasn't asked about" with scenarios {
  with_console(() => {
    abreast = "{plot_start};B;power;090 0.5 000 12;yes;C;power"
    expect outline("{abreast};270 0.6 000 12;no;neither;neither") == """
      {list_heading}
        A and B: range 0.50 nm, not closing
        A and C: range 0.60 nm, not closing
        B and C: range 1.10 nm, not closing *
      {footnote}
      """
    expect outline("{abreast};270 0.4 000 12;no;neither;neither;neither") == """
      {list_heading}
        A and B: range 0.50 nm, not closing
        A and C: range 0.40 nm, not closing
        B and C: range 0.90 nm, not closing
      """
  })
}

test "each pair of a busy plot has its own rule, and says for itself what's assumed"
    with scenarios {
  with_console(() => {
    plotted = "{plot_start};B;power;003 3 180 12;yes;C;power;114 0.74 270 12;no;neither"
    expect outline(plotted) == """
      A and B
      A and C
      {list_heading}
        B and C: range 3.34 nm, CPA 1.96 nm in 9.5 min *
      {footnote}
      """
    expect judged(plotted).contains(by_rule_14) and judged(plotted).contains("Assumes")

    asked = judged(plotted, "A and C")
    expect asked.contains("Stands on neither Rule 8(d):") and not asked.contains("Assumes")
  })
}

test "two plotted vessels, and any number by bearings, keep their full reports" with scenarios {
  with_console(() => {
    expect outline("{plot_start};{wide_contact};no") == "A and B"
    expect judged("{plot_start};{wide_contact};no").contains("Risk no {by_rule_7}")

    // Only the last pair is closing.
    expect outline("open;A;power;B;power;yes;C;power;no;180;180;180;180;040;320")
      == "A and B\nA and C\nB and C"
  })
}

test "an overtaker without risk stays in full, after the pairs at risk" with scenarios {
  with_console(() => {
    (line, replies, verdict) = each(
      ("150 6 000 15", "", "Gives way B Rule 13(a):"),
      ("270 3 000 12 overtaking", "", "Gives way B Rule 13(d):"),
      ("270 3 000 12 overtaken", "", "Gives way A Rule 13(d):"),
      ("270 0.9 000 30", ";B", "Gives way B Rule 13(d):"),
    )
    plotted = "{plot_start};B;power;{line};yes;{collision_contact};no{replies}"
    expect outline(plotted).starts_with("A and C\nA and B\n{list_heading}\n  B and C: ")
    expect outline(plotted).count("A and B") == 1
    expect judged(plotted).contains("Risk no {verdict}")
  })
}

test "a duty not to impede without risk stays in full, after the pairs at risk" with scenarios {
  with_console(() => {
    plotted = "{plot_start};B;cbd;025 4 270 12;yes;{collision_contact};no"
    expect outline(plotted) == "A and C\nA and B\nB and C"
    expect judged(plotted).contains("Risk no {by_rule_7}")
    expect judged(plotted).contains("A is not to impede B Rule 18(d):")
  })
}

test "a line of the list isn't wrapped" with scenarios {
  with_console(() => {
    name = "Sovereign of the Seas ".repeat(4) + "II"
    expect outline("{plot_start};{name};power;025 4 270 12;yes;{collision_contact};no")
      .contains("\n  A and {name}: range 4.00 nm, CPA 1.37 nm in 13.3 min *\n")
  })
}
