// Overtaking in a plot: when the plot shows it, a contact's line says it, or it's asked about.
import server/scenarios
import ../main {
  answer, by_rule_7, collision_contact, judged, outline, overtaking_question, plot_start, rows_of,
  which_came_up, with_console,
}

test "a contact that's closing from astern gives way unasked, even without risk" with scenarios {
  with_console(() => {
    gaining = judged("plot;open;1;A;power;000 5;B;sail;150 3 000 8;no")
    expect gaining.contains("CPA 1.50 nm in 52.0 min Risk no Gives way B Rule 13(a):")
    expect not gaining.contains("Assumes")

    following = judged("plot;open;1;A;power;000 5;B;sail;150 3 360 5;no")
    expect following.contains("CPA not closing Risk no {by_rule_7}")
    expect following.contains("Assumes")
  })
}

test "a track that's exactly 67.5° from the other's course isn't from astern" with scenarios {
  with_console(() => {
    (bearing, inside, edge) = each(("120", "292.6", "292.5"), ("240", "067.4", "067.5"))
    contact = "plot;open;1;A;power;000 0;B;sail;{bearing} 2"
    expect judged("{contact} {inside} 10;no")
      .contains("CPA 0.26 nm in 11.9 min Risk yes Gives way B Rule 13(a):")
    expect overtaking_question(answer("{contact} {edge} 10;no")) == which_came_up
  })
}

test "a vessel that only crosses astern, well clear, is assumed not to overtake" with scenarios {
  with_console(() => {
    crossing = "{plot_start};B;nuc;115 4 295 6"
    rows = judged("{crossing};no")
    expect rows.contains("CPA 3.99 nm in 1.9 min Risk no {by_rule_7}") and rows.contains("Assumes")
    expect outline("{crossing};yes;{collision_contact};no")
      .contains("\n  A and B: range 4.00 nm, CPA 3.99 nm in 1.9 min *\n")
  })
}

// The two plots are 42 minutes apart, and neither vessel has turned.
test "a vessel that's being overtaken isn't taken for the overtaker later on" with scenarios {
  with_console(() => {
    expect judged("{plot_start};B;power;115 1.2 355 13;no").contains("Gives way B Rule 13(a):")

    later = "{plot_start};B;power;060 0.33 355 13;no"
    expect overtaking_question(answer(later)) == which_came_up

    (named, verdict) = each(
      ("B", "B Rule 13(d):"),
      ("A", "A Rule 13(a):"),
      ("neither", "neither Stands on neither Rule 8(d):"),
    )
    rows = judged("{later};{named}")
    expect rows.contains("CPA 0.31 nm in 4.6 min Risk yes Gives way {verdict}")
    expect not rows.contains("Assumes")
  })
}

test "within the safe distance, overtaking is asked about unless a line says it" with scenarios {
  with_console(() => {
    abeam = "{plot_start};B;power;090 0.5 000"
    expect overtaking_question(answer("{abeam} 16;no")) == which_came_up

    (rest, verdict) = each(
      ("16;no;B", "Gives way B Rule 13(d):"),
      ("16;no;neither", by_rule_7),
      ("16 Overtaking;no", "Gives way B Rule 13(d):"),
      ("8 overtaken;no", "Gives way A Rule 13(d):"),
    )
    rows = judged("{abeam} {rest}")
    expect rows.contains("Range 0.50 nm CPA not closing Risk no {verdict}")
    expect not rows.contains("Assumes")
  })
}

test "a plot asks which came up from astern, even of a vessel that's still there" with scenarios {
  with_console(() => {
    astern = "{plot_start};B;power;180 0.5 000 12;no"
    expect overtaking_question(answer(astern)) == which_came_up
    expect judged("{astern};B").contains("Gives way B Rule 13(a):")
    expect judged("{astern};A").contains("Gives way A Rule 13(d):")
  })
}

test "a contact's word says nothing of her and another contact" with scenarios {
  with_console(() => {
    contacts = "B;power;045 4 270 12 {each("overtaking", "overtaken")};yes;C;power;315 4 090 12"
    rows = rows_of(
      answer("{plot_start};{contacts} {each("overtaking", "overtaken")};no").stdout,
      "B and C",
    )
    expect rows.contains("Rule 14:") and rows.contains("Assumes")
  })
}

test "an overtaker's note has no condition in a plot that shows no risk" with scenarios {
  with_console(() => {
    rows = judged("plot;open;1;A;power;000 5;B;cbd;150 3 000 8;no")
    expect rows.contains("Risk no Gives way B Rule 13(a):")
    expect rows.ends_with("so A acts early to leave sea room. B must still keep clear.")
  })
}
