// What the rows of a report have to say: whose name and which rule's number stand under each
// heading. The numbers are from the regulations. The explanations after them aren't claimed.
// Nor is how a figure is written, since these terms use the code's own `bearing.format` and `text`.
part of report

spec fn name_of(pair: Encounter, who: Who) -> Text { ruling.own_vessel(pair, who).name }

spec fn shows_bearings(row: Row, pair: Encounter) -> Bool {
  (first, second) = (pair.first.name, pair.second.name)
  row.heading == "Bearings"
    and row.body
      == "{second} bears {bearing.format(pair.from_first)} from {first}\n"
        + "{first} bears {bearing.format(pair.from_second)} from {second}"
}

// A plotted pair has these three rows, and any other has none.
spec fn shows_approach(rows: [Row], pair: Encounter) -> Bool {
  approach = pair.approach else return rows.is_empty()
  rows.size == 3
    and rows[0].heading == "Range"
    and rows[0].body == "{approach.range.text()} nm"
    and rows[1].heading == "CPA"
    and (if approach.cpa is some(cpa) {
      rows[1].body == "{cpa.distance.text()} nm in {cpa.time.text()} min"
    } else {
      rows[1].body == "not closing"
    })
    and rows[2].heading == "Risk"
    and rows[2].body == if ruling.is_at_risk(pair) { "yes" } else { "no" }
}

// Whether the row has this heading, and then the subject on a line above the rule's number.
spec fn says(row: Row, heading: Str, subject: [u8], number: [u8]) -> Bool {
  row.heading == heading
    and row.body.starts_with(subject + "\n")
    and cites(row.body.bytes[subject.size + 1..], number)
}

spec fn cites(reason: [u8], number: [u8]) -> Bool { reason.starts_with("Rule " + number + ":") }

spec fn shows_verdict(upper: Row, lower: Row, answer: Answer) -> Bool {
  match answer.ruling.verdict {
    :gives_way(who, ground) => {
      own = ruling.own_vessel(answer.pair, who)
      other = ruling.own_vessel(answer.pair, ruling.opposite(who))
      says(upper, "Gives way", own.name, ground_number(ground, own.status, other.status))
        and says(lower, "Stands on", other.name, "17")
    }
    :neither(situation) => upper.heading == "Gives way"
      and upper.body == "neither"
      and says(lower, "Stands on", "neither", situation_number(situation))
  }
}

spec fn ground_number(ground: Ground, own: Status, other: Status) -> [u8] {
  match ground {
    :port_tack => "12(a)(i)"
    :to_windward => "12(a)(ii)"
    :overtaking => "13(a)"
    :not_past_and_clear => "13(d)"
    :crossing => "15"
    :lower_status => match (own, other) {
      (:power | :constrained, :not_under_command) => "18(a)(i)"
      (:power | :constrained, :restricted) => "18(a)(ii)"
      (:power | :constrained, :fishing) => "18(a)(iii)"
      (:power | :constrained, :sail) => "18(a)(iv)"
      (:sail, :not_under_command) => "18(b)(i)"
      (:sail, :restricted) => "18(b)(ii)"
      (:sail, :fishing) => "18(b)(iii)"
      (:fishing, :not_under_command) => "18(c)(i)"
      (:fishing, :restricted) => "18(c)(ii)"
      else => "that doesn't exist"
    }
  }
}

spec fn situation_number(situation: Situation) -> [u8] {
  match situation {
    :unranked => "2"
    :not_closing | :passing_clear | :diverging | :no_risk => "7"
    :too_close => "8(d)"
    :head_on => "14"
  }
}

// Each duty has a row of its own, whoever gives way, and a note follows them.
spec fn shows_duties(rows: [Row], answer: Answer) -> Bool {
  duties = answer.ruling.duties
  if duties.is_empty() {
    return rows.size == 1 and rows[0].heading == "Not impede" and rows[0].body == "no duty"
  }

  rows.size == duties.size + 1
    and shows_note(rows[duties.size], answer)
    and every at, duty in duties { shows_duty(rows[at], answer.pair, duty) }
}

spec fn shows_duty(row: Row, pair: Encounter, duty: Duty) -> Bool {
  (own, other) = (name_of(pair, duty.who), name_of(pair, ruling.opposite(duty.who)))
  says(row, "Not impede", "{own} is not to impede {other}", duty_number(duty.rule))
}

spec fn duty_number(rule: Rule) -> [u8] {
  match rule {
    :small_or_sail_in_channel => "9(b)"
    :fishing_in_channel => "9(c)"
    :crossing_channel => "9(d)"
    :fishing_in_lane => "10(i)"
    :small_or_sail_in_lane => "10(j)"
    :deep_draft => "18(d)"
  }
}

// If the stand-on vessel has a duty not to impede, the note leaves the other one keeping clear.
// Under Rule 13 it puts no condition on that.
spec fn shows_note(row: Row, answer: Answer) -> Bool {
  row.heading == "Note"
    and row.body.starts_with("Rule 8(f):")
    and (if answer.ruling.verdict is :gives_way(who, ground)
        and any duty in answer.ruling.duties { duty.who == ruling.opposite(who) } {
          row.body.ends_with(
            " so {name_of(answer.pair, ruling.opposite(who))} acts early to leave sea room. "
              + (if is_rule_13(ground) { "" } else { "If there is risk of collision, " })
              + "{name_of(answer.pair, who)} must still keep clear."
          )
        } else {
          row.body.ends_with("It doesn't change who keeps clear.")
        })
}

spec fn is_rule_13(ground: Ground) -> Bool { ground is :overtaking | :not_past_and_clear }

// Overtaking was neither said, nor asked about, nor shown by a plot.
spec fn is_assumed(pair: Encounter) -> Bool {
  pair.overtaker is none
    and not ruling.is_overtaking_by_plot(pair, :first)
    and not ruling.is_overtaking_by_plot(pair, :second)
}

spec fn shows_assumption(row: Row) -> Bool {
  row.heading == "Assumes" and row.body == "neither is still overtaking the other (Rule 13(d))"
}
