// Vessels that are given by their bearings: who gives way, who mustn't impede, and what's asked.
import server/scenarios
import ../main { answer, by_rule_14, by_rule_7, follow_ups, judged, outline, rows_of, with_console }

test "a ship gives way to a yacht that mustn't impede her" with scenarios {
  with_console(() => {
    run = answer("narrow;Tanker;power;Petrel;sail;no;red 40;green 50;crossing;confined")
    expect run.exit_code == 0
    expect run.stdout.trim() == """
      Scenario 1: narrow channel
        Tanker: power-driven, confined to the narrow channel
        Petrel: sailing, crossing the narrow channel

      Tanker and Petrel
        Bearings    Petrel bears 320° from Tanker
                    Tanker bears 050° from Petrel
        Gives way   Tanker
                    Rule 18(a)(iv): a power-driven vessel keeps out of the way of a
                    sailing vessel.
        Stands on   Petrel
                    Rule 17: she keeps her course and speed, but may act if the other
                    doesn't, and must if the other's action alone can't avoid
                    collision.
        Not impede  Petrel is not to impede Tanker
                    Rule 9(b): a sailing vessel, or one of less than 20 m, shall not
                    impede a vessel that can safely navigate only within the channel.
        Not impede  Petrel is not to impede Tanker
                    Rule 9(d): a vessel shall not cross the channel if that impedes
                    one that can safely navigate only within it.
        Note        Rule 8(f): standing on doesn't end the duty not to impede, so
                    Petrel acts early to leave sea room. If there is risk of
                    collision, Tanker must still keep clear.
        Assumes     neither is still overtaking the other (Rule 13(d))
      """
  })
}

test "power-driven vessels crossing in open water need no follow-up" with scenarios {
  with_console(() => {
    run = answer("1;;1;;1;2;040;320")
    expect follow_ups(run) == ""
    expect rows_of(run.stdout, "Vessel 1 and Vessel 2").contains("Gives way Vessel 1 Rule 15:")
  })
}

test "ships on parallel or diverging courses aren't crossing" with scenarios {
  with_console(() => {
    bearings = each("090;270", "070;250", "090;250", "250;090")
    expect judged("open;A;power;B;power;no;{bearings};neither").contains(by_rule_7)
  })
}

test "one ship ahead of the other is head-on, up to 6° from reciprocal" with scenarios {
  with_console(() => {
    (bearings, verdict) = each(
      ("355;353", by_rule_14),
      ("353;355", by_rule_14),
      ("354;348", by_rule_14),
      ("6;12", by_rule_14),
      ("6;354", by_rule_14),
      ("354;347.9", "Gives way A Rule 15:"),
      ("1;353", "Gives way A Rule 15:"),
      ("353.9;353", by_rule_7),
    )
    expect judged("open;A;power;B;{each("power", "cbd")};no;{bearings}").contains(verdict)
  })
}

test "a ship constrained by her draft gives way to a yacht that mustn't impede her" with scenarios {
  with_console(() => {
    rows = judged("open;A;cbd;B;sail;no;320;040")
    expect rows.contains(
      "Gives way A Rule 18(a)(iv): though constrained by her draft, she is power-driven, and keeps "
        + "out of the way of a sailing vessel. Stands on B Rule 17:"
    )
    expect rows.contains("Not impede B is not to impede A Rule 18(d):")
    expect rows.contains("If there is risk of collision, A must still keep clear. Assumes")
  })
}

test "a fishing vessel gives way to a restricted one, so far as possible" with scenarios {
  with_console(() => {
    answers = "open;A;fishing;B;ram;no;320;040"
    expect follow_ups(answer(answers)) == ""
    expect judged(answers).contains(
      "Gives way A Rule 18(c)(ii): so far as possible, a vessel engaged in fishing keeps out of "
        + "the way of a vessel restricted in her ability to maneuver."
    )
    expect judged(answers).contains("Not impede no duty")
  })
}

test "sailing vessels are asked about the wind" with scenarios {
  with_console(() => {
    yachts = "open;A;sail;B;sail;no;000;040"
    expect judged("{yachts};port;starboard").contains("Gives way A Rule 12(a)(i):")
    expect judged("{yachts};port;port;a").contains("Gives way A Rule 12(a)(ii):")
    expect judged("{yachts};port;port;b").contains("Gives way B Rule 12(a)(ii):")
  })
}

test "three vessels make three pairs, and nothing is asked twice" with scenarios {
  with_console(() => {
    vessels = "traffic;Ship;power;Launch;power;yes;Trawler;fishing;no"
    answers = "{vessels};40;320;no;yes;12;30;330;no;25 m;340;20"
    expect follow_ups(answer(answers))
      == "Is Launch following the lane? Is Ship following the lane? Length of Launch, in meters? "
        + "Is Trawler following the lane? Length of Trawler, in meters?"
    expect outline(answers) == "Ship and Launch\nShip and Trawler\nLaunch and Trawler"

    (title, giving_way, duty) = each(
      ("Ship and Launch", "Ship", "Launch is not to impede Ship"),
      ("Ship and Trawler", "Ship", "Trawler is not to impede Ship"),
      ("Launch and Trawler", "Launch", "no duty"),
    )
    rows = judged(answers, title)
    expect rows.count("Gives way") == 1 and rows.contains("Gives way {giving_way} Rule")
    expect rows.count("Not impede") == 1 and rows.contains("Not impede {duty} ")
  })
}
