// "By the regulations" in NOTES.md: each verdict is given exactly where its rule applies, and
// vessels that are running into each other get one. The figures are the regulations' and
// NOTES.md's, in degrees.
part of ruling

pub spec fn own_vessel(pair: Encounter, who: Who) -> Vessel {
  if who is :first { pair.first } else { pair.second }
}

// Where this vessel sees the other.
spec fn sees(pair: Encounter, who: Who) -> Bearing {
  if who is :first { pair.from_first } else { pair.from_second }
}

// The other vessel's heading, in tenths of a degree clockwise from this one's.
spec fn other_heading(pair: Encounter, who: Who) -> Int {
  (sees(pair, who).units + 5400 - sees(pair, opposite(who)).units) % 3600
}

spec fn are_reciprocal(pair: Encounter) -> Bool { 1740 <= other_heading(pair, :first) <= 1860 }

spec fn is_ahead(seen: Bearing) -> Bool { seen <= 6 or seen >= 354 }
spec fn is_astern(seen: Bearing) -> Bool { 112.5 < seen < 247.5 }

spec fn is_on_side(seen: Bearing, side: Tack) -> Bool {
  if side is :starboard { 6 < seen <= 112.5 } else { 247.5 <= seen < 354 }
}

spec fn heads_toward(pair: Encounter, who: Who) -> Bool {
  sees(pair, who) <= 90 or sees(pair, who) >= 270
}

// She's in the other's stern sector now, and heading her way, wherever she came from.
pub spec fn follows_in_stern_sector(pair: Encounter, who: Who) -> Bool {
  heads_toward(pair, who) and is_astern(sees(pair, opposite(who)))
}

// Neither is overtaking. A plot shows risk of collision, or without a plot, neither is astern of
// the other and at least one is heading the other's way.
spec fn are_approaching(pair: Encounter) -> Bool {
  if has_overtaker(pair) { return false }
  if pair.approach is not none { return is_at_risk(pair) }

  not is_astern(pair.from_first)
    and not is_astern(pair.from_second)
    and (heads_toward(pair, :first) or heads_toward(pair, :second))
}

// The user names her, or else names nobody and a plot shows her to be overtaking.
spec fn is_overtaker(pair: Encounter, who: Who) -> Bool {
  if pair.overtaker is some(:vessel(named)) {
    named == who
  } else {
    is_overtaking_by_plot(pair, who)
  }
}

// Rule 13: only such a vessel is overtaking. It's 13(a) while she's still astern.
pub proof fn overtaking_is_by_rule_13(pair: Encounter, who: Who) {
  spec overtakes = is_overtaker(pair, who)
  claim if decide(pair) is :ruled(ruling) {
    (ruling.verdict == :gives_way(who, :overtaking))
        == (overtakes and follows_in_stern_sector(pair, who))
      and (ruling.verdict == :gives_way(who, :not_past_and_clear))
        == (overtakes and not follows_in_stern_sector(pair, who))
  }
}

// Rule 18(a) to (c), in its own words.
spec fn keeps_out_of_way(own: Status, other: Status) -> Bool {
  match own {
    :power | :constrained => other is :not_under_command | :restricted | :fishing | :sail
    :sail => other is :not_under_command | :restricted | :fishing
    :fishing => other is :not_under_command | :restricted
    :restricted | :not_under_command => false
  }
}

// Between approaching vessels, Rule 18 decides exactly where it speaks.
pub proof fn status_decides_by_rule_18(pair: Encounter, who: Who) {
  claim if decide(pair) is :ruled(ruling) {
    (ruling.verdict == :gives_way(who, :lower_status))
      == (are_approaching(pair)
        and keeps_out_of_way(own_vessel(pair, who).status, own_vessel(pair, opposite(who)).status))
  }
}

spec fn approach_under_sail(pair: Encounter) -> Bool {
  are_approaching(pair) and pair.first.status is :sail and pair.second.status is :sail
}

// The other has her on the side that the wind is on, and she has the other to leeward.
spec fn is_seen_to_windward(pair: Encounter, who: Who, wind: Tack) -> Bool {
  is_on_side(sees(pair, opposite(who)), wind)
    and is_on_side(sees(pair, who), if wind is :port { :starboard } else { :port })
}

spec fn is_to_windward(pair: Encounter, who: Who, wind: Tack) -> Bool {
  is_seen_to_windward(pair, who, wind)
    or (pair.windward == some(who) and not is_seen_to_windward(pair, opposite(who), wind))
}

// Rule 12(a): port tack gives way to starboard tack, and on one tack the windward vessel gives way.
pub proof fn sail_decides_by_rule_12(pair: Encounter, who: Who) {
  spec own = own_vessel(pair, who)
  spec other = own_vessel(pair, opposite(who))
  claim if decide(pair) is :ruled(ruling) {
    (ruling.verdict == :gives_way(who, :port_tack))
      == (approach_under_sail(pair) and own.tack is some(:port) and other.tack is some(:starboard))
  }

  claim if decide(pair) is :ruled(ruling) {
    (ruling.verdict == :gives_way(who, :to_windward))
      == (approach_under_sail(pair)
        and own.tack is some(wind)
        and other.tack == some(wind)
        and is_to_windward(pair, who, wind))
  }
}

spec fn approach_under_power(pair: Encounter) -> Bool {
  are_approaching(pair)
    and pair.first.status is :power | :constrained
    and pair.second.status is :power | :constrained
}

// Each has the other ahead, or one does and their headings are nearly reciprocal.
spec fn are_head_on(pair: Encounter) -> Bool {
  (is_ahead(pair.from_first) and is_ahead(pair.from_second))
    or ((is_ahead(pair.from_first) or is_ahead(pair.from_second)) and are_reciprocal(pair))
}

// Rule 14 is for just such vessels, if they're power-driven.
pub proof fn head_on_is_by_rule_14(pair: Encounter) {
  claim if decide(pair) is :ruled(ruling) {
    (ruling.verdict == :neither(:head_on)) == (approach_under_power(pair) and are_head_on(pair))
  }
}

// She has the other to starboard and is on its port side, but it isn't heading in toward her
// course.
spec fn diverges_to_starboard(pair: Encounter, who: Who) -> Bool {
  is_on_side(sees(pair, who), :starboard)
    and is_on_side(sees(pair, opposite(who)), :port)
    and other_heading(pair, who) < 1800
}

// Rule 15: a power-driven vessel gives way to one that's crossing from her starboard side. That one
// may have got as far as her bow, and then shows her port side.
pub proof fn crossing_is_by_rule_15(pair: Encounter, who: Who) {
  spec own = sees(pair, who)
  spec other = sees(pair, opposite(who))
  claim if decide(pair) is :ruled(ruling) {
    (ruling.verdict == :gives_way(who, :crossing))
      == (approach_under_power(pair)
        and not are_head_on(pair)
        and not diverges_to_starboard(pair, who)
        and ((is_on_side(own, :starboard) and (is_on_side(other, :port) or is_ahead(other)))
          or (is_ahead(own) and is_on_side(other, :port))))
  }
}

spec fn are_hampered_alike(pair: Encounter) -> Bool {
  (pair.first.status is :fishing and pair.second.status is :fishing)
    or (pair.first.status is :restricted | :not_under_command
      and pair.second.status is :restricted | :not_under_command)
}

// Rules 2 and 7: four more cases in which neither gives way. Rule 7's are only for bearings, and
// risk.stet has those for a plot.
pub proof fn neither_is_by_rule_2_or_7(pair: Encounter) {
  claim if decide(pair) is :ruled(ruling) {
    (ruling.verdict == :neither(:unranked)) == (are_approaching(pair) and are_hampered_alike(pair))
  }

  claim if decide(pair) is :ruled(ruling) {
    (ruling.verdict == :neither(:not_closing))
      == (pair.approach is none
        and pair.overtaker is none | some(:neither)
        and not are_approaching(pair))
  }

  claim if decide(pair) is :ruled(ruling) {
    (ruling.verdict == :neither(:passing_clear))
      == (pair.approach is none
        and approach_under_power(pair)
        and ((is_on_side(pair.from_first, :port) and is_on_side(pair.from_second, :port))
          or (is_on_side(pair.from_first, :starboard)
            and is_on_side(pair.from_second, :starboard))))
  }

  claim if decide(pair) is :ruled(ruling) {
    (ruling.verdict == :neither(:diverging))
      == (pair.approach is none
        and approach_under_power(pair)
        and (diverges_to_starboard(pair, :first) or diverges_to_starboard(pair, :second)))
  }
}

// The harm behind all of these, worked from how the vessels move and not from the rules' sectors.
// A vessel's velocity has a part `toward` the other, and a part `leftward` of her line of sight.
pub data Motion { toward: Int, leftward: Int }

// Whether a vessel that's stopped, or going ahead at any speed, could move so with the other there.
spec fn can_move(seen: Bearing, motion: Motion) -> Bool {
  (motion.toward == 0 and motion.leftward == 0)
    or ((motion.toward > 0) == (seen < 90 or seen > 270)
      and (motion.toward < 0) == (90 < seen < 270)
      and (motion.leftward > 0) == (0 < seen < 180)
      and (motion.leftward < 0) == (seen > 180))
}

// The range is falling, and the user hasn't denied that of a vessel astern.
spec fn are_closing(pair: Encounter, first: Motion, second: Motion) -> Bool {
  can_move(pair.from_first, first)
    and can_move(pair.from_second, second)
    and first.toward + second.toward > 0
    and not (pair.overtaker is some(:neither)
      and (is_astern(pair.from_first) or is_astern(pair.from_second)))
}

// Rule 7(d)(i): the compass bearing is steady.
spec fn is_steady(first: Motion, second: Motion) -> Bool { first.leftward + second.leftward == 0 }

// True of any real motions: their cross product is the two speeds times the sine of the angle
// between the headings. `can_move` goes only by signs, so it doesn't say this.
spec fn fit_headings(pair: Encounter, first: Motion, second: Motion) -> Bool {
  cross = first.leftward * second.toward - first.toward * second.leftward
  heading = other_heading(pair, :first)
  (cross <= 0 or heading > 1800) and (cross >= 0 or 0 < heading < 1800)
}

// Vessels that are closing are never told that they aren't. Neither gives way only if they're
// head-on, or hampered alike, or if their bearing is changing so that they'll pass, or if a plot
// shows no risk.
pub proof fn closing_vessels_are_not_left_alone(pair: Encounter, first: Motion, second: Motion) {
  require are_closing(pair, first, second)

  claim if decide(pair) is :ruled(ruling) and ruling.verdict is :neither(situation) {
    match situation {
      :not_closing => false
      :passing_clear => not is_steady(first, second)
      :diverging | :too_close =>
        not (is_steady(first, second) and fit_headings(pair, first, second))
      :head_on => (is_ahead(pair.from_first) and is_ahead(pair.from_second))
        or (are_head_on(pair) and not is_steady(first, second))
      :unranked => are_hampered_alike(pair)
      :no_risk => is_without_risk(pair)
    }
  }
}

// On a collision course, Rule 15 never has a vessel give way to one on her port side.
pub proof fn nobody_gives_way_to_port(pair: Encounter, first: Motion, second: Motion, who: Who) {
  require are_closing(pair, first, second), is_steady(first, second)

  claim if decide(pair) is :ruled(ruling) and ruling.verdict == :gives_way(who, :crossing) {
    sees(pair, who) <= 112.5
  }
}

// A vessel is only told that another is crossing from starboard if that one is heading to port of
// her own course, and so never on a parallel or diverging one.
pub proof fn crossing_vessels_converge(pair: Encounter, who: Who) {
  claim if decide(pair) is :ruled(ruling) and ruling.verdict == :gives_way(who, :crossing) {
    other_heading(pair, who) > 1800
  }
}

// Vessels on headings within 6° of reciprocal are never called crossing.
pub proof fn reciprocal_headings_never_cross(pair: Encounter) {
  require are_reciprocal(pair)

  claim if decide(pair) is :ruled(ruling) { ruling.verdict is not :gives_way(_, :crossing) }
}
