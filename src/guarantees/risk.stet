// "Risk", "Overtaking" and "Order of entry" in NOTES.md, proved for any figures that a plot could
// give a pair. That no CPA cancels a duty not to impede, or that of an overtaker who's named, is in
// guarantees.stet.
part of ruling

pub spec fn is_at_risk(pair: Encounter) -> Bool {
  pair.approach is some(approach)
    and approach.cpa is some(cpa)
    and cpa.distance < approach.safe_distance
}

pub spec fn is_without_risk(pair: Encounter) -> Bool {
  pair.approach is not none and not is_at_risk(pair)
}

// Followed backward, her motion relative to the other leads more than 22.5° abaft that one's beam.
spec fn has_track_from_astern(pair: Encounter, who: Who) -> Bool {
  approach = pair.approach else return false
  moves = if who is :first { approach.first_moves } else { approach.second_moves }
  1125 < (moves.units + 1800) % 3600 < 2475
}

// A plot shows her closing as she follows in the other's stern sector, on a track from astern.
pub spec fn is_overtaking_by_plot(pair: Encounter, who: Who) -> Bool {
  pair.approach is some(approach)
    and approach.cpa is not none
    and follows_in_stern_sector(pair, who)
    and has_track_from_astern(pair, who)
}

pub spec fn has_overtaker(pair: Encounter) -> Bool {
  is_overtaker(pair, :first) or is_overtaker(pair, :second)
}

spec fn is_by_rule_7(verdict: Verdict) -> Bool {
  verdict is :neither(:not_closing | :passing_clear | :diverging | :no_risk)
}

pub proof fn risk_never_gets_rule_7(pair: Encounter) {
  require is_at_risk(pair)

  claim if decide(pair) is :ruled(ruling) { not is_by_rule_7(ruling.verdict) }
}

// Nor is the wind asked about.
pub proof fn without_risk_only_an_overtaker_gives_way(pair: Encounter, who: Who) {
  claim if is_without_risk(pair) and decide(pair) is :ruled(ruling) {
    must_give_way(ruling, who) == is_overtaker(pair, who)
  }

  claim if decide(pair) is :ruled(ruling) {
    (ruling.verdict == :neither(:no_risk)) == (is_without_risk(pair) and not has_overtaker(pair))
  }

  claim if is_without_risk(pair) { decide(pair) is not :needs(:tack(_) | :windward) }
}

// However far off she'll pass, a vessel that a plot shows to be overtaking gives way, and isn't
// asked about.
pub proof fn no_cpa_lets_off_an_overtaker(pair: Encounter, who: Who) {
  require is_overtaking_by_plot(pair, who), pair.overtaker != some(:vessel(opposite(who)))

  claim decide(pair) is not :needs(:overtaker)
  claim if decide(pair) is :ruled(ruling) { ruling.verdict == :gives_way(who, :overtaking) }
}

// Without the user's word, only a steady track from the stern sector makes a vessel the overtaker.
pub proof fn an_unnamed_overtaker_came_from_astern(pair: Encounter, who: Who) {
  require pair.overtaker != some(:vessel(who))

  claim if decide(pair) is :ruled(ruling)
      and ruling.verdict is :gives_way(named, :overtaking | :not_past_and_clear) {
    named != who or has_track_from_astern(pair, who)
  }
}

// No bearings let a vessel at risk off a duty that comes from her status or the wind.
pub proof fn at_risk_status_decides_at_any_bearings(pair: Encounter, who: Who) {
  require is_at_risk(pair), not has_overtaker(pair)

  spec own = own_vessel(pair, who).status
  spec other = own_vessel(pair, opposite(who)).status
  claim if decide(pair) is :ruled(ruling) and keeps_out_of_way(own, other) {
    ruling.verdict == :gives_way(who, :lower_status)
  }

  claim if decide(pair) is :ruled(ruling) and own is :sail and other is :sail {
    ruling.verdict is :gives_way(_, :port_tack | :to_windward)
  }

  claim if decide(pair) is :ruled(ruling) and are_hampered_alike(pair) {
    ruling.verdict == :neither(:unranked)
  }
}

// With risk and no overtaker, the answer is the one for the bearings alone, unless that's by Rule
// 7. It's then by Rule 8(d) between power-driven vessels, and the claims above cover the others.
// Nothing else is answered by Rule 8(d).
pub proof fn risk_changes_only_a_rule_7_answer(pair: Encounter) {
  spec unplotted = Encounter { ..pair, approach: none, overtaker: :neither }
  claim if decide(pair) is :ruled(ruling) {
    if is_at_risk(pair) and not has_overtaker(pair) {
      decide(unplotted) is :ruled(plain)
        and if plain.verdict is :neither(:not_closing) {
          (ruling.verdict == :neither(:too_close)) == approach_under_power(pair)
        } else {
          ruling.verdict
            == if is_by_rule_7(plain.verdict) { :neither(:too_close) } else { plain.verdict }
        }
    } else {
      ruling.verdict != :neither(:too_close)
    }
  }
}

// Two contacts make the same pair in either order, so `order_only_swaps_roles` covers them.
pub proof fn contacts_may_come_in_any_order(
  waters: Waters,
  safe: Distance,
  a: Vessel,
  b: Vessel,
  of_a: Track,
  of_b: Track,
) {
  require a.track == of_a, b.track == of_b, of_a.range > 0, of_b.range > 0
  require of_a.range != of_b.range or of_a.bearing != of_b.bearing

  claim if encounter.plotted(waters, safe, a, b) returns one
      and encounter.plotted(waters, safe, b, a) returns other {
    is_swapped(one, other)
  }

  plot.order_changes_no_figure(of_a, of_b)
}

// So do two vessels, whichever of them the plot is taken from.
pub proof fn either_vessel_may_come_first(
  waters: Waters,
  safe: Distance,
  a: Vessel,
  b: Vessel,
  of_a: Track,
  b_from_a: Track,
  of_b: Track,
  a_from_b: Track,
) {
  require plot.is_replotted(of_a, b_from_a, of_b, a_from_b)

  spec (first_a, contact_b) = (Vessel { ..a, track: of_a }, Vessel { ..b, track: b_from_a })
  spec (first_b, contact_a) = (Vessel { ..b, track: of_b }, Vessel { ..a, track: a_from_b })
  claim if encounter.plotted(waters, safe, first_a, contact_b) returns one
      and encounter.plotted(waters, safe, first_b, contact_a) returns other {
    is_swapped(one, other)
  }

  plot.either_may_be_first(of_a, b_from_a, of_b, a_from_b)
}
