// The rules that NOTES.md calls "Overtaking", "Never both", "Order of entry" and "Not impeding",
// proved for every pair of vessels. The terms in this module's parts are written from SPEC.md and
// the regulations, and on purpose share no helper with the rules that they judge. In guarantees/,
// page.stet, sections.stet and replies.stet do call the code, and each says what that leaves out.
part of ruling

pub spec fn opposite(who: Who) -> Who {
  if who is :first { :second } else { :first }
}

spec fn must_give_way(ruling: Ruling, who: Who) -> Bool {
  ruling.verdict is :gives_way(named, _) and named == who
}

// "Overtaking": an overtaking vessel keeps clear, whatever the statuses.
pub proof fn an_overtaker_keeps_clear(pair: Encounter, who: Who) {
  require pair.overtaker == some(:vessel(who))

  claim if decide(pair) is :ruled(ruling) {
    ruling.verdict == :gives_way(who, :overtaking)
      or ruling.verdict == :gives_way(who, :not_past_and_clear)
  }
}

// The harm behind "Overtaking": a vessel that follows in the other's stern sector is told to stand
// on only if the user says that she's just been passed or, where a plot has her at risk on a track
// from elsewhere, that neither is overtaking. There's no answer until the user or a plot says if
// she's gaining.
pub proof fn a_follower_stands_on_only_at_the_users_word(pair: Encounter) {
  require 112.5 < pair.from_second < 247.5, pair.from_first <= 90 or pair.from_first >= 270

  spec is_crossing_astern = is_at_risk(pair)
    and not has_track_from_astern(pair, :first)
    and pair.overtaker is some(:neither)
  claim if decide(pair) is :ruled(ruling) {
    (pair.overtaker is not none or pair.approach is not none)
      and (not must_give_way(ruling, :second)
        or pair.overtaker == some(:vessel(:second))
        or is_crossing_astern)
  }
}

// A vessel's track depends on whose plot she's on.
spec fn is_same_vessel(a: Vessel, b: Vessel) -> Bool { a == Vessel { ..b, track: a.track } }

// Whether `b` is `a` with its two vessels entered in the other order.
pub spec fn is_swapped(a: Encounter, b: Encounter) -> Bool {
  b.waters == a.waters
    and is_same_vessel(b.first, a.second)
    and is_same_vessel(b.second, a.first)
    and b.from_first == a.from_second
    and b.from_second == a.from_first
    and b.approach == a.approach.map(own => Approach {
      ..own,
      first_moves: own.second_moves,
      second_moves: own.first_moves,
    })
    and match a.overtaker {
      some(:vessel(who)) => b.overtaker == some(:vessel(opposite(who)))
      else => b.overtaker == a.overtaker
    }
    and if a.windward is some(who) { b.windward == some(opposite(who)) } else { b.windward is none }
}

// "Never both". A Verdict can name only one vessel, so what's left to rule out is that each would
// be told to give way if she put the question from her own bridge.
pub proof fn both_never_give_way(a: Encounter, b: Encounter) {
  require is_swapped(a, b)

  claim if decide(a) is :ruled(one) and decide(b) is :ruled(other) {
    not (must_give_way(one, :first) and must_give_way(other, :first))
  }
}

// "Order of entry": it swaps the roles, and changes nothing else.
pub proof fn order_only_swaps_roles(a: Encounter, b: Encounter, who: Who, rule: Rule) {
  require is_swapped(a, b)

  claim (decide(a) is :ruled(_)) == (decide(b) is :ruled(_))
  claim if decide(a) is :ruled(one) and decide(b) is :ruled(other) {
    match one.verdict {
      :gives_way(named, ground) => other.verdict == :gives_way(opposite(named), ground)
      :neither(_) => other.verdict == one.verdict
    }
  }

  claim if decide(a) is :ruled(one) and decide(b) is :ruled(other) {
    one.duties.has(Duty { who, rule }) == other.duties.has(Duty { who: opposite(who), rule })
  }
}

spec fn steers_alike(a: Vessel, b: Vessel) -> Bool {
  a.tack == b.tack
    and (a.status == b.status
      or (a.status is :power | :constrained and b.status is :power | :constrained))
}

// "Not impeding": nothing that such a duty comes from can change who keeps clear. That's the
// waters, the lengths, how each vessel uses the channel or lane, and being constrained by draft.
pub proof fn not_impeding_never_becomes_keeping_clear(a: Encounter, b: Encounter) {
  require steers_alike(a.first, b.first), steers_alike(a.second, b.second)
  require a.from_first == b.from_first, a.from_second == b.from_second, a.approach == b.approach
  require a.overtaker == b.overtaker, a.windward == b.windward

  claim if decide(a) is :ruled(one) and decide(b) is :ruled(other) { one.verdict == other.verdict }
}

// Rules 9, 10 and 18(d), in their own words. A fact that's missing counts for nothing.
pub spec fn must_not_impede(waters: Waters, own: Vessel, other: Vessel, rule: Rule) -> Bool {
  is_small_or_sail = own.status is :sail or (own.length is some(length) and length < 20)
  only_in_channel = waters is :narrow_channel and other.passage is some(:confined)
  follows_lane = waters is :traffic_lane and other.passage is some(:following | :confined)
  match rule {
    :small_or_sail_in_channel => is_small_or_sail and only_in_channel
    :fishing_in_channel => own.status is :fishing and waters is :narrow_channel
    :crossing_channel => own.passage is some(:crossing) and only_in_channel
    :fishing_in_lane => own.status is :fishing and follows_lane
    :small_or_sail_in_lane => is_small_or_sail and follows_lane and other.status != :sail
    :deep_draft =>
      other.status is :constrained and own.status is :power | :sail | :fishing | :constrained
  }
}

// "Not impeding" again: a duty is reported exactly when its rule applies, so no bearing, overtaking
// or verdict can cancel one.
pub proof fn keeping_clear_never_cancels_a_duty(pair: Encounter, rule: Rule) {
  claim if decide(pair) is :ruled(ruling) {
    ruling.duties.has(Duty { who: :first, rule })
        == must_not_impede(pair.waters, pair.first, pair.second, rule)
      and ruling.duties.has(Duty { who: :second, rule })
        == must_not_impede(pair.waters, pair.second, pair.first, rule)
  }
}
