// The terms in which the interview's claims say that the user's replies reach the ruling. They
// call plot.stet for a pair's figures, as the claims do the parsers for a typed line. So they say
// that each fact comes from the right reply, and not that it's read or worked out correctly.
part of interview

// Whether this label is the one that the user chose in the latest menu.
spec fn chose(label: Str) -> Bool {
  last ask.choose(_, labels) returned index and labels.get(index) == label
}

spec fn chose_one_starting(words: Str) -> Bool {
  last ask.choose(_, labels) returned index
    and labels.get(index) is some(label)
    and label.starts_with(words)
}

// The claims take the labels from the same tables as the menus do, so this ties each to its case.
pub proof fn labels_name_their_cases(status: Status, waters: Waters) {
  claim status.label.starts_with(
    if status is :not_under_command { "not under" } else { status.name }
  )
  claim waters.label.starts_with(match waters {
    :open => "open"
    :narrow_channel => "narrow"
    :traffic_lane => "traffic"
  })
}

spec fn have_own_names(vessels: [Vessel]) -> Bool {
  every later in 0..vessels.size {
    every earlier in 0..later { vessels[earlier].name != vessels[later].name }
  }
}

// Whether `after` is `before` with gaps filled in, each by what the user said when asked about her.
spec fn is_as_told(before: Vessel, after: Vessel, waters: Waters) -> Bool {
  after.name == before.name
    and ruling.tells_more(before, after)
    and (after.length == before.length
      or any ask_length(name) returned length { name == before.name and after.length == length })
    and (after.passage == before.passage or any ask_passage(name, place) returned passage {
      name == before.name and place == waters and after.passage == passage
    })
    and (after.tack == before.tack
      or any ask_tack(name) returned tack { name == before.name and after.tack == tack })
}

// Whether the pair's own facts are what the user said when asked about these two, in this order.
spec fn is_met_as_told(pair: Encounter, safe_distance: Distance?) -> Bool {
  overtaker_was_told = any ask_overtaker(asked) returned overtaker {
    is_same_meeting(asked, pair) and pair.overtaker == overtaker
  }

  windward_was_told = any ask_windward(asked) returned windward {
    is_same_meeting(asked, pair) and pair.windward == windward
  }

  (were_placed(pair, safe_distance, pair.overtaker)
      or (were_placed(pair, safe_distance, none) and overtaker_was_told))
    and (pair.windward is none or windward_was_told)
}

spec fn were_placed(pair: Encounter, safe_distance: Distance?, named: Overtaker?) -> Bool {
  if safe_distance is some(distance) {
    were_plotted(pair, distance, named)
  } else {
    pair.approach is none and were_sighted(pair, named)
  }
}

// Whether the figures are those of these two tracks, and it's the second's line that has `named` an
// overtaker. It can only do so for her pair with the vessel at the center of the plot.
spec fn were_plotted(pair: Encounter, safe_distance: Distance, named: Overtaker?) -> Bool {
  pair.first.track is some(first)
    and pair.second.track is some(second)
    and pair.from_first == plot.relative_bearing(first, second)
    and pair.from_second == plot.relative_bearing(second, first)
    and pair.approach is some(approach)
    and approach.range == plot.range(first, second)
    and approach.cpa == plot.cpa(first, second)
    and approach.safe_distance == safe_distance
    and approach.first_moves == plot.relative_course(second, first)
    and approach.second_moves == plot.relative_course(first, second)
    and named is not some(:neither)
    and (named is some(:vessel(:second)))
      == (first.range == 0 and second.overtaking is some(:overtaking))
    and (named is some(:vessel(:first)))
      == (first.range == 0 and second.overtaking is some(:overtaken))
}

// Whether both bearings were given, with "overtaking" after just that of the vessel who is `named`.
spec fn were_sighted(pair: Encounter, named: Overtaker?) -> Bool {
  (first, second) = (pair.first.name, pair.second.name)
  named is not some(:neither)
    and was_sighted(second, first, pair.from_first, named is some(:vessel(:second)))
    and was_sighted(first, second, pair.from_second, named is some(:vessel(:first)))
}

spec fn was_sighted(seen: Str, observer: Str, angle: Bearing, is_overtaking: Bool) -> Bool {
  any ask_bearing(of, from) returned told {
    of == seen and from == observer and told == Sighting { bearing: angle, is_overtaking }
  }
}

spec fn is_same_meeting(a: Encounter, b: Encounter) -> Bool {
  a.first.name == b.first.name
    and a.second.name == b.second.name
    and a.from_first == b.from_first
    and a.from_second == b.from_second
}

spec fn may_be_gaining(pair: Encounter, who: Who) -> Bool {
  pair.approach is none and ruling.follows_in_stern_sector(pair, who)
}
