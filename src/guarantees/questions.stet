// "Questions" in NOTES.md: only those that matter are asked, and nothing that matters is guessed.
part of ruling

spec fn is_answered(pair: Encounter, question: Question) -> Bool {
  match question {
    :length(:first) => pair.first.length is not none
    :length(:second) => pair.second.length is not none
    :passage(:first) => pair.first.passage is not none
    :passage(:second) => pair.second.passage is not none
    :tack(:first) => pair.first.tack is not none
    :tack(:second) => pair.second.tack is not none
    :overtaker => pair.overtaker is not none
    :windward => pair.windward is not none
  }
}

// No question comes twice, so there's a ruling after eight at most.
pub proof fn no_question_comes_twice(pair: Encounter) {
  claim if decide(pair) is :needs(question) { not is_answered(pair, question) }
}

// One follows in the other's stern sector, or their headings are so alike that she may have done
// (Rule 13(d)). In a plot they also have to be at risk or within the safe distance, with neither
// seen to overtake.
spec fn may_be_overtaking(pair: Encounter) -> Bool {
  by_bearings = follows_in_stern_sector(pair, :first)
    or follows_in_stern_sector(pair, :second)
    or not (900 <= other_heading(pair, :first) <= 2700)

  approach = pair.approach else return by_bearings
  by_bearings
    and (is_at_risk(pair) or approach.range < approach.safe_distance)
    and not is_overtaking_by_plot(pair, :first)
    and not is_overtaking_by_plot(pair, :second)
}

// There's no ruling on a vessel that may be overtaking until the user says, and no other is asked
// about.
pub proof fn overtaking_is_asked_where_it_may_be(pair: Encounter) {
  require pair.overtaker is none

  claim if may_be_overtaking(pair) { decide(pair) is :needs(_) }
  claim if decide(pair) is :needs(:overtaker) { may_be_overtaking(pair) }
}

// Whether `more` has all the facts that `less` has, and perhaps others.
pub spec fn tells_more(less: Vessel, more: Vessel) -> Bool {
  more.status == less.status
    and more.track == less.track
    and (less.length is none or more.length == less.length)
    and (less.passage is none or more.passage == less.passage)
    and (less.tack is none or more.tack == less.tack)
}

// The same, of a pair. It can't add an overtaker where the report assumes that there's none.
pub spec fn adds_facts(less: Encounter, more: Encounter) -> Bool {
  tells_more(less.first, more.first)
    and tells_more(less.second, more.second)
    and more.waters == less.waters
    and more.from_first == less.from_first
    and more.from_second == less.from_second
    and more.approach == less.approach
    and (less.windward is none or more.windward == less.windward)
    and (more.overtaker == less.overtaker
      or (less.overtaker is none and (more.overtaker is some(:neither) or may_be_overtaking(less))))
}

// No fact that wasn't asked for could have changed the ruling.
pub proof fn nothing_is_guessed(less: Encounter, more: Encounter, duty: Duty) {
  require adds_facts(less, more)

  claim if decide(less) is :ruled(one) {
    decide(more) is :ruled(other)
      and one.verdict == other.verdict
      and one.duties.has(duty) == other.duties.has(duty)
  }
}

// Whether two encounters have the same answer to every question but one.
spec fn differ_only_in(question: Question, a: Encounter, b: Encounter) -> Bool {
  (question is :length(:first) or a.first.length == b.first.length)
    and (question is :length(:second) or a.second.length == b.second.length)
    and (question is :passage(:first) or a.first.passage == b.first.passage)
    and (question is :passage(:second) or a.second.passage == b.second.passage)
    and (question is :tack(:first) or a.first.tack == b.first.tack)
    and (question is :tack(:second) or a.second.tack == b.second.tack)
    and (question is :overtaker or a.overtaker == b.overtaker)
    and (question is :windward or a.windward == b.windward)
}

// Every question matters: it has two answers that lead to different rulings, for some answers to
// the rest. `supposing` only finds those, so it needn't be trusted.
pub proof fn every_question_matters(pair: Encounter, question: Question) {
  require decide(pair) == :needs(question)

  spec a = supposing(pair, question, false)
  spec b = supposing(pair, question, true)
  claim adds_facts(pair, a) and adds_facts(pair, b) and differ_only_in(question, a, b)
  claim decide(a) is :ruled(one)
    and decide(b) is :ruled(other)
    and (one.verdict != other.verdict
      or any duty: Duty { one.duties.has(duty) != other.duties.has(duty) })
}

// Fills in every missing fact, with a different answer to `question` if `is_varied`.
spec fn supposing(pair: Encounter, question: Question, is_varied: Bool) -> Encounter {
  overtaker: Overtaker = if is_varied and question is :overtaker {
    :vessel(:first)
  } else {
    :neither
  }

  windward: Who = if is_varied and question is :windward { :second } else { :first }
  Encounter {
    ..pair,
    first: supposing_of(pair, :first, question, is_varied),
    second: supposing_of(pair, :second, question, is_varied),
    overtaker: pair.overtaker else overtaker,
    windward: pair.windward else windward,
  }
}

spec fn supposing_of(pair: Encounter, who: Who, question: Question, is_varied: Bool) -> Vessel {
  own = own_vessel(pair, who)
  along: Passage = if pair.waters is :traffic_lane { :following } else { :confined }
  length: Length = if is_varied and question == :length(who) { 100 } else { 10 }
  passage: Passage = if is_varied and question == :passage(who) { along } else { :crossing }
  tack: Tack = if is_varied and question == :tack(who) { :starboard } else { :port }
  Vessel {
    ..own,
    length: own.length else length,
    passage: own.passage else passage,
    tack: own.tack else tack,
  }
}
