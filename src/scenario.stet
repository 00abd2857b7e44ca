// A situation that the user has described in full, with its answers.
import ./encounter { Encounter, Question, Waters }
import ./not_impede { Duty }
import ./ruling { Ruling }
import ./track { Distance }
import ./vessel { Vessel }

pub type Answer { pub readonly pair: Encounter, pub readonly ruling: Ruling }
  // So all that's proved of `decide` holds for any answer that reaches the page.
  claim ruling.decide(@pair) == :ruled(@ruling)

// Fails with the next question that the answer depends on.
pub fn Answer.new(pair: Encounter) -> Answer fails Question {
  match ruling.decide(pair) {
    :ruled(found) => Answer { pair, ruling: found }
    :needs(question) => fail question
  }
}

// Returns the places of every two among so many vessels, in the order that they're asked about.
pub fn pairs_among(count: Size) -> List<(Size, Size)> {
  claim every first: Size {
    every second: Size { result.has((first, second)) == (first < second < count) }
  }

  claim has_no_repeats(result)

  var pairs = List<(Size, Size)>()
  for first in 0..count {
    // So far it has just the pairs that begin with an earlier vessel.
    invariant every a: Size {
      every b: Size { pairs.has((a, b)) == (a < first and a < b < count) }
    }

    invariant has_no_repeats(pairs)

    for second in first + 1..count {
      invariant every a: Size {
        every b: Size {
          pairs.has((a, b)) == (a < b < count and (a < first or (a == first and b < second)))
        }
      }

      pairs.push((first, second))
    }
  }

  pairs
}

spec fn has_no_repeats(pairs: [(Size, Size)]) -> Bool {
  every later in 0..pairs.size {
    every earlier in 0..later { pairs[earlier] != pairs[later] }
  }
}

// Whether the answer is about the vessels at these places. More may have been learned of them
// since.
pub spec fn is_about(
  answer: Answer,
  waters: Waters,
  vessels: [Vessel],
  places: (Size, Size),
) -> Bool {
  (first, second) = places
  answer.pair.waters == waters
    and first < second < vessels.size
    and answer.pair.first.name == vessels[first].name
    and answer.pair.second.name == vessels[second].name
    and ruling.tells_more(answer.pair.first, vessels[first])
    and ruling.tells_more(answer.pair.second, vessels[second])
}

// What holds for all of a scenario's vessels. It's a radar plot if it has a safe passing distance,
// and otherwise they're given by their relative bearings.
pub data Setup { waters: Waters, safe_distance: Distance? = none }

pub type Scenario {
  pub readonly setup: Setup,
  pub readonly vessels: List<Vessel>,
  pub readonly answers: List<Answer>,
}
  claim answers_every_pair(@setup.waters, @vessels, @answers)

// Whether every pair has one answer, which agrees with all that's known of its two vessels.
spec fn answers_every_pair(waters: Waters, vessels: [Vessel], answers: [Answer]) -> Bool {
  pairs = pairs_among(vessels.size)
  answers.size == pairs.size
    and every at, answer in answers { is_about(answer, waters, vessels, pairs[at]) }
}

pub fn Scenario.new(
  setup: Setup,
  take vessels: List<Vessel>,
  take answers: List<Answer>,
) -> Scenario {
  proved require answers_every_pair(setup.waters, vessels, answers)

  Scenario { setup, vessels, answers }
}

// Whether `truth` is the pair of this answer, with all that the scenario came to know of them.
spec fn Scenario.agrees_with(self, at: Size, truth: Encounter) -> Bool {
  (first, second) = pairs_among(@vessels.size)[at]
  known = Encounter { ..@answers[at].pair, first: @vessels[first], second: @vessels[second] }
  ruling.adds_facts(known, truth)
}

// "Order of entry" in NOTES.md, for any number of vessels. Two scenarios may enter a pair in either
// order, among any other vessels, and so ask different questions. If the replies in both are true
// of the same two vessels, each has the same role, reason and duties in both.
pub proof fn order_changes_no_answer(
  one: Scenario,
  here: Size,
  other: Scenario,
  there: Size,
  truth: Encounter,
  swapped: Encounter,
  duty: Duty,
) {
  require here < one.answers.size, there < other.answers.size
  require one.agrees_with(here, truth), ruling.is_swapped(truth, swapped)

  spec a = one.answers[here].ruling
  spec b = other.answers[there].ruling
  claim if other.agrees_with(there, truth) {
    a.verdict == b.verdict and a.duties.has(duty) == b.duties.has(duty)
  }

  claim if other.agrees_with(there, swapped) {
    b.verdict == match a.verdict {
      :gives_way(who, ground) => :gives_way(ruling.opposite(who), ground)
      :neither(_) => a.verdict
    } and a.duties.has(duty) == b.duties.has(Duty { ..duty, who: ruling.opposite(duty.who) })
  }
}
