// Who mustn't impede whom: Rules 9, 10 and 18(d). These duties begin before there's any risk of
// collision and outlast it (Rule 8(f)), so nothing here looks at bearings or at who keeps clear.
import ./encounter { Encounter, Question, Who }
import ./vessel { Length, Passage }

const small_below: Length = 20

pub type Rule =
  | small_or_sail_in_channel  // Rule 9(b)
  | fishing_in_channel        // Rule 9(c)
  | crossing_channel          // Rule 9(d)
  | fishing_in_lane           // Rule 10(i)
  | small_or_sail_in_lane     // Rule 10(j)
  | deep_draft                // Rule 18(d)

// A duty that `who` owes to the other vessel.
pub data Duty { who: Who, rule: Rule }

// Returns every duty between the pair, in the order of the rules.
pub fn duties(pair: Encounter) -> List<Duty> fails Question {
  claim succeeds == every rule: Rule {
    owes(pair, :first, rule) is :yes | :no and owes(pair, :second, rule) is :yes | :no
  }

  claim if succeeds {
    every duty: Duty {
      result.has(duty) == (owes(pair, duty.who, duty.rule) is :yes)
    }
  }

  claim every question: Question {
    if fails question {
      any duty: Duty { owes(pair, duty.who, duty.rule) == :depends_on(question) }
    }
  }

  var found = List<Duty>()
  for rule in Rule.all {
    for who in Who.all {
      match owes(pair, who, rule) {
        :yes => found.push(Duty { who, rule })
        :no => {}
        :depends_on(question) => fail question
      }
    }
  }

  found
}

// Whether a condition holds, as far as the facts are known. Unlike `and` and `or`, `both` and
// `either` let a known part settle the whole from either side, so no needless question is asked.
type Truth = yes | no | depends_on(Question)

fn known(holds: Bool) -> Truth {
  if holds { :yes } else { :no }
}

fn both(a: Truth, b: Truth) -> Truth {
  if a is :yes or b is :no { b } else { a }
}

fn either(a: Truth, b: Truth) -> Truth {
  if a is :no or b is :yes { b } else { a }
}

fn owes(pair: Encounter, who: Who, rule: Rule) -> Truth {
  other = who.other()
  status = pair.vessel(who).status
  other_status = pair.vessel(other).status
  in_channel = known(pair.waters is :narrow_channel)
  in_lane = known(pair.waters is :traffic_lane)
  other_is_confined = both(in_channel, has_passage(pair, other, passage => passage is :confined))
  other_follows_lane = both(in_lane, has_passage(pair, other, passage => passage is not :crossing))

  match rule {
    :small_or_sail_in_channel => both(other_is_confined, is_small_or_sail(pair, who))
    :fishing_in_channel => both(in_channel, known(status is :fishing))
    :crossing_channel =>
      both(other_is_confined, has_passage(pair, who, passage => passage is :crossing))
    :fishing_in_lane => both(other_follows_lane, known(status is :fishing))
    :small_or_sail_in_lane =>
      both(both(other_follows_lane, known(other_status is not :sail)), is_small_or_sail(pair, who))
    :deep_draft =>
      known(other_status is :constrained and not (status is :restricted | :not_under_command))
  }
}

fn is_small_or_sail(pair: Encounter, who: Who) -> Truth {
  own = pair.vessel(who)
  is_small: Truth = if own.length is some(length) {
    known(length < small_below)
  } else {
    :depends_on(:length(who))
  }

  either(is_small, known(own.status is :sail))
}

fn has_passage(pair: Encounter, who: Who, fits: fn(Passage) -> Bool) -> Truth {
  passage = pair.vessel(who).passage else return :depends_on(:passage(who))
  known(fits(passage))
}
