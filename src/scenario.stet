// A situation that the user has described in full, with its answers.
import ./encounter { Encounter, Question, Waters }
import ./ruling { Ruling }
import ./vessel { Vessel }

pub type Answer { pub readonly pair: Encounter, pub readonly ruling: Ruling }
  // So all that's proved of `decide` holds for any answer that reaches the page.
  claim ruling.decide(@pair) == :ruled(@ruling)

// Fails with the next question that the answer depends on.
pub fn Answer.new(pair: Encounter) -> Answer fails Question {
  match ruling.decide(pair) {
    :ruled(found) => Answer { pair, ruling: found }
    :needs(question) => fail question
  }
}

// `answers` has one entry for every pair of `vessels`.
pub data Scenario { waters: Waters, vessels: List<Vessel>, answers: List<Answer> }
