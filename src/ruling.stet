// The whole answer for one pair of vessels.
part guarantees, guarantees/questions, guarantees/risk, guarantees/steering

import ./bearing { Bearing }
import ./encounter { Approach, Encounter, Overtaker, Question, Waters, Who }
import ./keep_clear { Verdict }
import ./not_impede { Duty, Rule }
import ./plot
import ./track { Distance, Track }
import ./vessel { Length, Passage, Status, Tack, Vessel }

pub data Ruling { verdict: Verdict, duties: List<Duty> }

pub type Outcome = ruled(Ruling) | needs(Question)

// Returns the ruling, or the next question that it depends on.
pub fn decide(pair: Encounter) -> Outcome {
  duties = not_impede.duties(pair) catch question { return :needs(question) }
  verdict = keep_clear.verdict(pair) catch question { return :needs(question) }
  :ruled(Ruling { verdict, duties })
}
