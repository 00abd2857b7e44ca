// A situation that the user has described in full, with its answers.
import ./encounter { Encounter, Waters }
import ./ruling { Ruling }
import ./vessel { Vessel }

pub data Answer { pair: Encounter, ruling: Ruling }

// `answers` has one entry for every pair of `vessels`.
pub data Scenario { waters: Waters, vessels: List<Vessel>, answers: List<Answer> }
