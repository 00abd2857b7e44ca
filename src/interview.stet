// Asks for a scenario: the waters, the vessels, and then what the rules need for each pair.
part guarantees/replies

import unicode
import ./ask
import ./bearing { Bearing, Sighting }
import ./encounter { Encounter, Overtaker, Question, Waters, Who }
import ./plot
import ./ruling
import ./scenario { Answer, Scenario, Setup }
import ./track { Distance, Track }
import ./vessel { Length, Passage, Status, Tack, Vessel }

// The input ended with a scenario partly described.
pub data Unfinished {}

// The input may end at the first question, since no scenario has been begun.
pub fn ask_setup() -> Setup {
  claim if succeeds {
    if result.safe_distance is some(distance) {
      last ask_waters_or_plot returned none
        and last ask_waters returned waters
        and result.waters == waters
        and last ask_safe_distance returned distance
    } else {
      last ask_waters_or_plot returned some(waters) and result.waters == waters
    }
  }

  if ask_waters_or_plot() is some(waters) { return Setup { waters } }

  Setup {
    waters: ask_waters(),
    safe_distance: ask_safe_distance(),
  } catch ask.NoAnswer.input_ended {
    fail Unfinished {}
  }
}

// Returns none for "plot", whose waters have a question of their own.
fn ask_waters_or_plot() -> Waters? {
  claim if succeeds {
    if result is some(waters) { chose(waters.label) } else { chose("plot") }
  }

  var choices = Waters.all.map(waters => (Text(waters.label), some(waters)))
  choices.push(("plot", none))
  pick("Where are the vessels?", choices)
}

fn ask_waters() -> Waters {
  claim if succeeds { chose(result.label) }

  pick("In which waters?", Waters.all.map(waters => (Text(waters.label), waters)))
}

fn ask_safe_distance() -> Distance {
  claim before ask.line(question) { question.starts_with("Safe passing distance,") }
  claim if succeeds {
    last ask.line returned typed
      and if typed.is_empty() { result == 1 } else { track.parse_distance(typed) == result }
  }

  ask.until_valid<Distance>(
    "Safe passing distance, in nautical miles (Enter for 1)?",
    "Type 0.01 to 99.99, with up to two decimals, or nothing for 1.",
    typed => if typed.is_empty() { 1 } else { track.parse_distance(typed) },
  )
}

// `earlier` has the vessels of earlier scenarios, oldest first.
pub fn ask_scenario(setup: Setup, earlier: [Vessel]) -> Scenario {
  claim if ask.refuse failed { fails ask.BadLine }

  // Each vessel is one that was entered, and has a name of her own for the questions to go by.
  claim if succeeds {
    result.setup == setup and every vessel in result.vessels {
      any ask_vessel returned entered { is_as_told(entered, vessel, setup.waters) }
    }
  }

  claim if succeeds {
    result.vessels.size == ask_vessel.calls.size >= 2 and have_own_names(result.vessels)
  }

  claim if succeeds {
    every answer in result.answers { is_met_as_told(answer.pair, setup.safe_distance) }
  }

  claim if succeeds { last ask_for_another returned false }

  var vessels = List<Vessel>()
  while vessels.size < 2 or ask_for_another() {
    invariant vessels.size == ask_vessel.calls.size and have_own_names(vessels)
    invariant every vessel in vessels {
      any ask_vessel returned entered { entered == vessel }
    }

    vessels.push(ask_vessel(setup, vessels, earlier))
  }

  ask_pairs(setup, vessels)
}

fn ask_for_another() -> Bool {
  claim if succeeds { (result and chose("yes")) or (not result and chose("no")) }

  pick<Bool>("Is there another vessel?", [("yes", true), ("no", false)], suggested: 1)
}

fn ask_pairs(setup: Setup, entered: [Vessel]) -> Scenario {
  // What's carried from pair to pair stays with the vessel that it was said of.
  claim if succeeds {
    result.setup == setup
      and result.vessels.size == entered.size
      and every at, vessel in entered { is_as_told(vessel, result.vessels[at], setup.waters) }
  }

  claim if succeeds {
    every answer in result.answers { is_met_as_told(answer.pair, setup.safe_distance) }
  }

  var vessels = copy entered, answers = List<Answer>()
  pairs = scenario.pairs_among(vessels.size)
  for done, (first, second) in pairs {
    invariant vessels.size == entered.size and answers.size == done
    invariant every at, answer in answers {
      scenario.is_about(answer, setup.waters, vessels, pairs[at])
    }

    answer = ask_pair(setup, vessels[first], vessels[second])

    // What was learned about each vessel holds for her other pairs too.
    vessels[first] = answer.pair.first
    vessels[second] = answer.pair.second
    answers.push(answer)
  }

  Scenario.new(setup, vessels, answers)
}

fn ask_vessel(setup: Setup, others: [Vessel], earlier: [Vessel]) -> Vessel {
  claim if succeeds { last ask_name returned name and result.name == name }
  claim before ask.choose(question) {
    last ask_name returned name and question == "What is the status of {name}?"
  }

  claim if succeeds { result.passage is none and result.tack is none }
  claim if succeeds {
    (chose(result.status.label) and result.length is none)
      or (chose("as before: {result.description()}")
        and earlier.last_where(vessel => vessel.is_named(result.name)) is some(before)
        and result.status == before.status
        and result.length == before.length)
  }

  claim if succeeds {
    if setup.safe_distance is not none {
      last ask_track(name, before) returned told
        and name == result.name
        and before == others
        and result.track == told
    } else {
      result.track is none
    }
  }

  name = ask_name(others, earlier)
  var choices = Status.all.map(status => (Text(status.label), Vessel { name, status }))
  var suggested = 0

  // This comes last so that the statuses keep their numbers. Her passage, tack and track belonged
  // to the earlier scenario, so they're left behind.
  if earlier.last_where(vessel => vessel.is_named(name)) is some(before) {
    suggested = choices.size
    recalled = Vessel { name, status: before.status, length: before.length }
    choices.push(("as before: {recalled.description()}", recalled))
  }

  var entered = pick("What is the status of {name}?", choices, suggested)
  if setup.safe_distance is not none { entered.track = ask_track(name, others) }
  entered
}

fn ask_track(name: Str, others: [Vessel]) -> Track {
  claim before ask.line(question) {
    question.starts_with(
      if others.is_empty() {
        "Course and speed of {name} "
      } else {
        "True bearing and range of {name} from {others[0].name},"
      }
    )
  }

  claim if succeeds {
    last ask.line returned typed
      and (if others.is_empty() { track.parse_first(typed) } else { track.parse_contact(typed) })
        == result
  }

  // No contact is taken that's 0.00 from an earlier vessel.
  claim if succeeds {
    every other in others {
      if other.track is some(there) { plot.range(there, result) != 0 }
    }
  }

  first = others.first() else return ask.until_valid(
    "Course and speed of {name} (as 000 12)?",
    "Type a true course from 0 to 360, and a speed from 0 to 99.9 knots. Each may have one decimal.",
    track.parse_first,
  )

  loop {
    contact = ask.until_valid(
      "True bearing and range of {name} from {first.name}, then her course and speed "
        + "(as 045 4 270 12)?",
      "Type a true bearing (0 to 360), a range (0.01 to 99.99 miles), a true course and a speed "
        + "(0 to 99.9 knots). The range may have two decimals, and the others one. Add "
        + "\"overtaking\" if {name} is overtaking {first.name}, or \"overtaken\" if {first.name} "
        + "is overtaking her.",
      track.parse_contact,
    )

    in_her_place = others.first_where(
      other => other.track is some(there) and plot.range(there, contact) == 0
    ) else return contact
    ask.refuse("That puts {name} 0.00 nm from {in_her_place.name}. Give another bearing or range.")
  }
}

fn ask_name(others: [Vessel], earlier: [Vessel]) -> Text {
  claim if succeeds {
    last ask.line returned typed
      and result == if typed.is_empty() { "Vessel {others.size + 1}" } else { typed }
  }

  number = others.size + 1
  unnamed = "Vessel {number}"
  loop {
    typed =
      ask.line("Name of vessel {number} (Enter for {unnamed})?", earlier.map(vessel => vessel.name))
    name: Text = if typed.is_empty() { unnamed } else { typed }
    if unicode.name_key(name) == "neither" {
      ask.refuse("\"Neither\" is one of the answers, so give her another name.")
    } else if others.any(other => other.is_named(name)) {
      ask.refuse("This scenario already has a vessel named {name}. Give her another name.")
    } else {
      return name
    }
  }
}

fn ask_pair(setup: Setup, first: Vessel, second: Vessel) -> Answer {
  claim if ask.refuse failed { fails ask.BadLine }

  // The ruling is on just what the user said, each fact in its own place.
  claim if succeeds {
    result.pair.waters == setup.waters
      and is_as_told(first, result.pair.first, setup.waters)
      and is_as_told(second, result.pair.second, setup.waters)
      and is_met_as_told(result.pair, setup.safe_distance)
  }

  // A vessel that's said to be overtaking gives way, whatever else is said.
  claim if succeeds {
    last meet returned sighted
      and if sighted.overtaker is some(:vessel(who)) {
        result.ruling.verdict is :gives_way(named, :overtaking | :not_past_and_clear)
          and named == who
      }
  }

  // A follow-up is only ever the question that the rules need next.
  claim before follow_up(pair, question) { ruling.decide(pair) == :needs(question) }

  var pair = meet(setup, first, second)
  loop {
    invariant pair.waters == setup.waters and is_met_as_told(pair, setup.safe_distance)
    invariant last meet returned sighted
      and (sighted.overtaker is none or pair.overtaker == sighted.overtaker)
    invariant is_as_told(first, pair.first, setup.waters)
      and is_as_told(second, pair.second, setup.waters)

    return Answer.new(pair) catch question {
      follow_up(edit pair, question)
      continue
    }
  }
}

// Works out how two vessels lie from a plot, or else asks.
fn meet(setup: Setup, first: Vessel, second: Vessel) -> Encounter {
  distance = setup.safe_distance else return ask_bearings(setup.waters, first, second)
  encounter.plotted(setup.waters, distance, first, second)
}

fn ask_bearings(waters: Waters, first: Vessel, second: Vessel) -> Encounter {
  claim if succeeds {
    result.waters == waters
      and result.first == first
      and result.second == second
      and result.approach is none
      and result.windward is none
  }

  claim if succeeds { were_sighted(result, result.overtaker) }

  of_second = ask_bearing(second.name, first.name)
  var of_first = ask_bearing(first.name, second.name)
  while of_second.is_overtaking and of_first.is_overtaking {
    ask.refuse(
      "They can't both be overtaking, and you've said that {second.name} is. "
        + "Type this bearing without the word."
    )
    of_first = ask_bearing(first.name, second.name)
  }

  var pair = Encounter {
    waters,
    first,
    second,
    from_first: of_second.bearing,
    from_second: of_first.bearing,
  }

  if of_first.is_overtaking { pair.overtaker = :vessel(:first) }
  if of_second.is_overtaking { pair.overtaker = :vessel(:second) }
  pair
}

fn ask_bearing(seen: Str, observer: Str) -> Sighting {
  claim before ask.line(question) {
    question.starts_with("Relative bearing of {seen} from {observer} ")
  }

  claim if succeeds {
    last ask.line returned typed and bearing.parse_sighting(typed) == result
  }

  ask.until_valid(
    "Relative bearing of {seen} from {observer} (as 045, red 30 or 030 overtaking)?",
    "Type 0 to 360, clockwise from the bow, or red or green and 0 to 180. One decimal is allowed. "
      + "Add \"overtaking\" if {seen} came up from astern, and isn't yet past and clear.",
    bearing.parse_sighting,
  )
}

fn follow_up(edit pair: Encounter, question: Question) {
  match question {
    :length(who) => pair.vessel(who).length = ask_length(pair.vessel(who).name)
    :passage(who) => pair.vessel(who).passage = ask_passage(pair.vessel(who).name, pair.waters)
    :tack(who) => pair.vessel(who).tack = ask_tack(pair.vessel(who).name)
    :overtaker => pair.overtaker = ask_overtaker(pair)
    :windward => pair.windward = ask_windward(pair)
  }
}

// Shows a menu of labels, and returns the value beside the chosen one.
fn pick<T: Copy>(question: Str, choices: [(Text, T)], suggested: Size? = 0) -> T {
  choices[ask.choose(question, choices.map(choice => choice.0), suggested)].1
}

fn ask_length(name: Str) -> Length {
  claim before ask.line(question) { question.starts_with("Length of {name},") }
  claim if succeeds {
    last ask.line returned typed and vessel.parse_length(typed) == result
  }

  ask.until_valid(
    "Length of {name}, in meters?",
    "Type a length above 0, with up to two decimals, as in 19.5.",
    vessel.parse_length,
  )
}

fn ask_passage(name: Str, waters: Waters) -> Passage {
  claim before ask.choose(question) {
    question.starts_with(
      if waters is :traffic_lane { "Is {name} following" } else { "How is {name} " }
    )
  }

  claim if succeeds {
    if waters is :traffic_lane {
      (result is :following and chose("yes")) or (result is :crossing and chose_one_starting("no,"))
    } else {
      chose_one_starting(result.name)
    }
  }

  if waters is :traffic_lane {
    return pick<Passage>("Is {name} following the lane?", [
      ("yes", :following),
      ("no, she is crossing, joining or leaving it", :crossing),
    ])
  }

  pick<Passage>("How is {name} using the channel?", [
    ("confined to it: she can safely navigate only within it", :confined),
    ("following it, but able to leave it", :following),
    ("crossing it", :crossing),
  ])
}

fn ask_tack(name: Str) -> Tack {
  claim before ask.choose(asked) { asked.starts_with("On which side does {name} have the wind") }
  claim if succeeds { chose(result.name) }

  question = "On which side does {name} have the wind (opposite her mainsail)?"
  pick(question, Tack.all.map(tack => (Text(tack.name), tack)))
}

fn ask_windward(pair: Encounter) -> Who {
  claim before ask.choose(question) { question == "Which is to windward?" }
  claim if succeeds { chose(ruling.own_vessel(pair, result).name) }

  pick("Which is to windward?", Who.all.map(who => (pair.vessel(who).name, who)), suggested: none)
}

// Where one is astern, the question is about her. A plot has already shown whether she's gaining,
// so there it's only asked which came up. In both, doubt counts as overtaking, by Rule 13(c).
fn ask_overtaker(pair: Encounter) -> Overtaker {
  claim never uses ask.choose except [ask_if_gaining, ask_which_came_up]
  claim before ask_if_gaining(asked, who) { asked == pair and may_be_gaining(pair, who) }
  claim before ask_which_came_up(asked) {
    asked == pair and not may_be_gaining(pair, :first) and not may_be_gaining(pair, :second)
  }

  claim if succeeds {
    (last ask_if_gaining returned told and result == told)
      or (last ask_which_came_up returned named and result == named)
  }

  if pair.approach is none
      and Who.all.first_where(who => pair.is_following_in_stern_sector(who)) is some(follower) {
    return ask_if_gaining(pair, follower)
  }

  ask_which_came_up(pair)
}

fn ask_if_gaining(pair: Encounter, follower: Who) -> Overtaker {
  claim before ask.choose(question) {
    question.starts_with("Is {ruling.own_vessel(pair, follower).name} coming up")
  }

  claim if succeeds {
    match result {
      :neither => chose_one_starting("no,")
      :vessel(who) if who == follower => chose_one_starting("yes,")
      :vessel(_) => chose_one_starting("just passed by the vessel ahead,")
    }
  }

  behind = pair.vessel(follower).name
  ahead = pair.vessel(follower.other()).name
  pick<Overtaker>("Is {behind} coming up with {ahead} from astern?", [
    ("yes, or in doubt", :vessel(follower)),
    ("no, she isn't gaining", :neither),
    ("just passed by the vessel ahead, which isn't yet clear", :vessel(follower.other())),
  ])
}

fn ask_which_came_up(pair: Encounter) -> Overtaker {
  claim before ask.choose(question) { question.starts_with("Which came up from astern,") }
  claim if succeeds {
    if result is :vessel(who) { chose(ruling.own_vessel(pair, who).name) } else { chose("neither") }
  }

  pick<Overtaker>(
    "Which came up from astern, or may have, and isn't yet past and clear?",
    [
      ("neither", :neither),
      (pair.first.name, :vessel(:first)),
      (pair.second.name, :vessel(:second)),
    ],
    suggested: none,
  )
}
