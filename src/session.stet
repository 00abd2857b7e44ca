// One sitting at the console: any number of scenarios, which are kept until it ends.
import io
import ./ask { NoAnswer }
import ./interview
import ./report
import ./scenario { Scenario }

// The input ended with a scenario partly described.
pub data Unfinished {}

table Action | label: Str {
  describe   | "new scenario"
  review     | "show an earlier scenario"
  quit       | "quit"
}

pub fn run() {
  var history = List<Scenario>(), action = Action.describe
  loop {
    {
      match action {
        :describe => describe(edit history)
        :review => review(history)
        :quit => return
      }
    } catch NoAnswer(reason) {
      if reason is :input_ended { return }
    }

    action = next_action(history)
  }
}

// Esc leads back to this menu from the others, so here it does nothing.
fn next_action(history: [Scenario]) -> Action {
  actions = Action.all.filter(action => action != :review or not history.is_empty())
  labels = actions.map(action => Text(action.label))
  loop {
    return actions[ask.choose("What next?", labels)] catch NoAnswer(reason) {
      if reason is :input_ended { return :quit }
      continue
    }
  }
}

fn describe(edit history: List<Scenario>) {
  earlier = history.flat_map(scenario => scenario.vessels)
  waters = interview.ask_waters()
  described = interview.ask_scenario(waters, earlier) catch NoAnswer(reason) {
    if reason is :input_ended { fail Unfinished {} }
    fail reason
  }

  history.push(described)
  show(history, history.size - 1)
}

fn review(history: [Scenario]) {
  titles = history.map(
    earlier => "{earlier.vessels.map(vessel => vessel.name).join(", ")} ({earlier.waters.label})"
  )
  show(history, ask.choose("Which scenario?", titles, suggested: history.size - 1))
}

fn show(history: [Scenario], index: Size) {
  io.write_stdout("\n{report.text(history[index], index + 1)}\n")
}
