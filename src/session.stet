// One sitting at the console: any number of scenarios, which are kept until it ends.
import io
import ./ask { NoAnswer }
import ./console
import ./interview
import ./report
import ./scenario { Scenario }

table Action | label: Str {
  describe   | "new scenario"
  review     | "show an earlier scenario"
  quit       | "quit"
}

pub fn run() {
  // Nothing on the way up from a refused line swallows its failure.
  claim if ask.refuse failed { fails ask.BadLine }

  // Apart from a terminal's prompts, standard output gets only the reports.
  claim never uses Stdout except [io.write_stdout, ask.choose, ask.line, ask.refuse]
  claim never uses io.write_stdout except [describe, review]

  var history = List<Scenario>(), action = Action.describe
  loop {
    {
      match action {
        :describe => describe(edit history)
        :review => review(history)
        :quit => return
      }
    } catch NoAnswer(reason) {
      if reason is :input_ended { return }
    }

    action = next_action(history)
  }
}

// Esc leads back to this menu from the others, so here it does nothing.
fn next_action(history: [Scenario]) -> Action {
  actions = Action.all.filter(action => action != :review or not history.is_empty())
  labels = actions.map(action => Text(action.label))
  loop {
    return actions[ask.choose("What next?", labels)] catch NoAnswer(reason) {
      if reason is :input_ended { return :quit }
      continue
    }
  }
}

fn describe(edit history: List<Scenario>) {
  // What's printed, and kept, is the scenario that was just described, in the waters just chosen.
  claim before interview.ask_scenario(setup) { last interview.ask_setup returned setup }
  claim before io.write_stdout(page) {
    last interview.ask_scenario returned described
      and page == "\n{report.text(described, old history.size + 1)}\n"
  }

  claim if succeeds {
    io.write_stdout.calls.size == 1
      and last interview.ask_scenario returned described
      and history == old history + [described]
  }

  earlier = history.flat_map(scenario => scenario.vessels)
  setup = interview.ask_setup()
  described = interview.ask_scenario(setup, earlier) catch NoAnswer.input_ended {
    fail interview.Unfinished {}
  }

  history.push(described)
  show(history, history.size - 1)
}

fn review(history: [Scenario]) {
  claim before io.write_stdout(page) {
    last ask.choose returned index and page == "\n{report.text(history[index], index + 1)}\n"
  }

  titles = history.map(
    earlier => "{earlier.vessels.map(vessel => vessel.name).join(", ")} ({earlier.setup.waters.label})"
  )
  show(history, ask.choose("Which scenario?", titles, suggested: history.size - 1))
}

fn show(history: [Scenario], index: Size) {
  io.write_stdout("\n{report.text(history[index], index + 1)}\n")
  console.wait_for_report()
}
