import shlex
import server/scenarios { run_command, start_command }

test "only printable text is taken" {
  expect printable(" Écho\t") == "Écho"
  expect printable([0x1b, 'c']) is none
  expect printable([0xff]) is none
}

// Choices that share their starts, their words and their abbreviations, or that are numbers.
const awkward_choices: List<Text> = [
  "not under command (NUC)",
  "constrained by draft (CBD)",
  "confined",
  "as before: not under command (NUC)",
  "Ark",
  "Ark Royal",
  "Écho",
  "2",
]

// A program that shows one menu of its arguments, and prints the index of the choice.
fn menu_of_arguments() -> u8 {
  index = choose("Which?", Env.args().map(argument => "{argument}")) catch _ { return 1 }
  Console.print("{index}")
  0
}

// Any of those choices, in any order, and a piece of one or of a number as it might be typed.
data Trial { places: [u8; 4], source: u8, from: u8, length: u8, is_start: Bool, is_upper: Bool }

fn Trial.choices(self) -> List<Text> {
  @places.map(place => awkward_choices[place % awkward_choices.size])
}

fn Trial.typed(self) -> Text {
  sources = @choices() + ["1", "4", "5", "nuc", " ark  r"]
  letters = sources[@source % sources.size].char_list()
  rest = if @is_start { letters[..] } else { letters[@from % letters.size..] }
  piece = rest[..=@length % rest.size].map(letter => "{letter}").join("")
  if @is_upper { unicode.upper(piece) } else { piece }
}

test "typed text picks on a terminal just what it picks in a pipe" (trial: Trial) with scenarios {
  // With this file, the output doesn't count as a pipe, so the terminal gets a menu.
  scenarios.run(menu_of_arguments, autostart: false, files: [("/dev/stdout", "")], () => {
    arguments = shlex.join(trial.choices())
    console = start_command(arguments, has_piped_output: true, has_terminal: true)
    console.type_text("{trial.typed()}\r\u{3}")
    expect console.wait_for_exit(1s) is not none
    expect console.terminal_output().contains("\u{1b}[")
    expect console.stdout() == run_command(arguments, input: "{trial.typed()}\n").stdout
  })
}
