#!/usr/bin/env python3
# Types into the built program, $PROGRAM, on a pseudo-terminal, with its output redirected. A
# simulated terminal can't have standard error redirected.
import os
import pty
import re
import select
import signal
import subprocess
import sys
import termios
import time

ESCAPE_SEQUENCE = re.compile(r"\x1b\[[0-?]*[ -/]*[@-~]")
GREETING = "Who keeps clear? For vessels in sight of one another, under the COLREGs.\n"
ESC, UP, CTRL_D = "\x1b", "\x1b[A", "\x04"

# What the terminal has to show at each step, and the reply that's then typed.
DIALOGUE = [
    (["Where are the vessels?", "1. open water", "3. traffic lane"], "opne"),
    (["Type a number from 1 to 4", "Where are the vessels?", "3. traffic lane"], "open"),
    (["Name of vessel 1"], "neither"),
    (["give her another name", "Name of vessel 1"], "Petrel"),
    (["What is the status of Petrel?", "6. constrained by draft"], "Sailing"),
    (["Name of vessel 2"], "petrel"),
    (["already has a vessel named petrel", "Name of vessel 2"], "Tern"),
    (["What is the status of Tern?", "1. power-driven"], "sail"),
    (["Is there another vessel?", "1. yes", "2. no"], "no"),
    (["Relative bearing of Tern from Petrel"], "400"),
    (["Type 0 to 360", "Relative bearing of Tern from Petrel"], "000 overtaking"),
    (["Relative bearing of Petrel from Tern"], "040 overtaking"),
    (["can't both be overtaking", "Relative bearing of Petrel from Tern"], "040"),
    (["What next?", "3. quit"], "new"),
    (["Where are the vessels?", "3. traffic lane"], "open"),
    (["Name of vessel 1"], "Petrel"),
    (["What is the status of Petrel?", "7. as before"], "A"),
    (["Name of vessel 2"], "Tern"),
    (["What is the status of Tern?", "7. as before"], "A"),
    (["Is there another vessel?", "2. no"], "no"),
    (["Relative bearing of Tern from Petrel"], "000"),
    (["Relative bearing of Petrel from Tern"], "040"),
    (["On which side does Petrel", "1. port", "2. starboard"], "port"),
    (["On which side does Tern", "1. port", "2. starboard"], "port"),
    (["Which is to windward?", "1. Petrel", "2. Tern"], "Tern"),
    (["What next?", "3. quit"], "quit"),
]

# The replies that aren't refused.
ACCEPTED = (
    "open,Petrel,sail,Tern,sail,no,000 overtaking,040,"
    "new,open,Petrel,A,Tern,A,no,000,040,port,port,Tern,"
)

# One scenario is described, and then shown again.
LESSON = [
    (["Where are the vessels?", "4. plot"], "open"),
    (["Name of vessel 1"], "A"),
    (["What is the status of A?", "6. constrained by draft"], "power"),
    (["Name of vessel 2"], "B"),
    (["What is the status of B?", "6. constrained by draft"], "power"),
    (["Is there another vessel?", "2. no"], "no"),
    (["Relative bearing of B from A"], "40"),
    (["Relative bearing of A from B"], "320"),
    (["(Rule 13(d))", "What next?", "3. quit"], "show"),
    (["Which scenario?", "1. A, B"], "1"),
    (["(Rule 13(d))", "What next?", "3. quit"], "quit"),
]

# Up wraps around to "plot", and Esc drops it.
KEYS = [
    (["Where are the vessels?", "4. plot"], UP),
    (["In which waters?", "3. traffic lane"], ESC),
    (["What next?", "2. quit"], "quit"),
]

# With plain questions, Ctrl-D ends the input. The program's exit code is shown after its message.
UNFINISHED = LESSON[:2] + [
    (["What is the status of A?", "6. constrained by draft"], CTRL_D),
    (["the input ended in the middle of a scenario", "exited with 1"], ""),
]


def wait_for(terminal, texts):
    shown = b""
    deadline = time.monotonic() + 20
    while True:
        words = " ".join(ESCAPE_SEQUENCE.sub(" ", shown.decode(errors="replace")).split())
        if all(text in words for text in texts):
            return shown
        if not select.select([terminal], [], [], max(deadline - time.monotonic(), 0))[0]:
            sys.exit(f"expected {texts}, but the terminal shows {words!r}")
        shown += os.read(terminal, 4096)


# Returns what the terminal was sent, up to the last question.
def converse(term, redirections, dialogue=DIALOGUE, command='exec "$PROGRAM"'):
    print(f"TERM={term} {redirections}", flush=True)
    child, terminal = pty.fork()
    if child == 0:
        os.environ["TERM"] = term
        os.execvp("sh", ["sh", "-c", f"{command} {redirections}"])

    shown = b""
    try:
        for texts, reply in dialogue:
            shown += wait_for(terminal, texts)

            # A pipe's reader may write to the terminal at any moment, however late.
            starts_new_lines = termios.tcgetattr(terminal)[1] & termios.OPOST
            assert starts_new_lines or "|" not in redirections, f"the terminal is raw at {texts}"

            os.write(terminal, (reply if reply in [ESC, CTRL_D] else f"{reply}\r").encode())
    except BaseException:
        os.killpg(child, signal.SIGKILL)
        raise

    assert os.waitpid(child, 0)[1] == 0
    os.close(terminal)
    return shown.decode()


def reports_for(replies):
    return subprocess.run(
        [os.environ["PROGRAM"]], input=replies.replace(",", "\n"), capture_output=True, text=True
    ).stdout


def saved(name):
    with open(name, newline="") as file:
        return file.read()


piped = reports_for(ACCEPTED)
assert piped.count("Gives way   Tern\n") == 2

# A dumb terminal gets plain lines in place of menus.
for term in ["xterm", "dumb"]:
    for errors in ["", "2> errors"]:
        converse(term, errors)
        converse(term, f"> report {errors}")
        assert saved("report") == piped, "the report isn't alone on standard output"

# No question, of any kind, draws over what a pipe's reader prints.
for pipeline in ["| tee log", "2>&1 | tee log", "2> errors | cat | tee log"]:
    assert ESC not in converse("xterm", pipeline)
    assert saved("log").removeprefix(GREETING) == piped

# A pipeline hides the program's exit code, so the shell shows it, and then waits for Enter.
converse("xterm", "| cat > log", UNFINISHED, '{ "$PROGRAM"; echo "exited with $?" >&2; read _; }')
assert saved("log") == ""

# Without a pipe, the arrows and Esc work.
for redirections in ["", "> report", ">> report 2>&1", "> /dev/null"]:
    converse("xterm", redirections, KEYS)

# `tee` and the program race for the terminal, so each is tried ten times.
report = reports_for("open,A,power,B,power,no,40,320,")
for errors, greeting in [("", ""), ("2>&1", GREETING)] * 10:
    shown = converse("xterm", f"{errors} | tee log", LESSON)
    assert shown.count(report.strip().replace("\n", "\r\n")) == 2, f"it's scrambled: {shown!r}"
    assert saved("log") == greeting + report + report
