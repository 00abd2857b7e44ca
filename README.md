# Who Keeps Clear Calculator

A console for navigation instructors and students. Describe two or more vessels, and for every pair
it says who gives way, who stands on, who mustn't impede, and which rule of the international
collision regulations (COLREGs) each answer rests on. It's for vessels in sight of one another. A
tack has to be given, so Rule 12(a)(iii), on doubt about the other vessel's tack, isn't covered.

## Running it

    stet build -o tmp/keepclear
    tmp/keepclear

It asks for the waters, each vessel's name and status, and each pair's bearings, or else takes
[a radar plot](#a-plot). It asks about length, the channel or lane, the wind and overtaking only when
the answer could turn on them.

- In a menu, type a choice's number, its start or its abbreviation, in any case. Text that fits no
  choice, or several, picks nothing. Or use the arrows: Enter alone takes the marked choice. Esc
  drops the scenario, and Ctrl-C or Ctrl-D quits.
- A bearing is relative to the bow: `320`, `112.5`, `red 40` or `G50`. A length is in meters.
- If a vessel came up from astern of the other and isn't yet past and clear, add the word to her
  bearing, as in `030 overtaking`. She then gives way, however she has turned since. Where overtaking
  was neither said nor asked about, the answer ends with an "Assumes" row.
- After a scenario, you can start another or show an earlier one. To reuse a vessel, give her name
  again (Up brings it back), and choose "as before".

On a terminal, the questions still show if standard output or standard error is redirected.

To save a lesson and see it too, run `tmp/keepclear | tee log`. When the output goes to a pipe, the
questions are plain lines. There are no arrows or Esc, Enter alone doesn't take a suggested choice,
and Ctrl-D ends the input. "What next?" waits a fifth of a second for the other program to show the
report. If that program is slower, the question can still get ahead of the report, or land partway
through it. The saved report isn't affected.

Answers can also be piped in, one to a line. The questions go to standard error.

    printf '%s\n' narrow Tanker power Petrel sail no 'red 40' 'green 50' following confined |
      tmp/keepclear 2> /dev/null

prints

    Scenario 1: narrow channel
      Tanker: power-driven, confined to the narrow channel
      Petrel: sailing, following the narrow channel

    Tanker and Petrel
      Bearings    Petrel bears 320° from Tanker
                  Tanker bears 050° from Petrel
      Gives way   Tanker
                  Rule 18(a)(iv): a power-driven vessel keeps out of the way of a
                  sailing vessel.
      Stands on   Petrel
                  Rule 17: she keeps her course and speed, but may act if the other
                  doesn't, and must if the other's action alone can't avoid
                  collision.
      Not impede  Petrel is not to impede Tanker
                  Rule 9(b): a sailing vessel, or one of less than 20 m, shall not
                  impede a vessel that can safely navigate only within the channel.
      Note        Rule 8(f): standing on doesn't end the duty not to impede, so
                  Petrel acts early to leave sea room. If there is risk of
                  collision, Tanker must still keep clear.
      Assumes     neither is still overtaking the other (Rule 13(d))

A terminal asks again after an answer that can't be used. Any other input stops at that line, gives
its number and what was expected on standard error, and exits with 1. Earlier reports stand.

### A plot

Choose "plot" at "Where are the vessels?", and give the waters and a safe passing distance in
nautical miles (an empty line means 1). One line then follows each vessel's status:

- For the first, her true course and her speed in knots: `000 12`.
- For each contact, her true bearing and range from the first, then her course and speed:
  `045 4 270 12`. Add `overtaking` if she's overtaking the first, or `overtaken` if the first is
  overtaking her.

Every pair is worked out on a flat sea, at steady courses and speeds, with its closest point of
approach (CPA).

    printf '%s\n' plot open 1 A power '000 12' B power '025 4 270 12' no | tmp/keepclear 2> /dev/null

prints

    Scenario 1: open water, safe distance 1.00 nm
      A: power-driven, course 000°, 12.0 kn
      B: power-driven, course 270°, 12.0 kn

    A and B
      Bearings    B bears 025° from A
                  A bears 295° from B
      Range       4.00 nm
      CPA         1.37 nm in 13.3 min
      Risk        no
      Gives way   neither
      Stands on   neither
                  Rule 7: at these courses and speeds, the plot shows no risk of
                  collision. Keep watching.
      Not impede  no duty
      Assumes     neither is still overtaking the other (Rule 13(d))

There's risk of collision if a pair is closing and its CPA is less than the safe distance. Without
risk, only an overtaker gives way. With risk and no overtaker, status and the wind decide at any
bearings, even with one vessel astern of the other. Power-driven vessels that are neither head-on
nor crossing each act in good time, under Rule 8(d).

A vessel that's closing in the other's stern sector is overtaking, at any CPA, with no question and
no "Assumes" row, only if she has *come from astern*. That is, the direction of her motion relative
to the other, rounded to 0.1°, is less than 67.5° from the other's course. Otherwise you're asked
which came up from astern if there's risk or they're within the safe distance. If not, they're *well
clear*: neither gives way, and the pair has the "Assumes" row or its star.

**One plot can't always tell who came up from astern.** That rule takes both vessels to have held
their courses and speeds all along. If either has turned or changed speed, it can miss the overtaker
or name the wrong one, so add `overtaking` or `overtaken` when you know.

A plot of three or more vessels prints the pairs at risk first, in full, and ends with a list of
those without risk.

    printf '%s\n' plot open 1 A power '000 12' B power '025 4 270 12' yes C power '045 4 270 12' no |
      tmp/keepclear 2> /dev/null

prints "A and C" in full, and then

    No risk of collision: neither gives way or stands on (Rule 7)
      A and B: range 4.00 nm, CPA 1.37 nm in 13.3 min *
      B and C: range 1.39 nm, not closing *
      * Assumes neither is still overtaking the other (Rule 13(d))

A star stands for the "Assumes" row. A pair that has an overtaker or a duty not to impede is never
listed. Without risk, it's printed in full between the pairs at risk and the list.

**The safe distance only stands in for a watchkeeper's judgment under Rule 7.** The regulations give
no such figure, and if there's any doubt, risk of collision is deemed to exist.

## What's proved, and what's tested

A pair's *ruling* is who gives way, who stands on and who mustn't impede, and under which rules.
NOTES.md says how the regulations were read where they leave room. The proofs show that the program
follows that reading, and not that the reading is right. They leave out most of how your typing is
read and how the report is laid out, as "Only tested" says below.

**The ruling for any pair** (src/guarantees.stet and src/guarantees/steering.stet):

- A vessel that you say is overtaking gives way, whatever the bearings and statuses.
- The two vessels never both give way, even if each is entered first in turn.
- With the same facts in the other order, each vessel has the same role, reason and duties.
- Who keeps clear doesn't depend on the waters, a length, the use of a channel or lane, or being
  constrained by draft, so a duty not to impede never turns into one to keep clear.
- A duty not to impede is in the ruling exactly when Rule 9(b), (c) or (d), 10(i) or (j), or 18(d)
  applies, whoever keeps clear.
- A vessel gives way under Rule 12, 13, 15 or 18, or neither does under Rule 2, 7 or 14, exactly when
  that rule applies.
- Outside a plot, unless you say that the one astern isn't gaining:
  - Vessels that are closing, at any speeds ahead, are never told that they aren't.
  - On a collision course one gives way, unless they're head-on, or both are fishing, or each is not
    under command or restricted. Under Rule 15, it's never the one that has the other to port.
- Vessels side by side on parallel or diverging courses are never told that they're crossing. One
  that's within 6° of the other's bow can still count as crossing after she has crossed it.
- Vessels on headings within 6° of reciprocal are never told that they're crossing.

**In a plot** (src/guarantees/risk.stet and src/guarantees/figures.stet). The rulings are proved for
any bearings, range, CPA and relative motion. That those are the right ones for the lines that you
typed is only tested. So is whether a pair is closing. A CPA that's less than 3 seconds ahead, and
that rounds to the same figure as the range, counts as "not closing", and so as no risk.

- A pair at risk never gets a Rule 7 answer. Unless one is overtaking, Rule 18 decides between
  different ranks, Rule 12 between sailing vessels and Rule 2 between hampered ones of one rank, at
  any bearings. Power-driven vessels get the answer for their bearings, with Rule 8(d) in place of
  Rule 7.
- Without risk, only an overtaker gives way, and the wind isn't asked about.
- A vessel that's closing in the stern sector, and has come from astern, gives way at any CPA,
  unless you say that the other is overtaking. No other vessel is called the overtaker without your
  word.
- No CPA cancels the duty of an overtaker that you name, or a duty not to impede.
- A pair has the same bearings, range, CPA and ruling whichever of two contacts comes first. So does
  a plot of two vessels, whichever of them it's taken from.

**The follow-up questions** (src/guarantees/questions.stet):

- Each could change the ruling, for some replies to the rest, and none asks for a fact that's known.
- No length, use of a channel or lane, or fact about the wind that wasn't asked for could have
  changed the ruling.
- Outside a plot, you have to say who is overtaking if one vessel is more than 22.5° abaft the
  other's beam and heading her way, or if their headings are less than 90° apart. That this catches
  every overtaker, while both hold their courses, is only tested.
- A plot asks the same, but only if the pair is at risk or within the safe distance, and it doesn't
  already show an overtaker.

So an overtaker can be missed if she has made a large turn. In a plot she can also be missed if
she's well clear, or if either vessel has changed course or speed. Adding the word to her bearing or
her line prevents that. Between two contacts of a plot there's no way to add it, so take the plot
from one of them.

**Any number of vessels** (src/scenario.stet):

- Every pair gets one ruling, which is the one for its facts.
- If you give the same facts when asked, neither the order of entry nor the other vessels change a
  pair's roles, reasons or duties. In a plot of three or more, the first vessel has to be the same.

**From your replies to the page** (src/ask.stet, src/interview.stet, src/report.stet,
src/session.stet and src/main.stet):

- A terminal and a pipe match text to a menu's choices in the same way. That the text is just what
  you typed is only tested.
- Each fact that a ruling uses is your reply to a question about that vessel or pair, or was recalled
  at your choice, or was worked out from those two vessels' lines of a plot. What you said of one
  vessel is never used for another.
- "Overtaking" after a bearing makes that vessel the overtaker. No later reply undoes that, and the
  word is never accepted for both vessels of a pair.
- An overtaker that a contact's line names stays the overtaker too, for just that contact and the
  first vessel. That "overtaking" and "overtaken" are read the right way round there is only tested.
- No contact is accepted whose range from an earlier vessel works out as 0.00.
- While you describe a scenario, each menu choice means what its label says.
- A report has every pair exactly once: those at risk in full, then any others in full, then the
  list. That each group is in the order of entry is only tested.
- A pair is listed exactly when it's in a plot of three or more, with no risk, no overtaker and no
  duty not to impede.
- For a pair in full, the report has the right names and rule numbers under "Gives way", "Stands on"
  and "Not impede", with a row for each duty. Only a plot has the "Range", "CPA" and "Risk" rows,
  which show the figures that the ruling used.
- A pair in full ends with the "Assumes" row exactly when overtaking wasn't said, asked about or
  shown by a plot.
- A listed pair's line has the figures of its "Range" and "CPA" rows, and a star exactly when it would
  have the "Assumes" row. The list has its heading only if it has a pair, and its last line about the
  star only if a pair has one.
- The report that's printed is of the scenario that you just described, or chose to see again.
- If a line is refused and the input isn't a terminal, the exit code is 1. That every bad line is
  refused, that its number is right and that no later line is used are only tested.

**Only tested:**

- Reading what you type: keys and lines, a bearing, a length or a line of a plot, and a choice that's
  picked by its start, its abbreviation or the arrows.
- Telling whether two names are the same, and recalling a vessel's latest description.
- Where the questions show, that a piped report shows straight on a terminal, the menus between
  scenarios, and the other exit codes.
- Writing a bearing, wrapping the rows, and the lines that head a report. The sentence that explains
  each rule isn't proved, and only some are tested.

One test enters generated fleets of three in every order, through the whole program. One script runs
200 vessels, and another types into the program on a pseudo-terminal. A third checks some 46,000
plotted pairs against a model that works to 60 digits: their figures, their order in the report, and
the number of questions. The program itself works in floats, so a figure that's a hair short of a
half (by under 1e-14 of the most that it could be) is rounded up too.

A bearing's range, and that a length is above 0, are checked at run time as they're read. The proofs
are about runs that finish, so they don't show that the program never crashes.
