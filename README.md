# Who Keeps Clear Calculator

This is a console for navigation instructors and students. You describe two or more vessels, and for
every pair it says who gives way, who stands on, who mustn't impede, and which rule of the
international collision regulations (COLREGs) each answer rests on. Read [its limits](#limits) before
you rely on an answer.

## Running it

Build it, and start it:

    stet build -o tmp/keepclear
    tmp/keepclear

It asks for the waters, each vessel's name and status, and each pair's bearings. It asks about
length, the channel or lane, the wind and overtaking only when the answer could turn on them.

You can also pipe in the answers, one to a line. The questions go to standard error, which this
example hides. It has a tanker meet a yacht in a narrow channel.

    printf '%s\n' narrow Tanker power Petrel sail no 'red 40' 'green 50' following confined |
      tmp/keepclear 2> /dev/null

prints

    Scenario 1: narrow channel
      Tanker: power-driven, confined to the narrow channel
      Petrel: sailing, following the narrow channel

    Tanker and Petrel
      Bearings    Petrel bears 320° from Tanker
                  Tanker bears 050° from Petrel
      Gives way   Tanker
                  Rule 18(a)(iv): a power-driven vessel keeps out of the way of a
                  sailing vessel.
      Stands on   Petrel
                  Rule 17: she keeps her course and speed, but may act if the other
                  doesn't, and must if the other's action alone can't avoid
                  collision.
      Not impede  Petrel is not to impede Tanker
                  Rule 9(b): a sailing vessel, or one of less than 20 m, shall not
                  impede a vessel that can safely navigate only within the channel.
      Note        Rule 8(f): standing on doesn't end the duty not to impede, so
                  Petrel acts early to leave sea room. If there is risk of
                  collision, Tanker must still keep clear.
      Assumes     neither is still overtaking the other (Rule 13(d))

The "Assumes" row appears when overtaking wasn't said, asked about or shown by a plot.

### Answering

- In a menu, type a choice's number, its start or its abbreviation, in any case. Text that fits no
  choice, or several, picks nothing. You can also use the arrows, and Enter takes the marked choice.
  Esc drops the scenario, and Ctrl-C or Ctrl-D quits.
- A bearing is relative to the bow, as in `320`, `112.5`, `red 40` or `G50`. A length is in meters.
- If a vessel came up from astern of the other and isn't yet past and clear, add the word to her
  bearing, as in `030 overtaking`. She then gives way, however she has turned since.
- After a scenario, you can start another or show an earlier one. To reuse a vessel, give her name
  again (Up brings it back), and choose "as before".
- A terminal asks again after an answer that can't be used. A pipe stops at that line, gives its
  number and what was expected, and exits with 1. Earlier reports stand.

### A radar plot

In place of bearings, you can give a plot. Choose "plot" at the first question, and give the waters
and a safe passing distance in nautical miles. One line then follows each vessel's status:

- For the first vessel, give her true course and her speed in knots, as in `000 12`.
- For each contact, give her true bearing and range from the first, and then her course and speed, as
  in `045 4 270 12`. Add `overtaking` if she's overtaking the first, or `overtaken` if the first is
  overtaking her.

    printf '%s\n' plot open 1 A power '000 12' B power '025 4 270 12' no | tmp/keepclear 2> /dev/null

prints

    Scenario 1: open water, safe distance 1.00 nm
      A: power-driven, course 000°, 12.0 kn
      B: power-driven, course 270°, 12.0 kn

    A and B
      Bearings    B bears 025° from A
                  A bears 295° from B
      Range       4.00 nm
      CPA         1.37 nm in 13.3 min
      Risk        no
      Gives way   neither
      Stands on   neither
                  Rule 7: at these courses and speeds, the plot shows no risk of
                  collision. Keep watching.
      Not impede  no duty
      Assumes     neither is still overtaking the other (Rule 13(d))

There's risk of collision if a pair is closing and its closest point of approach (CPA) is less than
the safe distance. Without risk, only an overtaker gives way. [NOTES.md](NOTES.md) has the five steps
by which a plot decides.

A plot of three or more vessels prints the pairs at risk in full, and then any others that have an
overtaker or a duty not to impede. It lists the rest, with a star in place of the "Assumes" row. With
a third vessel, C, at `045 4 270 12`, the example prints "A and C" in full, and then this:

    No risk of collision: neither gives way or stands on (Rule 7)
      A and B: range 4.00 nm, CPA 1.37 nm in 13.3 min *
      B and C: range 1.39 nm, not closing *
      * Assumes neither is still overtaking the other (Rule 13(d))

### Saving a lesson

To save the reports and see them too, run `tmp/keepclear | tee log`. When the output goes to a pipe,
the questions are plain lines. There are no arrows or Esc, Enter doesn't take a suggested choice, and
Ctrl-D ends the input. If the pipe's reader is slow, "What next?" can show before or inside the
report, but the saved report isn't affected.

## Limits

- **It covers only vessels that are under way and in sight of one another,** with one of the six
  statuses in its menu. It has no inland rules, and no restricted visibility (Rule 19).
- **It follows one reading of the regulations,** which NOTES.md gives where they leave room. Nothing
  proves that this reading is right.
- **It can miss an overtaker, so add `overtaking` or `overtaken` when you know.**
  - From bearings, it asks only if one vessel is more than 22.5° abaft the other's beam and heading
    her way, or if their headings are less than 90° apart. It can miss one that has made a large turn.
  - A plot asks the same, but only if the pair is at risk or within the safe distance, and it doesn't
    already show an overtaker. It can miss one that's well clear.
  - A plot takes both vessels to have held their courses and speeds all along. If either has turned
    or changed speed, it can miss the overtaker or name the wrong one.
  - There's no way to add the word between two contacts, so take the plot from one of them.
- **The safe distance only stands in for a watchkeeper's judgment under Rule 7.** The regulations
  give no such figure, and if there's any doubt, risk of collision is deemed to exist.
- **A plot is worked on a flat sea, and judged by its rounded figures.** A CPA that's less than 3
  seconds ahead, and that rounds to the same figure as the range, counts as "not closing", and so as
  no risk. A figure that's a hair short of a half (by under 1e-14 of the most that it could be) is
  rounded up.
- **A vessel within 6° of the other's bow can still count as crossing** after she has crossed it.
- **You have to give a tack when you're asked for one,** so Rule 12(a)(iii), on doubt about the other
  vessel's tack, isn't covered.
- **Pairs are judged one by one.** The bearings that you give for different pairs aren't checked
  against each other.

## What's proved

`stet prove` proves what follows for every input. The proofs are about runs that finish, so they
don't show that the program never crashes. A pair's *ruling* is who gives way, who stands on and who
mustn't impede, and under which rules.

**The ruling for any pair**

- A vessel that you say is overtaking gives way, whatever the bearings, statuses and CPA.
- The two vessels never both give way. Given the same facts, neither the order of entry nor the other
  vessels change a pair's roles, reasons or duties. In a plot of three or more, the first vessel has
  to be the same.
- A duty not to impede is in the ruling exactly when Rule 9(b), (c) or (d), 10(i) or (j), or 18(d)
  applies. Nothing that such a duty comes from changes who keeps clear.
- A vessel gives way under Rule 12, 13, 15 or 18, or neither does under Rule 2, 7, 8(d) or 14,
  exactly when that rule applies.
- Vessels are never called crossing if their headings are within 6° of reciprocal, or if they're side
  by side on parallel or diverging courses.
- Outside a plot, unless you say that the one astern isn't gaining, vessels that are closing, at any
  speeds ahead, are never told that they aren't. On a collision course one gives way, unless they're
  head-on, or both are fishing, or each is not under command or restricted.

**The ruling in a plot, whatever its figures**

- A pair at risk never gets a Rule 7 answer. Unless one is overtaking, Rule 18 decides between
  different ranks, Rule 12 between sailing vessels and Rule 2 between hampered ones of one rank, at
  any bearings. Without risk, only an overtaker gives way.
- A vessel that's closing in the stern sector, heading the other's way on a track from astern, gives
  way at any CPA, unless you say that the other is overtaking. No other vessel is called the
  overtaker without your word.

**The questions**

- Each follow-up could change the ruling, for some replies to the rest, and none asks for a fact
  that's known. No length, use of a channel or lane, or fact about the wind that wasn't asked for
  could have changed it. Overtaking is asked about just where "Limits" says.
- Each fact that a ruling uses is your reply about that vessel or pair, or was recalled at your
  choice, or was worked out from those two vessels' lines of a plot.
- A terminal and a pipe match text to a menu's choices in the same way. While you describe a
  scenario, each choice means what its label says.
- No contact is accepted whose range from an earlier vessel works out as 0.00.
- If a piped line is refused, the exit code is 1.

**The report**

- It's of the scenario that you just described, or chose to see again.
- It has every pair exactly once, in full or in the list as described above.
- A pair in full has the ruling's names and rule numbers under the right headings, with a row for
  each duty. Every plotted pair shows the range and CPA that its ruling used.
- A pair has the "Assumes" row, or its star, exactly when overtaking wasn't said, asked about or shown
  by a plot.

## What's only tested

`stet test --scripts` runs the tests, which are all that check these jobs:

- They check how keys, lines, bearings, lengths and a plot's lines are read, and how a choice is
  picked by its start, its abbreviation or the arrows. A bearing's range, and that a length is above
  0, are also checked as they're read.
- They check a plot's figures, and whether a pair is closing. One script compares some 46,000 plotted
  pairs with a model that works to 60 digits.
- They check that, outside a plot, the question about overtaking catches every overtaker while both
  vessels hold their courses.
- They check that a bad piped line is refused under the right number, that no later line is used, and
  the other exit codes.
- They check how names are told apart, how a vessel is recalled, the menus between scenarios, and
  where the questions show. One script types into the program on a pseudo-terminal.
- They check the report's layout, its opening lines, how a bearing is written, and the order of the
  pairs in each group. Of the sentences that explain each rule, only some are tested.
