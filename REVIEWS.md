# Reviews

## 2027-01-07, at f3ccf46: no bug found

Commas separate the lines of input. START stands for `plot, open, 1, A, power, 000 12`.

### What I tried
- About 3,000 random scenarios of two to five vessels (15,044 pairs), half of them plots, in all
  three waters, with bearings on the edge of each sector and lengths around 20 m. A throwaway model
  of NOTES.md agreed on every pair's roles, rule, duties, "Assumes" row or star, and place in the
  report. No follow-up about a length, passage, tack or overtaker came twice.
- Odd bearings and lengths; names that are numbers, start one another, or aren't in Latin letters;
  CR LF, a byte-order mark, bad UTF-8 and input cut short; the program's output piped back into it;
  and a plot at the limits of range and speed.
- On a terminal: Esc, Ctrl-C, Ctrl-D, Ctrl-R, recalling a vessel, typing ahead, pasting several
  lines, a window of 30 by 6, and resizing it with 25 scenarios in the menu.

### For the owner to decide
Each follows NOTES.md or README.md, so I don't count it as a bug, but it could mislead a student.
Worst first.

1. **Seconds from a collision, a plot shows no risk.**
   `plot, open, 1, A, power, 000 15, B, power, 000 0.02 180 15, no` is head-on, 2.4 seconds from
   impact. It prints "not closing", "Risk no" and Rule 7. So does a range of 0.04 at 30 knots each.
   The plot's ticket asks for this, by judging a time that's rounded to 0.0 minutes. Should a
   falling range always count as closing?
2. **Nearly head-on can be called crossing.** `START, B, power, 355 4 182 12, no` has courses 2° from
   reciprocal, red to red, and a CPA of 0.42 nm. A gives way under Rule 15, as "the other is coming
   from her starboard side", though B is on her port bow, and B is told to keep her course. With
   `005 4 178 12`, A is told to keep hers. Bearings of `355` and `353` do the same outside a plot.
   Rule 14(c) says to assume head-on in any doubt, and then both alter course. Should it apply when
   only one vessel is just outside the 6°?
3. **Nothing can say that one contact is overtaking another, unless the program asks.** In
   `START, B, power, 090 6 000 12, yes, C, sail, 090 7 265 12, no`, suppose that C overtook B and has
   turned toward her. They're at risk, nothing is asked, and B gives way under Rule 18, with the
   "Assumes" row. Adding `overtaking` to C's line changes only "A and C". With `090 7.5 000 18`, C is
   drawing past B, and they're listed with a star. The way round is to plot again from B or C.
4. **A vessel that can never catch up can be "overtaking".** In `START, B, nuc, 115 4 295 6, no`, B
   makes half A's speed, and the range falls only from 4.00 to 3.99 nm. She gives way under Rule
   13(a), though she's not under command. The plot's ticket asks for this "at any CPA".
5. **Doubt about the other vessel's tack can't be entered.** In
   `open, A, sail, B, sail, no, 40, 320, port, unknown`, the last line is refused. A student has to
   guess a tack, and never sees Rule 12(a)(iii).
6. **The open question in NOTES.md shows in any plot with a deep-draft vessel.** In
   `plot, open, 1, A, cbd, 000 12, B, power, 025 4 270 12, yes, C, power, 180 9 180 12, no`, no pair
   is at risk. Both of A's are in full for Rule 18(d), even the one with C, 9 nm astern and opening.
   The ticket would list them, but SPEC.md says that the duty is reported.

### Harmless, as far as I can see
- NOTES.md says that a bearing's or a length's further decimals are refused, but zeros are taken, as
  in `45.10` and `19.990`. So is `1e2`. Each is read as its exact value.
- NOTES.md says that an empty piped line doesn't stand for the suggested choice. At "Which
  scenario?" it does, if there's only one.
- A session's time grows with the square of its scenarios. Piped, with new names in each, 1,000 took
  0.4 s, 4,000 took 6 s and 8,000 took 26 s. That's far more than a class would enter.

## 2027-01-07, at 58c9ddb: one bug, in how a report shows

A second review, which looked where the one above didn't. START is as above.

### Bug
1. **With `| tee`, the report on the terminal is scrambled.** On a terminal of 80 columns (I used
   tmux), run `tmp/main | tee log` to keep a lesson's answers, since the program saves nothing. Type
   `open, A, power, B, power, no, 40, 320`.
   - **Right:** the report shows in its rows and columns, as it does without `| tee`. README.md
     offers redirecting standard output on a terminal, and the report is the program's whole answer.
   - **Seen:** each line starts in the column where the last one ended, so rows wrap in the middle
     of words and names:

     ```
     Scenario 1: open water
                             A: power-driven
                                              B: power-driven

                                                             A and B
                                                                      Bearings    B b
     ears 040° from A
                                   A bears 320° from B
                                                        Gives way   A
                                                                                   Ru
     le 15: two power-driven vessels are crossing, and the other is
     ```
   - It happened in 9 runs of 10, and also with `2>&1 | tee log`, with `| cat`, and on showing an
     earlier scenario. The file `log` is right, and no ruling is wrong. With `TERM=dumb` the rows are
     straight, but "What next?" came before the report.

### For the owner to decide
Both follow step 2 of the plot's ticket, by which a vessel that's closing from astern is overtaking
"with no question", so I don't count them as bugs. **But the first is a worse answer than the bug.**

1. **In a plot, the overtaken vessel is told to give way, though neither has turned.**
   `START, B, power, 115 1.2 355 13, no` rightly has B overtaking. Let both hold course and speed for
   42½ minutes, and the plot is `START, B, power, 060 0.33 355 13, no`. They're 0.33 nm apart and at
   risk, and B has yet to cross A's bow.
   - By Rule 13(d) and SPEC.md, B still keeps clear. The program says that A, the slower, "is
     overtaking" and gives way, and that B keeps her course. It says so for the last five minutes
     before the CPA.
   - Nothing is asked, and there's no "Assumes" row, though rule 1 of NOTES.md has a pair that's only
     taken not to be overtaking say so. Two minutes earlier the plot asks, and so do the same
     bearings outside a plot (`060, 245`).
   - README.md says that an overtaker can be missed after a large turn, or when well clear. This is
     neither, so a student has no cue to add `overtaking`, which gives the right answer. Between two
     contacts the word can't be added.
   - Should a plot ask, or print an "Assumes" row, when the vessel astern is the slower?
2. **A crossing swaps its roles in the same way.** With `START, B, nuc, 097 0.88 270 12, no`, A gives
   way under Rule 18(a)(i). A minute later on the same tracks, at `114 0.74 270 12`, B is
   "overtaking" on a course at right angles to A's, and gives way though she's not under command.
   This is case 4 above, but here they're at risk, so A is let off a duty that she had.

### What else I tried, and found right
- Four encounters plotted again and again along steady tracks, which is how I found the two cases.
- 2,000 random plots on true collision courses, judged by the geometry and a real wind, and not by
  NOTES.md. All were at risk, one vessel gave way unless they were head-on, and every overtaker was
  the faster. In six, one yacht was nearly running, and the "windward" vessel was on the other's
  windward side but slightly downwind of her. Rule 12(b) supports that.
- Duties that meet: two fishing vessels or two confined yachts in a channel, and a yacht that's
  crossing one.
- Lengths and bearings that overflow, or have huge exponents or units. Names such as `470`, `49er`,
  `007` beside `7`, `B (A)` beside `A`, invisible characters, and 200 letters.
- A plot of 2,000 vessels, or two million pairs, which took 2 s.
- On a terminal: Ctrl-Z and `fg`, closing the window partway, Page Up and Page Down, erasing a typed
  choice, Esc at a question that isn't a menu, and a report that's taller than the window.
