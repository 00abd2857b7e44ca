# Reviews

## 2027-01-07, at f3ccf46: no bug found

Commas separate the lines of input. START stands for `plot, open, 1, A, power, 000 12`.

### What I tried
- About 3,000 random scenarios of two to five vessels (15,044 pairs), half of them plots, in all
  three waters, with bearings on the edge of each sector and lengths around 20 m. A throwaway model
  of NOTES.md agreed on every pair's roles, rule, duties, "Assumes" row or star, and place in the
  report. No follow-up about a length, passage, tack or overtaker came twice.
- Odd bearings and lengths; names that are numbers, start one another, or aren't in Latin letters;
  CR LF, a byte-order mark, bad UTF-8 and input cut short; the program's output piped back into it;
  and a plot at the limits of range and speed.
- On a terminal: Esc, Ctrl-C, Ctrl-D, Ctrl-R, recalling a vessel, typing ahead, pasting several
  lines, a window of 30 by 6, and resizing it with 25 scenarios in the menu.

### For the owner to decide
Each follows NOTES.md or README.md, so I don't count it as a bug, but it could mislead a student.
Worst first.

1. **Seconds from a collision, a plot shows no risk.**
   `plot, open, 1, A, power, 000 15, B, power, 000 0.02 180 15, no` is head-on, 2.4 seconds from
   impact. It prints "not closing", "Risk no" and Rule 7. So does a range of 0.04 at 30 knots each.
   The plot's ticket asks for this, by judging a time that's rounded to 0.0 minutes. Should a
   falling range always count as closing?
2. **Nearly head-on can be called crossing.** `START, B, power, 355 4 182 12, no` has courses 2° from
   reciprocal, red to red, and a CPA of 0.42 nm. A gives way under Rule 15, as "the other is coming
   from her starboard side", though B is on her port bow, and B is told to keep her course. With
   `005 4 178 12`, A is told to keep hers. Bearings of `355` and `353` do the same outside a plot.
   Rule 14(c) says to assume head-on in any doubt, and then both alter course. Should it apply when
   only one vessel is just outside the 6°?
3. **Nothing can say that one contact is overtaking another, unless the program asks.** In
   `START, B, power, 090 6 000 12, yes, C, sail, 090 7 265 12, no`, suppose that C overtook B and has
   turned toward her. They're at risk, nothing is asked, and B gives way under Rule 18, with the
   "Assumes" row. Adding `overtaking` to C's line changes only "A and C". With `090 7.5 000 18`, C is
   drawing past B, and they're listed with a star. The way round is to plot again from B or C.
4. **A vessel that can never catch up can be "overtaking".** In `START, B, nuc, 115 4 295 6, no`, B
   makes half A's speed, and the range falls only from 4.00 to 3.99 nm. She gives way under Rule
   13(a), though she's not under command. The plot's ticket asks for this "at any CPA".
5. **Doubt about the other vessel's tack can't be entered.** In
   `open, A, sail, B, sail, no, 40, 320, port, unknown`, the last line is refused. A student has to
   guess a tack, and never sees Rule 12(a)(iii).
6. **The open question in NOTES.md shows in any plot with a deep-draft vessel.** In
   `plot, open, 1, A, cbd, 000 12, B, power, 025 4 270 12, yes, C, power, 180 9 180 12, no`, no pair
   is at risk. Both of A's are in full for Rule 18(d), even the one with C, 9 nm astern and opening.
   The ticket would list them, but SPEC.md says that the duty is reported.

### Harmless, as far as I can see
- NOTES.md says that a bearing's or a length's further decimals are refused, but zeros are taken, as
  in `45.10` and `19.990`. So is `1e2`. Each is read as its exact value.
- NOTES.md says that an empty piped line doesn't stand for the suggested choice. At "Which
  scenario?" it does, if there's only one.
- A session's time grows with the square of its scenarios. Piped, with new names in each, 1,000 took
  0.4 s, 4,000 took 6 s and 8,000 took 26 s. That's far more than a class would enter.
