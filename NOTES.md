# Notes

## Open questions about the spec
None.

## Rules that must always hold
The code cites these by name, so that "Rule" and a number always means one of the regulations.

1. **Overtaking.** An overtaking vessel keeps clear of the one she overtakes, whatever their statuses
   and their closest point of approach (CPA). One that I say is overtaking gives way at any bearings.
   Without my word, a plot names an overtaker only if her steady track comes from the other's stern
   sector. A pair that's only taken not to be overtaking says so.
2. **Never both.** No answer makes both vessels of a pair give way.
3. **Order of entry.** Entering two vessels in the other order swaps their roles, and changes nothing
   else. Among three or more, the order of entry changes no pair's answer. In a plot, no pair's
   figures or answer depend on the order of the contacts or, with two vessels, on which is first.
4. **Not impeding.** A duty not to impede never changes who keeps clear, and neither keeping clear
   nor any CPA cancels one.
5. **By the regulations.** Each answer is the one that the regulations give, and names the rule that
   it rests on. Vessels on headings within 6° of reciprocal are never called crossing.
6. **Risk.** In a plot, a pair at risk never gets a Rule 7 answer. If it has different ranks and no
   overtaker, Rule 18 always decides. Without risk, only an overtaker gives way.
7. **Every pair.** Every pair of a plot is in its report exactly once, and a pair at risk is always
   in full.
8. **Questions.** I'm asked only questions that matter, and nothing that matters is guessed for me.
9. **Same choice.** The same typed text picks the same choice on a terminal and in a pipe.
10. **Refused lines.** Once a piped line is refused, no later line is used, and the exit code isn't 0.

## Other rules that a user would notice
- Head-on, neither vessel gives way or stands on, and each alters course to starboard (Rule 14).
- A length is asked for only where Rule 9(b) or 10(j) could turn on it, so never in open water.
- A vessel constrained by her draft gives way and stands on as the power-driven vessel that she is
  (Rule 3(h)), even to a sailing vessel. The duty not to impede her (Rule 18(d)) is reported too.
- Between two hampered vessels of one rank, neither gives way, under Rule 2, unless one overtakes.
  That's two fishing vessels, or any two that are not under command or restricted in ability to
  maneuver.
- The order of entry may change the follow-ups and the facts that head the report, but never an
  answer. Two duties under one rule are listed in the order of entry.
- Exactly 22.5° abaft the beam (112.5° or 247.5°) isn't in the overtaking sector.
- When overtaking is asked about, doubt counts as overtaking. It isn't asked about if a bearing said
  "overtaking". If both of a pair's bearings say so, the second is refused.
- A vessel that's overtaking gives way under Rule 13(a) while she's in the other's stern sector and
  heading her way, and otherwise under Rule 13(d).
- Outside a plot, neither vessel gives way, whatever the statuses, when a follower isn't gaining, or
  when each has the other abaft the beam and neither is overtaking. Duties not to impede are still
  reported.
- Power-driven vessels are head-on when each sees the other within 6° of her bow. If only one does,
  they are head-on if their headings are within 6° of reciprocal, and otherwise crossing. Exactly 6°
  counts as within. Green to green or red to red, both beyond 6°, they are passing and neither
  gives way.
- Nor are power-driven vessels crossing if they're side by side on parallel or diverging courses.
  Neither gives way, under Rule 7. Converging by as little as 0.1° is crossing.
- Status and the sailing rules decide even between vessels that are passing or diverging, unless a
  plot shows no risk of collision.
- In a plot, the first of these that fits decides for a pair:
  1. A vessel that a contact's line makes the overtaker gives way.
  2. If they're closing, a vessel in the other's stern sector and heading her way is overtaking if
     her *track is from astern*. That is, the direction of her motion relative to the other, rounded
     to 0.1°, is less than 67.5° from the other's course. She gives way under Rule 13(a), at any CPA,
     with no question.
  3. If there's risk, or their range is less than the safe distance, and their bearings alone would
     have overtaking asked about, I'm asked which came up from astern. One that I name gives way.
  4. Without risk, neither gives way or stands on, under Rule 7, and the wind isn't asked about.
  5. With risk, Rules 18, 12 and 2 decide at any bearings, even with one vessel astern of the other.
     Power-driven vessels that are neither head-on nor crossing, as when one is astern, get Rule
     8(d): neither gives way or stands on.
- Each group of pairs in a report is in the order of entry. In a plot's list, each pair has one line,
  which isn't wrapped. An empty list has no heading, and the line about the star is there only if a
  pair has one.
- An empty line for the safe distance means 1 mile.
- Where the stand-on vessel has a duty not to impede, the Rule 8(f) note says that the other must
  still keep clear "if there is risk of collision". Under Rule 13 it says so without that condition.
- A plot's bearings are rounded to 0.1°, its distances to 0.01 mile and its times to 0.1 minute,
  halves up.
- A plot's pair is closing if its CPA is still ahead, and either its time is at least 0.1 minute or
  it's less than the range, as they're rounded. So a closing pair's time may show as 0.0.
- In a plot, directions are 0 to 360 and speeds 0 to 99.9 knots, with one decimal at most. Distances
  are 0.01 to 99.99 miles, with two at most. A sign, an exponent, a unit or a further decimal, even
  a zero, is refused.
- A relative bearing is exact to 0.1°, and a length to 0.01 m, in a plot too. Further zeros, a plus
  sign and an exponent are taken, as in `45.10`, `19.990` and `3.2e2`. A finer value, such as
  `45.11`, is refused, and not rounded.
- A stopped vessel's course is her heading.
- On one tack, the windward vessel is taken from the bearings if they show her. They don't if either
  has the other within 6° of her bow or in her stern sector, or if both are on the same side.
- The waters are the same for all of a scenario's vessels.
- Under Rule 10(j), any vessel following the lane counts as power-driven unless she's sailing.
- Two vessels constrained by their draft each avoid impeding the other.
- Names in a scenario have to differ, by more than case or spacing, and none may be "neither". Each
  run of spaces in a name becomes one.
- A list of names has no numbers beside it if a name is itself a number, such as "2". That name has
  to be typed in full.
- A choice that's typed in full is taken, even if it also starts another, as "Ark" does "Ark Royal".
  Two scenarios with the same title have to be told apart by their numbers.
- "NUC", "RAM" or "CBD" picks that status for a recalled vessel too, and never "as before". A choice
  that repeats another after a colon leaves the abbreviation to that one.
- A list of names suggests no choice, so Enter alone picks nothing there until an arrow is pressed.
- In a pipe, an empty line picks a choice only if it's the menu's only one, as at "Which scenario?"
  after one scenario. Any other menu refuses it, whatever it would suggest on a terminal. So one
  that's left after the last scenario is refused, at "What next?".
- Piped lines may end in CR LF. Those after "quit" aren't read.
- On a terminal, the questions still show if standard output or standard error is redirected. If the
  output goes to a pipe, "What next?" waits a fifth of a second for the report to show.
- Earlier scenarios and vessels last until the program ends, and nothing is saved. A recalled vessel
  has her latest status and length, but is asked again about the wind, the channel or lane, and her
  line in a plot.
- Input that ends partway through a scenario prints no report for it, and exits with 1. A failure to
  read or write exits with 2.
