# Notes

## Open questions about the spec
- **Which rules?** SPEC.md names none. The program follows the international collision regulations
  (COLREGs, 1972), for vessels under way and in sight of one another. It has no inland rules, no
  restricted visibility (Rule 19), and only the six statuses that SPEC.md lists.
- **Head-on, Rule 14 has both vessels turn, but SPEC.md says that both never give way.** The answer
  is that neither gives way nor stands on, and that each alters course to starboard.
- **Relative to what is a vessel's bearing, among three or more?** One bearing each can't place a
  pair, so for every pair the user gives the bearing of each vessel from the other. Pairs are judged
  one by one, and their bearings aren't checked against each other.
- **Is a length always asked for?** SPEC.md lists it for each vessel, but also says to ask only what
  matters. It's asked for only where Rule 9(b) or 10(j) could turn on it, so never in open water.
- **Does a vessel constrained by her draft outrank others?** Classroom "pecking orders" say so, but
  Rule 18(d) only says not to impede her. So she gives way and stands on as the power-driven vessel
  that she is (Rule 3(h)), even to a sailing vessel, and the duty not to impede her is reported too.
- **Who gives way between two hampered vessels of one rank?** That's two fishing vessels, or any two
  that are not under command or restricted in ability to maneuver. Unless one overtakes, the answer
  is neither, under Rule 2. Some schools apply Rules 14 and 15 to them instead.

## Rules that must always hold
1. An overtaking vessel keeps clear of the one she overtakes, whatever their statuses.
2. No answer makes both vessels of a pair give way.
3. Entering two vessels in the other order swaps their roles, and changes nothing else.
4. A duty not to impede never changes who keeps clear, and keeping clear never cancels one.
5. Each answer is the one that the regulations give, and names the rule that it rests on.
6. I'm asked only questions that matter, and nothing that matters is guessed for me.
