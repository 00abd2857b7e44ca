# Who Keeps Clear Calculator

A console for navigation instructors and students. Describe two or more vessels, and for every pair
it says who gives way, who stands on, who mustn't impede, and which rule of the international
collision regulations (COLREGs) each answer rests on. It's for vessels in sight of one another.

## Running it

    stet build -o tmp/keepclear
    tmp/keepclear

It asks for the waters, each vessel's name and status, and each pair's bearings. It asks about
length, the channel or lane, the wind and overtaking only when the answer could turn on them.

- In a menu, use the arrows, or type a number or a word. Esc drops the scenario, and Ctrl-C or
  Ctrl-D quits. To say which vessel is overtaking or to windward, type her name or the number
  beside it.
- A bearing is relative to the bow: `320`, `112.5`, `red 40` or `G50`. A length is in meters.
- After a scenario, you can start another or show an earlier one. To reuse a vessel, give her name
  again (Up brings it back), and choose "as before".

Answers can also be piped in, one to a line. The questions go to standard error.

    printf '%s\n' narrow Tanker power Petrel sail no 'red 40' 'green 50' following confined |
      tmp/keepclear 2> /dev/null

prints

    Scenario 1: narrow channel
      Tanker: power-driven, confined to the narrow channel
      Petrel: sailing, following the narrow channel

    Tanker and Petrel
      Bearings    Petrel bears 320° from Tanker
                  Tanker bears 050° from Petrel
      Gives way   Tanker
                  Rule 18(a)(iv): a power-driven vessel keeps out of the way of a
                  sailing vessel.
      Stands on   Petrel
                  Rule 17: she keeps her course and speed, but may act if the other
                  doesn't, and must if the other's action alone can't avoid
                  collision.
      Not impede  Petrel is not to impede Tanker
                  Rule 9(b): a sailing vessel, or one of less than 20 m, shall not
                  impede a vessel that can safely navigate only within the channel.
      Note        Rule 8(f): standing on doesn't end the duty not to impede, so
                  Petrel acts early to leave sea room. If there is risk of
                  collision, Tanker must still keep clear.

## What's proved, and what's tested

src/guarantees.stet proves these of the ruling for any pair of vessels:

- A vessel that you say is overtaking gives way, whatever the statuses. If one is more than 22.5°
  abaft the other's beam and heading her way, there's no ruling until you've said whether she is.
- Both vessels never give way, even if each is entered first in turn.
- With the same facts in the other order, each vessel has the same role, reason and duties.
- Who keeps clear doesn't depend on the waters, a length, the use of a channel or lane, or being
  constrained by draft, so a duty not to impede never turns into one to keep clear.
- A duty not to impede is in the ruling exactly when Rule 9(b), (c) or (d), 10(i) or (j), or 18(d)
  applies, whoever keeps clear.
- Between approaching vessels, neither overtaking, status decides just as Rule 18(a) to (c) says.
- The rules never ask for a fact that they have. No length, wind or use of a channel or lane that
  they didn't ask for could have changed the ruling.

The rest is only tested: the answers under Rules 2, 7, 12, 14 and 15, when to ask about an overtaking
vessel that has drawn abeam, that every follow-up question could change the ruling, and all of the
console, including reading your answers and putting rulings and rule numbers into words.

NOTES.md says how the regulations were read where they leave room.
