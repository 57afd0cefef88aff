# Notes

## Open questions for the owner
- **What do the college's files look like?** SPEC.md gives no format, so the program reads a CSV
  layout of its own.
- **Should a bull in the herd win over an earlier bull with his tag?** Not today. The earlier one
  may have left stored semen, so the sire is unknown unless the line says the service was natural.
- **Does reusing a tag show that its last wearer is gone?** Not today. Without a line that says so,
  both animals may be wearing it. If deaths were never written down, this leaves many parents
  unknown until those lines are added. The doubt passes to each later wearer: on a simulated 200-cow
  herd, leaving out 2% of the sales lost 17% of the dams.
- **Does a birth line ever give a seller's bull as the sire?** We assume that it may. If it never
  does, calves whose dam is new, unnamed or unrecorded could keep their sires.
- **Are many birth or purchase lines missing?** An unrecorded animal is only noticed by a retag,
  sale or death line that fits nobody else. If it has no such line, or shared its tag with a
  recorded animal, its calves can go to another animal with that tag. We could distrust a tag for 25
  years before such a line, or after a birth whose parent fits nobody, but one typing mistake would
  then cost many parents.
- **Is an animal ever retagged twice in a day?** We assume that it may be. So "1 to 2" above "2 to
  3" is ambiguous if another animal had tag 2, and a herd renumbered in one day needs each tag freed
  above its reuse. But "1 to 2" and "2 to 1" are taken for a swap. If the second line was really
  undoing a mistake, the two animals get each other's calves.
- **Are the ages and gestation limits in README.md right for this herd?** They're our own, and
  generous. A bull calf who left before he was 270 days old is taken to have left no semen, so
  if his was bought later, his calves can go to an older bull with his tag.
- **Are animals ever bought back, or embryos transferred?** Each purchase is a new animal with
  unknown parents, and a dam has to be in the herd at the birth. To keep a returning animal's
  ancestry, remove its sale and purchase lines. Otherwise a mating with its own parent gets 0, with
  no note.

## Rules that must always hold
1. Every parent comes before its offspring in the pedigree.
2. No animal is its own ancestor.
3. A tag that could mean two animals leaves the parent unknown.
4. A parent is of the right sex, was old enough, and wore the tag that the birth line gives. A bull
   who is long gone can still be a sire, but a cow is never the dam of a calf born after the sale
   and death lines, counted as README.md says, show her gone.
5. An unknown parent, left blank or written as `?`, `0`, `-`, `NA` or `unknown`, never makes two
   animals related.
6. Inbreeding coefficients are exact fractions.
7. A run never damages the records, and never leaves half a pedigree file.

## Other rules
- Animals are numbered by date of birth or purchase. Within a day, purchases come first, and then
  the order of the lines. Adding an earlier animal renumbers the later ones.
- Tags ignore case, invisible characters, how an accent was typed and the spaces around them, and
  any run of spaces inside counts as one. They're printed in capitals. 007 and 7 are different.
- Columns can be in any order and case. Other columns and blank rows are ignored, and a row may
  leave off its last cells. Sex may also be written `male` or `female`.
- A mating with a word for unknown is a bad line, even if it gives an id or has nothing else in it.
- A quoted note may have line breaks, unless it looks like rows caught between two stray quotes. In
  the records, that's a date and an event, each alone between commas or breaks. In the matings, it's
  three or more commas and breaks.
- `sire`, `dam` and `service` are read only on birth lines. A bought animal's are another herd's.
- A dam bought 320 days or less before she calved may have been bought in calf. If any possible dam
  was bought that late, or is unrecorded and on no earlier retag line, the sire is unknown. A dam
  whose tag fits nobody counts as unrecorded, and one whose tag is blank may be any recorded cow.
- An animal still wears its tag on the day it's retagged or leaves. One that never leaves is taken
  to be gone 25 years after its birth or purchase.
- A day's retaggings come before its sales and deaths. Such a line means an animal that had the tag
  overnight, or that got it that day on a line above, unless the two lines are a swap. If there's
  none, it means any that got the tag that day. So to reuse a tag within a day, write the line that
  frees it above the birth, purchase or retagging.
- A retag, sale or death line that could mean several animals ends nobody's tag, unless it completes
  a group's count, and any of them may also wear the new one. It gets a warning, unless it completes
  a count. So do two animals of one sex with the same tag.
- A member of a group that had left, or outstayed its 25 years, before the count was complete keeps
  that earlier day. An unrecorded animal that a retag line showed can be a member.
- A retag, sale or death line that fits no animal gets a warning, and shows an unrecorded animal that may have had
  the tag since one of its own sex last gave it up. If the line gives no sex, it may be either. That
  animal isn't in the pedigree, and a parent tag that could mean it stays unknown.
- `last_tag` comes from the last line that was certainly about the animal.
- A message names at most five of the animals that a tag could mean.
- Only `pedigree` prints the warnings about the records.
- Percentages are rounded to two places, with halves going up.
- An output cell that a spreadsheet would run as a formula gets a `'` in front.
