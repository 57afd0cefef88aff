# Notes

## Open questions for the owner
- **Are the ids in the ticket's second case a slip?** A bull is bought on the line above his stated
  dam, and their mating is given as `1,2,1,2,1/4`. The program gives `1,2,2,1,1/4`, as it did, since
  rule 1 puts her first, and the ticket itself says that such a parent moves up.

## Rules that must always hold
1. Every parent comes before its offspring in the pedigree.
2. No animal is its own ancestor.
3. A tag that could mean two animals leaves the parent unknown, unless that parent is stated.
4. A parent, stated or not, is of the right sex and was old enough, which for a bought animal's
   parent is judged on the day of that purchase. A bull who is long gone can still be a sire, but a
   cow is never the dam of a calf born in the herd after the sale and death lines, counted as
   README.md says, show her gone. Unless it's stated, a parent wore the tag that the birth line
   gives.
5. An unknown parent, left blank or written as `?`, `0`, `-`, `NA` or `unknown`, never makes two
   animals related.
6. Inbreeding coefficients are exact fractions.
7. If the facts are true, no wrong parent is given wherever README.md promises that. A bull who
   isn't on the semen list is taken to be written down by a recent tag, as for a natural service.
8. A run never damages an input, and never leaves half a pedigree file.
9. A stated parent is used exactly as stated, or the run is refused.
10. The order of the facts changes no answer, and a file with no facts changes none.
11. Facts that are all about births and semen give the answers that they gave before a bought
    animal's parents could be stated. So a calf's name that fits a birth never means a purchase.
12. A repeat never takes a tag from an animal, or an animal from the herd.

## Other rules
- Animals are numbered by date of birth or purchase. Within a day, purchases come first, and then
  the order of the lines. Adding an earlier animal renumbers the later ones. A parent that would
  come after its offspring moves up to just before the first of them, a sire before a dam, and its
  own ancestors move up before it if they have to.
- Notes, warnings and a mating's ids all use those numbers. A bad facts file gives no pedigree, so
  its errors number the animals as if there were no facts.
- Tags ignore case, invisible characters, how an accent was typed and the spaces around them, and
  any run of spaces inside counts as one. They're printed in capitals. 007 and 7 are different.
- Columns can be in any order, and in their names any dash counts as a hyphen. Blank rows are
  ignored, and a row may leave off its last cells. Sex may also be written `male` or `female`.
- A mating with a word for unknown is a bad line, even if it gives an id or has nothing else in it.
- A quoted note may have line breaks, unless it looks like rows caught between two stray quotes. In
  the records, that's a date and an event, each alone between commas or breaks. In the matings, it's
  three or more commas and breaks. In the facts, it's `semen`, or a date and `sire` or `dam`.
- A bull in the herd doesn't win over an earlier one with his tag, who may have left stored semen.
  The sire is then unknown, unless a natural service rules the earlier one out.
- Reusing a tag doesn't show that its last wearer is gone. Until lines show it, both may wear the
  tag, and the doubt passes to each later wearer.
- A birth line may give a seller's bull as the sire.
- Embryo transfer is out of scope, so a dam has to be in the herd at the birth.
- An animal may be retagged twice in a day, so "1 to 2" above "2 to 3" is ambiguous if another
  animal had tag 2.
- `sire`, `dam` and `service` are read only on birth lines. A bought animal's are another herd's.
- A dam bought 320 days or less before she calved may have been bought in calf. If any possible dam
  was bought that late, or is unrecorded and on no earlier retag line, the sire is unknown. A dam
  whose tag fits nobody counts as unrecorded, and one whose tag is blank may be any recorded cow. A
  stated dam is the only possible one, and a stated sire is used however lately the dam came.
- An animal still wears its tag on the day it's retagged or leaves. One that never leaves is taken
  to be gone 25 years after its birth or purchase.
- A day's retaggings come before its sales and deaths. Such a line means an animal that had the tag
  overnight, or that got it that day on a line above, unless the two lines are a swap. If there's
  none, it means any that got the tag that day. So to reuse a tag within a day, write the line that
  frees it above the birth, purchase or retagging.
- A retag, sale or death line that could mean several animals ends nobody's tag, unless it completes
  a group's count, and any of them may also wear the new one. It gets a warning, unless it completes
  a count. Two animals of one sex with the same tag get one too, but no line gets a second such
  "may still be worn".
- A line with no sex counts for a group of bulls and cows.
- A member of a group that had left, or outstayed its 25 years, before the count was complete keeps
  that earlier day. An unrecorded animal that a retag line showed can be a member.
- A retag, sale or death line that fits no animal gets a warning, and shows an unrecorded animal
  that may have had the tag since one of its own sex last gave it up. If the line gives no sex, it
  may be either. That animal isn't in the pedigree, and a parent tag that could mean it stays
  unknown. A group gives its tags up on the day that its count is complete.
- README.md's rule for a repeat overrides the ones above. What a repeated retag line could mean is
  found as for any other, and it can still get a warning about its new tag. A repeated sale or death
  makes no group for later lines to complete.
- `last_tag` comes from the last line that was certainly about the animal.
- A stated parent is taken to have stayed until the last day on which it may have worn any tag. It
  doesn't settle which animal a retag or sale was about, and doesn't put a bull on the semen list.
- "In place of" names the animal that the birth line would give with all the other facts kept, so a
  stated dam or the semen list can change it. Its warning is given at the birth line.
- A stated parent passes on a "could be higher" from its own ancestors, as any parent does.
- A line of `semen` alone takes nobody off the list. Any male can be listed, even one who left too
  young to be a sire.
- Of two different sires or dams for one calf, the lower line is the bad one.
- If the facts would make an animal its own ancestor, even by way of birth lines, every `sire` and
  `dam` line in that loop is bad. Loops are judged with all the facts that aren't otherwise bad.
- A bought animal's parent that isn't stated is unknown, with no note and no "could be higher".
- The 500 animals that a retag line may mean include unrecorded ones, and a repeat has that limit
  too. The earliest line over it goes by date, and is only looked for if every line can be read.
- The inputs are read in the order records, facts, matings, and a run stops at the first bad one.
- A message names at most five of the animals that a tag could mean.
- Only `pedigree` prints the warnings about the records.
- Percentages are rounded to two places, with halves going up.
- An output cell that a spreadsheet would run as a formula gets a `'` in front.
