# Notes

## Rules that must always hold
1. Every parent comes before its offspring in the pedigree, so no animal is its own ancestor.
2. A tag that could mean two animals leaves the parent unknown, unless that parent is stated.
3. A parent, stated or not, is of the right sex and was old enough, which for a bought animal's
   parent is judged on the day of that purchase. A bull who is long gone can still be a sire, but a
   cow is never the dam of a calf born in the herd after the sale and death lines, counted as
   README.md says, show her gone. Unless it's stated, a parent wore the tag that the birth line
   gives.
4. An unknown parent, left blank or written as `?`, `0`, `-`, `NA` or `unknown`, never makes two
   animals related.
5. Inbreeding coefficients are exact fractions.
6. If the facts are true, no wrong parent is given wherever README.md promises that. A bull who
   isn't on the semen list is taken to be written down by a recent tag, as for a natural service.
7. A run never damages an input, and never leaves half a pedigree file.
8. A stated parent is used exactly as stated, or the run is refused. A calf's name that fits a birth
   never means a purchase.
9. The order of the facts changes no answer, and a file with no facts changes none.
10. A repeat never takes a tag from an animal, or an animal from the herd.

## Other rules
These add to what SPEC.md and README.md say.

### Reading the files
- The inputs are read in the order records, facts, matings, and a run stops at the first bad one.
- Columns can be in any order, and in their names any dash counts as a hyphen. Blank rows are
  ignored, and a row may leave off its last cells. Sex may also be written `male` or `female`.
- `sire`, `dam` and `service` are ignored on any line of the records but a birth.
- Tags ignore case, how an accent was typed and the spaces around them, and any run of spaces inside
  counts as one. They're printed in capitals. 007 and 7 are different.
- A quoted note may have line breaks, unless it looks like rows caught between two stray quotes. In
  the records, that's a date and an event, each alone between commas or breaks. In the matings, it's
  three or more commas and breaks. In the facts, it's `semen`, or a date and `sire` or `dam`.
- A mating with a word for unknown is a bad line, even if it gives an id or has nothing else in it.

### Who wore a tag
- An animal still wears its tag on the day it's retagged or leaves. Reusing a tag doesn't show that
  its last wearer is gone. Until lines show it, both may wear the tag, and the doubt passes to each
  later wearer.
- A day's retaggings come before its sales and deaths. Such a line means an animal that had the tag
  overnight, or that got it that day on a line above, unless the two lines are a swap. If there's
  none, it means any that got the tag that day. So "1 to 2" above "2 to 3" is ambiguous if another
  animal had tag 2. To reuse a tag within a day, write the line that frees it above the birth,
  purchase or retagging.
- A retag, sale or death line that could mean several animals ends nobody's tag, and gets a warning,
  unless it completes a group's count. After such a retag line, any of them may also wear the new
  tag. Two animals of one sex with the same tag get a "may still be worn" warning.
- A group can have both bulls and cows, if its line gives no sex, and an unrecorded animal that a
  retag line showed. Its members give up their tags on the day that its count is complete, but one
  that had left, or outstayed its 25 years, keeps that earlier day.
- A retag, sale or death line that fits no animal gets a warning, and shows an unrecorded animal
  that may have had the tag since one of its own sex last gave it up. If the line gives no sex, it
  may be either. That animal isn't in the pedigree, and a parent tag that could mean it stays
  unknown.
- README.md's rule for a repeat overrides the ones above. What a repeated retag line could mean is
  found as for any other, and it can still get a warning about its new tag. A repeated sale or death
  makes no group for later lines to complete.
- The 500 animals that a retag line may mean include unrecorded ones, and a repeat has that limit
  too. The earliest line over it goes by date, and is only looked for if every line can be read.

### Parents and facts
- A birth line may give a seller's bull as the sire, so the sire is unknown if any one of the
  possible dams may have been bought in calf. An unrecorded dam may have been, unless a retag line
  shows her in the herd over 320 days before the birth.
- A stated parent is taken to have stayed until the last day on which it may have worn any tag. It
  doesn't settle which animal a retag or sale was about, and doesn't put a bull on the semen list.
- A line of `semen` alone takes nobody off the list. Any male can be listed, even one who left too
  young to be a sire.
- Of two different sires or dams for one calf, the lower line is the bad one.
- A loop of ancestors may run through birth lines, and is judged with all the facts that aren't
  otherwise bad.

### What's written
- Within a day, purchases are numbered before births, and then animals go by the order of their
  lines. Adding an earlier animal renumbers the later ones. A parent that moves up goes just before
  the first of its offspring, a sire before a dam, and its own ancestors move up before it if they
  have to.
- Notes, warnings and a mating's ids all use the pedigree's numbers. A bad facts file gives no
  pedigree, so its errors number the animals as if there were no facts.
- `last_tag` comes from the last line that was certainly about the animal.
- "In place of" names the animal that the birth line would give with all the other facts kept, so a
  stated dam or the semen list can change it. Its warning is given at the birth line.
- A bought animal's parent that isn't stated is unknown, with no note and no "could be higher".
- A message names at most five of the animals that a tag could mean.
- Only `pedigree` prints the warnings about the records.
- Percentages are rounded to two places, with halves going up.
- An output cell that a spreadsheet would run as a formula gets a `'` in front.
