# Herd Pedigree File Cleaner

`herd` turns a cattle herd's records into a pedigree, and tells you how inbred the calf of a
proposed mating would be. Birth records name parents by their ear tags, and over the decades one tag
is worn by many animals. The program uses dates and sex to work out which animal each tag meant. If
a tag could mean two, it leaves that parent unknown and tells you why.

Start with [a first run](#a-first-run). Before you rely on an answer, read the [limits](#limits) and
[what's proved](#whats-proved-and-whats-only-tested).

## A first run

Build the program in this folder, with Stet's toolchain:

    stet build -o tmp/herd

The records are a CSV file with a line for each birth, purchase, retagging, sale and death. In this
small herd, two bulls have worn tag 7 and two cows have worn tag 12.

    $ cat example/records.csv
    date,event,tag,sex,sire,dam,service,new_tag
    1988-04-02,purchase,7,M,,,,
    1988-04-02,purchase,12,F,,,,
    1989-03-10,birth,20,F,7,12,,
    1991-10-01,sale,7,,,,,
    1992-05-15,sale,12,,,,,
    1992-06-01,retag,20,,,,,12
    1994-03-22,birth,21,M,7,12,ai,
    1996-04-11,purchase,7,M,,,,
    1997-03-30,birth,22,F,7,12,,
    1998-04-04,birth,23,F,7,12,natural,

The `pedigree` command gives each animal a number, and lists parents before their offspring. It
prints the pedigree, unless you name a file with `--out`.

    $ tmp/herd pedigree example/records.csv --out tmp/pedigree.csv
    example/records.csv:10: warning: sire tag 7 could mean animal 1 (line 2) or animal 5 (line 9)
    $ cat tmp/pedigree.csv
    id,sire_id,dam_id,sex,first_tag,last_tag,origin,date,line,note
    1,0,0,M,7,7,purchase,1988-04-02,2,
    2,0,0,F,12,12,purchase,1988-04-02,3,
    3,1,2,F,20,12,birth,1989-03-10,4,
    4,1,3,M,21,21,birth,1994-03-22,8,
    5,0,0,M,7,7,purchase,1996-04-11,9,
    6,0,3,F,22,22,birth,1997-03-30,10,sire tag 7 could mean animal 1 (line 2) or animal 5 (line 9)
    7,5,3,F,23,23,birth,1998-04-04,11,

`sire_id` is the father's number, `dam_id` is the mother's, and 0 means that a parent is unknown.
`line` is the animal's birth or purchase line in the records. Animal 6 has no sire, because the
first bull 7 may have left stored semen, and the bull in the herd doesn't win over him. Animal 7 has
one, because her birth line says that the service was natural.

The `matings` command takes the same records, and a file of the bulls and cows that you might pair.

    $ cat example/matings.csv
    sire,dam,service,sire_id
    21,12,,
    7,12,natural,
    7,23,ai,1
    $ tmp/herd matings example/records.csv example/matings.csv
    sire,dam,sire_id,dam_id,inbreeding,percent,note
    21,12,4,3,3/8,37.50,
    7,12,5,3,0,0.00,
    7,23,1,7,1/8,12.50,

`inbreeding` is the calf's inbreeding coefficient, as an exact fraction. It measures the ancestry
that both parents share, so it's 0 for unrelated animals and 1/4 for a bull and his daughter. In a
spreadsheet, import that column as text, or 3/8 may become a date.

## Writing your own files

Every input is UTF-8 CSV with a header. Column names ignore case, spaces, hyphens and underscores,
so `New Tag` is `new_tag`. A header that has one of its file's columns twice is bad. Other columns
are ignored.

### The records

| Column | What it holds |
|-|-|
| `date` | The day, as YYYY-MM-DD |
| `event` | `birth`, `purchase`, `retag`, `sale` or `death` |
| `tag` | The animal's tag. On a retag line, the old one |
| `sex` | `M` or `F`. Optional on a retag, sale or death, where it helps to pick the animal |
| `sire`, `dam` | On a birth, the parents' tags, or blank if unknown |
| `service` | Optional column. On a birth, `natural`, `ai` (artificial insemination) or blank |
| `new_tag` | Optional column. On a retag line, the new tag |

The records needn't be sorted by date, but a day's lines must be in the order that things happened.
A file with the newest line first can remove the wrong animal.

Enter the founding animals as purchases. For an outside bull whose semen was bought, enter a
purchase and then a sale on the day it arrived.

### The matings

The matings file has tags in `sire` and `dam`, and neither can be blank. A tag means the animal that
wears it when the records end. Unless `service` is `natural`, a sire's tag can also mean any grown
bull who ever wore it, except one who's left off a semen list. To pick one of a tag's wearers, give
its pedigree number in `sire_id` or `dam_id`.

A coefficient counts only known ancestry. Its note says "could be higher" if either animal, or an
ancestor, has a parent tag that wasn't resolved, and that parent isn't stated.

### The facts

You may know things that the records can't settle, from herd books, DNA tests and semen lists. State
them in a file, and give it to either command with `--facts FILE`. This one lists the first bull 7
as having stored semen, and says that the second one sired calf 22.

    $ cat example/facts.csv
    fact,tag,date,parent_tag,parent_date
    semen,7,1988-04-02,,
    sire,22,1997-03-30,7,1996-04-11
    $ tmp/herd pedigree example/records.csv --facts example/facts.csv | grep stated
    6,5,3,F,22,22,birth,1997-03-30,10,sire stated

A fact names an animal by the tag and date of its birth or purchase line. The lines can be in any
order, and a fact can be given more than once. Put them all in one file, since giving `--facts` or
`--out` twice is a wrong command line.

| `fact` | `tag` and `date` | `parent_tag` and `parent_date`, which are optional columns |
|-|-|-|
| `sire`, `dam` | The calf | Its parent |
| `semen` | A bull whose semen was stored, or blank | Blank |

## Exit codes

| Exit code | Meaning |
|-|-|
| 0 | The run is done, perhaps with warnings |
| 1 | An input has bad lines. They're listed, and nothing is written |
| 2 | The command line is wrong, or an input can't be read |
| 3 | The output couldn't be written |
| 4 | The output was written, but some mating has no coefficient. Its note says why |
| 141 | The output's reader went away, as with `head` |

## The rules in detail

[NOTES.md](NOTES.md) has the finest points, such as how the lines of one day are matched to animals.

### Who can be a parent

Unless it's stated, a parent is filled in only when exactly one animal fits:

- **A dam** is a female who wore the tag in the herd on the day of the birth, aged 420 days or more.
  So embryo transfer isn't covered.
- **A sire** is a male who, at least 240 days before the birth, had arrived and was 270 days old. He
  had worn the tag by the birth, and at that age or later. He may be long gone, since semen can be
  stored. If the service is `natural`, or there's a semen list and he isn't on it, he must have worn
  it in the herd in the last 320 days.

A bought animal counts as old enough from the day it arrives. A cow who calves within 320 days of
her purchase may have been bought in calf, so that calf's sire is unknown unless he's stated. So is
the sire of a calf whose dam's tag fits nobody, or is blank within 320 days of any cow's purchase.

Animals are numbered as they arrived, except that a parent who came after its offspring moves up to
just before it.

### Words for an unknown parent

As a `sire` or `dam`, in the records or the matings, `?`, `0`, `-`, `NA` and `unknown` are the same
as a blank, in any case of letters. `00` and `N/A` are tags. An untagged calf can be entered,
retagged and sold under one of those five words, but only a fact can name it as a parent by that
word. Each line that gives an animal such a tag gets a warning.

### When an animal is gone

An animal that no line shows leaving is taken to be gone 25 years after its birth or purchase.

A sale or death line that could mean several animals doesn't say which one left. Call those animals
a group, and count the sale and death lines, earlier or later, that could mean only its members.
Lines with the same date and tag count as one. Once the count reaches the group's size, all of its
members are gone, under every tag, as if sold on the day of the line that completed the count.
Nothing is deduced beyond this count, even where a person could work out who left. So if two animals
share a tag, two identical sale lines remove neither.

### Lines that are typed twice

A retag, sale or death line is a repeat if a line above it has the same date, event, tag, sex and
new tag. A blank sex matches only a blank. A repeat gets a warning like `repeats line 4`. It ends
nobody's tag, changes no `last_tag`, adds to no count, and shows no unrecorded animal. But it may be
true, so any animal that a repeated retag line could mean may also wear the new tag. Birth and
purchase lines are never repeats.

### Stated parents and the semen list

In a fact, a calf is looked for among births, and among purchases only if no birth fits. A bull is
looked for among males and a dam among females. Exactly one has to fit. The five words for unknown
are ordinary tags here.

A stated parent is used whatever the birth line says, but has to be possible. For a calf born here:

- **A dam** was in the herd on the day of the birth, under any tag, aged 420 days or more. She alone
  then decides whether the sire may be another herd's.
- **A sire** had arrived and was 270 days old at least 240 days before the birth, and didn't leave
  younger than that. He may be long gone, whatever the service or the semen list says.

A bought animal's parents come only from facts, and never from its purchase line. It still counts as
grown from its arrival, and may have been bought in calf. Its birth date isn't recorded, so:

- **A parent born in the herd** was 420 days old by that purchase if a dam, or 510 if a sire.
- **A bought parent** is never too young, and may have been bought later than its offspring. Putting
  it first then changes the numbers, so take a mating's ids from a pedigree with the same facts.

A stated parent's note is `sire stated` or `dam stated`. If the birth line would have given another
animal, the note is like `sire stated in place of animal 4`, and is also a warning.

If there's any `semen` line, those lines are the whole list, and `semen` alone says that none was
stored. A recorded bull who isn't listed is judged as if the service were `natural`, in births and
in matings, even where it says `ai`.

A fact is bad if it can't be read, a name fits no animal or several, the parent is impossible, or
the calf already has another stated. If the facts would make an animal its own ancestor, every
`sire` and `dam` line in that loop is bad.

## Limits

### A wrong parent or coefficient, with no warning

These come from records that are incomplete, or aren't written as the program expects:

- A retagging that wasn't written down can give a calf to another wearer of the tag. So can a parent
  that's written down by an earlier tag.
- An animal with no birth or purchase line is only noticed by a retag, sale or death line that fits
  nobody else. Its calves can go to another wearer of its tag, and its sale or death can be counted
  as another wearer's.
- A day's lines must be in the order that things happened. In a file with the newest line first, a
  sale can remove the wrong animal.
- A retagging that's undone on the same day reads as a swap. If another animal had the new tag, the
  two get each other's calves, so remove both lines.
- An animal that's bought back is a new, unrelated animal, unless its sale and purchase lines are
  removed. Until then, a mating with its own parent gets 0, with no note, unless that parent is
  stated. Even so, it isn't the parent of the calves that it had before it left.
- A bull who left under 270 days old is taken to have left no semen. If his was used later, his
  calves can go to another wearer of his tag.
- With a semen list, an unlisted bull is only known by the tags that he wore in the 320 days before
  a birth. If a birth line gives an older one, his calf can go to another wearer of that tag.

These come from how a file is read:

- Two ditto marks (`"`) side by side read as one cell, and shift the rest of their row.
- Two stray quotes can hide a row if one of them is in the header, or if that row has a mistake of
  its own.
- A column whose name the program doesn't know, such as `dam_no`, is ignored.

These mistakes aren't looked for:

- The time between a cow's calvings isn't checked, so a mistyped dam can pass.
- A bought animal's parent needn't be in the herd on any given day, and its sale, death and 25 years
  don't count against it. So a parent that died too soon to have had that calf is accepted.
- A bought animal's grandparents aren't checked. One that was born too late is accepted, if the
  parent between them was bought.

### An unknown parent, or a mating with no coefficient

- Calves that wear their dam's number leave most later dams unknown, since no line can say whether
  the cow or the calf left.
- A date that's mistyped far in the future leaves the other cows unavailable for matings, since
  they're all past their 25 years when the records end. Nothing points to that line.
- A sale over 25 years after a cow's arrival shows an unrecorded animal with her tag. Her calves
  then lose their dam, with warnings.
- Two animals that really were sold, or really died, on one day under one tag look like a line typed
  twice, and the second may be taken to stay for its 25 years. So give each its own tag.

### True lines that are refused

- A retag line that could mean more than 500 animals is a bad line, under any tag, and either
  command stops at the earliest. That happens when calves are born as `?` and retagged later, so put
  each calf's own tag on its birth line. Sale and death lines have no such limit.
- A direction mark in a tag, such as a pasted U+200E, is refused as a control character, although
  other invisible characters are ignored.
- A bull who arrived under 240 days before a birth can't be stated as its sire, even if he was
  bought along with the cows that he served.
- Two calves born on one day under one tag can't be named in a fact, and nor can two parents of one
  sex that arrived so. A bought animal can't be named as a calf if any other animal was born or
  bought that day under its tag. Give one of them another tag in the records.

### Surprises in the output

- A parent that was bought after its offspring moves up, which changes the pedigree's numbers.
- Some rows, such as one with two notes or the tag `?`, have every cell in quotes. That's valid CSV,
  but it trips tools such as `cut` and `awk`.
- A line gets at most one "may still be worn" warning, which names just one of the other wearers.

### Time and memory

- Seventy years of 200 calves a year are answered or refused within ten seconds and 1 GB, however
  many are untagged or sold together. Two extremes reach those bounds. Retagging every calf twice,
  on lines that could each mean nearly 500, takes just over 1 GB. Naming every sire and dam by one
  tag that all the calves share can take about ten seconds.
- Facts can link bought animals for any number of generations. Beyond some 200,000 in one line,
  `matings` runs out of stack, and stops with exit code 101 and no output.

## What's proved, and what's only tested

Stet's prover checks some of the rules for every possible input, and tests try the rest on many
inputs. In short, it's proved that parents come first, that a parent is filled in only by the rules
above, and that coefficients are exact. Reading the files and giving the warnings are only tested.

### Proved for any records

The proofs start from the lines once they've been read, and end at the CSV text. They cover runs
that finish, and don't rule out a crash or a slow run. Whatever the lines say, they prove that:

- Every parent comes before its offspring, and no animal is its own ancestor. Each animal is listed
  once, and in the order of arrival unless a bought animal has a stated parent that came after it.
- Every animal is found under the tag that it was born or bought with, and under any that a retag
  line could have given it.
- Records whose lines can all be read are refused exactly when a retag line could mean more than 500
  animals. Which line is reported is only tested.
- A retag, sale or death line ends an animal's tags in just two cases: it can mean only that animal,
  by the rules in [NOTES.md](NOTES.md), or it completes the count of a group that the animal is in.
  Without such a line, an animal is taken to be gone 25 years after its birth or purchase.
- A repeat does neither. It takes no tag from an animal and no animal from the herd, and changes no
  count and no animal's last tag. Finding which lines are repeats is only tested.
- The facts are accepted exactly when each name fits one animal, each parent is possible by the
  rules above, no calf is given two sires or two dams, and no animal would be its own ancestor. The
  stated parents and the semen list are then just those given, in whatever order, and each stated
  parent is used.
- A cow is never the dam of a calf born in the herd after the sale and death lines show her gone,
  even if a fact says so.
- Where a parent isn't stated, one of its tag's wearers is made the parent exactly when it alone
  fits the rules above. There are two exceptions: an animal with no birth or purchase line is never
  a parent, and the sire is unknown if a possible dam may have been bought in the 320 days before
  the birth, or the dam's tag fits nobody. A stated dam is the only possible one, whatever the tag.
- Stated or not, a sire is male, a dam is female, and a parent born in the herd was over a year old
  when its calf was born or bought.
- Of a tag's wearers, one is taken for a proposed mating exactly when it alone fits the rules above.
  It's of the right sex, and has the id if one was given.
- Each mating of two identified animals gets the textbook coefficient, exact and in lowest terms.
- That coefficient is 0 exactly when the two share no known ancestor and neither descends from the
  other, so parents that are 0 in the pedigree never make animals related.
- The CSV text has one row for each animal or mating, in order. Read back, it gives those results in
  `id`, `sire_id`, `dam_id` and `inbreeding`, and the right `sex`, `first_tag`, `line`, `sire` and
  `dam`.
- Nothing is saved until the system has said that `--out` isn't a file that the run has read.

### Proved for true records

Three more things are proved if the records are true, however tags were reused or shared, or sales
left out:

- If a calf's true parent is in the records, wore the tag given and meets the rules above for a dam
  or a sire, no other animal is put in its place.
- If a cow calves within 320 days of her purchase line, that calf gets no sire unless one is stated.
  That holds whether she's stated, or the birth line has her tag or leaves it blank.
- A true parent that meets the rules above for a stated parent is never refused as impossible. Other
  true parents are refused, such as a bull who was bought less than 240 days before the birth, or
  who left under 270 days old.

Those three assume that:

- The facts are true, and the parent's retaggings were all written down.
- Every retag, sale and death line is true of an animal that has a birth or purchase line, except
  that a repeat may be a mistake. The line that it repeats has to be true where it stands.
- No animal stayed more than 25 years.
- One day's lines about an animal are in the order that things happened.
- Two retag lines that read as a swap of tags aren't about an animal retagged twice that day.

### Only tested

- Reading the command line and the files is only tested. That includes refusing an option that's
  given twice, matching column names, and reading the five words for an unknown parent as blanks.
- So is handing the text to the output, and that a crash never leaves half a file.
- So are the output's other columns, including `percent` and the note "could be higher".
- So are the warnings and the exit codes, and that a refused fact stops the run.
- Tests alone check just where a parent moves up to, and which lines of a loop are listed.
- Tests alone check that no wrong parent is given when birth or purchase lines are missing. They
  assume that such an animal's leaving is written down, that no tag is shared within a sex or reused
  within a day, and that lines give the sex if bulls and cows share tags. Otherwise it can be taken
  for another animal, and a calf can get a wrong parent.

The tests include Wright's path method, 70 years of a 200-cow herd, which takes well under a second,
and simulated farms that know each calf's true parents. Those have busy days, stored semen, cows
bought in calf, shared tags, missing lines, lines typed twice and true facts, including bought
animals' parents, and their CSV is read back and checked. The count of sales and deaths is also
compared with a plain model, and run on 3,000 cows with one tag. The ten seconds are tested on 70
years of untagged calves, retagged or sold in several ways. The 1 GB was only measured by hand.

To run the proofs and the tests, use `stet prove --thorough` and `stet test --thorough --scripts`.
The tests of whole commands are in [src/commands](src/commands), with one file for each topic.
