# Reviews

## 2027-01-09, at 53efdca

### Bug 1: a second `--facts` silently drops the first file, and lets `--out` overwrite it

    $ cat records.csv
    date,event,tag,sex,sire,dam
    2000-01-01,purchase,1,M
    2000-01-01,purchase,2,F
    $ cat papers.csv
    fact,tag,date,parent_tag,parent_date
    dam,1,2000-01-01,2,2000-01-01
    $ cat semen.csv
    fact,tag,date
    semen
    $ cat matings.csv
    sire,dam
    1,2
    $ herd matings records.csv matings.csv --facts papers.csv --facts semen.csv
    sire,dam,sire_id,dam_id,inbreeding,percent,note
    1,2,1,2,0,0.00,

**Right answer:** 1/4, since this is a bull mated to his stated dam, or else a refusal with exit code
2. "A stated parent is used exactly as stated, or the run is refused" (the ticket, and rule 9 in
NOTES.md). Papers and the semen list come from different places, so two files are natural.

**What it did:** gave 0, with no note or warning, and exit code 0. With the two options in the other
order it gives 1/4. The first file needn't even exist.

It can lose data too. `herd pedigree records.csv --facts papers.csv --facts semen.csv --out
papers.csv` replaced papers.csv with the pedigree and exited 0. Rule 8 says that a run never damages
an input, and with one `--facts` that run is refused.

### Bug 2: calves that are born untagged and tagged later take over a minute and gigabytes

README.md says that an untagged calf can be entered and retagged under `?`. This prints 70 years of
200 such calves a year, in 42,001 lines. Each is tagged at two days old, and every sale is there.

    from datetime import date, timedelta as days
    print("date,event,tag,sex,sire,dam,new_tag")
    for year in range(1955, 2025):
        for n in range(200):
            born, sex, tag = date(year, 2, 1) + days(n // 2), "MF"[n % 2], f"{year % 10}-{n}"
            print(f"{born},birth,?,{sex}\n{born + days(2)},retag,?,{sex},,,{tag}")
            print(f"{born + days(2500 if n % 5 == 0 else 240)},sale,{tag},{sex}")

**Right answer:** a pedigree within seconds, with warnings that a person could read. Doubt about
these tags is right, but README.md has a herd of this size taking "well under a second", and gives
no limit for untagged calves. With each calf's own tag in place of `?`, it takes 0.25 s and 19 MB.

**What it did:**

| Run | Time | Memory | Warnings |
|-|-|-|-|
| `pedigree`, the first 20 years | 12 s | 1.1 GB | 2.6 million lines, 200 MB |
| `pedigree`, all 70 years | 88 s | 6.1 GB | 12.6 million lines, 978 MB |
| `matings`, all 70 years, with no matings | 73 s | 4.6 GB | None |

A simulated 200-cow herd with parents, random calving days and kept heifers took 84 s and 8.3 GB.

### Gaps for the owner to decide

I saw each of these. README.md or NOTES.md gives most of them as a rule or a limit.

A wrong parent or coefficient, with no warning:

- **A retagging that wasn't written down.** Bull 7 is sold in 1992. Bull 9 is bought in 1993, and is
  given tag 7 with no line for it. His 1996 calf goes to the first bull. README.md's limits don't
  give this one.
- **Two ditto marks side by side** read as one cell, and shift the rest of the row. Under the header
  `date,event,tag,sex,breed,colour,sire,dam`, the line `1992-03-01,birth,21,F,",",7,12` gets bull 12
  as its sire, and no dam. It's valid CSV, but ditto marks on separate lines are caught.
- **Stray quotes can still hide a row**, if the first is in the header (`…,dam,"note` above a row
  that ends `horns 5"`), or if the hidden row has a mistake of its own, such as `bought` for its
  event.
- A bull who's sold and bought back gets 0 with his own daughter, if the service is `natural`.
- A calf goes to another wearer of its sire's tag if the sire left under 270 days old, has no lines
  at all, or is off the semen list and written down by an old tag.
- A retagging that's undone on the same day gives one cow's calf to another.
- A dam who died in 1955 is accepted for a bull bought in 2020. So is a granddam born ten years
  after her grandson was bought.

A true fact that's refused:

- **A bull who's bought along with the cows that he served** can't be stated as the sire of their
  calves: "he hadn't arrived 240 days before the birth". Mated to such a daughter he gets 0, with
  "could be higher", and no fact can make it 1/4. Should he be allowed, as he now is for a calf
  that's bought at foot?
- A bull who was sold under 270 days old can't be stated as a sire, even if his semen was bought
  later. Nor can a cow be the dam of a calf born here after her 25 years.
- Untagged twins can't be named in a fact, and nor can a calf at foot under its dam's tag.

And `matings` runs out of stack on 300,000 generations of bought animals, which no herd has.

### What else I tried, and found right

- 5,000 random small herds with shared tags, dates on the rules' edges and random facts. None
  crashed. Stated parents were used, parents moved up as NOTES.md says, notes and warnings had the
  right numbers, and shuffling or repeating the facts changed nothing. Their 65,212 matings matched
  a separate model in the fraction, the percentage and "could be higher".
- The 420 and 510 day edges, an animal as its own dam, the years 0000 and 9999, malformed dates, a
  huge id, and tags that look like formulas.
- A byte-order mark, CR LF, bare CR, UTF-16, a file cut short, a file given twice over, and the
  program's output as its input.
- `--out` as a hard link to an input, the file behind /dev/stdin, a dangling link, a folder and a
  missing folder, and standard output on a full disk.
- 200 cows for 70 years, with calf tags reused yearly and up to all of the sales missing (0.2 s), and
  40,000 matings in a 1,000-cow herd (1 s).

## 2027-01-09, a second review, at 067913c

The code is as it was for the review above, so bugs 1 and 2 are still open. These two are new.

### Bug 3: a sale that's typed twice also removes the animal that takes over the tag that day

Bull 7 is sold, and his tag goes to a calf born that day. The sale is above the birth, as NOTES.md
asks, but it was typed twice.

    $ cat records.csv
    date,event,tag,sex,sire,dam
    1990-01-01,purchase,7,M
    1990-01-01,purchase,12,F
    1995-04-01,sale,7,M
    1995-04-01,sale,7,M
    1995-04-01,birth,7,M,,12
    1998-03-01,birth,21,F,7,12
    $ cat matings.csv
    sire,dam
    7,12
    $ herd pedigree records.csv | tail -1
    4,1,2,F,21,21,birth,1998-03-01,7,
    $ herd matings records.csv matings.csv | tail -1
    7,12,1,2,0,0.00,

**Right answer:** what it gives with one sale line. Calf 21's sire is unknown, because "sire tag 7
could mean animal 1 or animal 3", and the mating has no coefficient and exit code 4. That's rule 3
in NOTES.md. README.md says that lines with the same date and tag count as one, and that "two
identical sale lines remove neither" of two animals with one tag. The owner asked for that "since a
line may have been typed twice" (the ticket in 92fc243).

**What it did:** took the two lines for two sales, of the old bull and of the newborn. Calf 21 went
to the old bull. The mating got 0, though the only bull 7 in the herd is cow 12's son, and would get
1/4. Neither command gave a note or a warning, and both exited 0.

It's the same with the birth between the two sales. A heifer who is retagged to a sold cow's tag is
removed too, and her calves get "fits no female". With the birth above both sales, or with no reuse
that day, the repeat does get a warning.

NOTES.md's "If there's none, it means any that got the tag that day" describes what happened, so the
two pages disagree here, and a fix has to settle that.

### Bug 4: two untagged calves sold on one day make the run take minutes

This prints 30 years of 200 untagged calves a year, in 12,003 lines. Each is sold at a day old, and
the first has a twin. Unlike bug 2, it has no retag lines.

    from datetime import date, timedelta as days
    print("date,event,tag,sex,sire,dam")
    for n in [0, *range(30 * 200)]:
        born = date(1995, 1, 1) + days(n * 365 // 200)
        print(f"{born},birth,?,M\n{born + days(1)},sale,?,M")

**Right answer:** a pedigree within seconds. README.md lets a calf be entered and sold under `?`,
and has 70 years of such a herd taking "well under a second".

**What it did**, with up to three runs at once on four cores:

| Run | Time | Memory |
|-|-|-|
| `pedigree`, without the twin | 0.09 s | 6 MB |
| `pedigree` | 129 s | 538 MB |
| `matings`, with no matings | 128 s | 538 MB |
| `pedigree`, the first 15 years | 29 s | 144 MB |
| `pedigree`, 100 calves a year | 17 s | 138 MB |

With random birthdays and no added twin it took 72 s, and with the calves collected weekly, 33 s. An
ordinary tag such as `CALF` is as slow as `?`.

### More gaps for the owner to decide

I saw each of these, and each follows from a rule in README.md or NOTES.md.

A wrong parent or coefficient, with no warning:

- **A parent written down by an earlier tag.** Cow 12 becomes 13 a month or two before she calves,
  and another cow takes 12. A birth line that still says 12 gives the calf to that other cow. A bull
  who was retagged under 270 days old, and is written down by his calf tag, loses his calves to an
  earlier bull with that tag. README.md's limits give neither.
- **A misspelt optional column is ignored.** Under `sire,dam,Dam ID`, the mating `7,20,3` is
  answered for the present wearer of tag 20, and gets 0. Under `dam_id` it gets 1/4.
- **Records with the newest line first.** An outside bull's sale is then above his purchase. If a
  herd bull has the same tag, he's the one removed, and his natural calves go to the outside bull.
  README.md says that records needn't be sorted, and only mentions a day's order under its proofs.
- One cow is accepted as the dam of two calves born 61 days apart, so a mistyped dam passes.

No answer, though the records are nearly or wholly right:

- **Calves that wear their dam's number** until they're sold or retagged. With every line there, 96%
  of the calves in a 200-cow, 70-year herd had no dam, since no line can say "the calf".
- With calf tags reused yearly and heifers retagged, leaving out 2% of the sales cost 24% of the
  calves their dam.
- One birth dated 2092 for 1992 is accepted with no warning. Every other cow is then past her 25
  years, and a mating gets "fits no available female", with nothing that points to that line.
- A tag with a pasted direction mark (U+200E or U+202A) is refused as having "a control character",
  though NOTES.md says that tags ignore invisible characters.

### What else I tried, and found right

- The time taken by 30 simulated 200-cow, 70-year herds, with ten ways of reusing tags and up to 10%
  of the sales missing. The slowest took 2 s.
- The time taken to mate every calf's parents by id: 68,899 matings in a 1,000-cow herd took 0.9 s.
- Pipes as all three inputs and as `--out`, one pipe given twice, the files in the wrong order, an
  empty `--facts`, and standard output or standard error closed.
- `--out` as standard error appended to an input, as an input's name with `/` or `/.` after it, and
  as a private file, which stays private.
- Line numbers after a note with a line break, an inch mark in a note, and a CR inside a row.
- A row whose note has two parts has every cell in quotes, even its ids. That's valid CSV, but it
  trips `awk` and `cut`.
