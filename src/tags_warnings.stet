// What the register says about doubtful lines. Its warnings are put into words last, since an
// animal has no number until the pedigree is made.
part of tags

pub data Warning { line: Int, tag: Tag, fault: Fault }

pub type Fault =
  | could_mean(Choice)
  | fits_nobody_on(Date)
  | repeats(line: Int)
  | cannot_name_parent
  | may_be_worn_by(Wearer)

fn Register.warn(edit self, change: Change, take fault: Fault) {
  @warnings.push(Warning { line: change.line, tag: change.tag, fault })
}

// Warns of each line that gives an animal a word for unknown as its tag.
fn Register.warn_of_unusable_tags(edit self, animals: [Animal], changes: [Change]) {
  for it in animals { @warn_if_unusable(it.tag, it.line) }
  for it in changes {
    if it.kind is :retag(new_tag) { @warn_if_unusable(new_tag, it.line) }
  }
}

fn Register.warn_if_unusable(edit self, tag: Str, line: Int) {
  if records.means_unknown(tag) {
    @warnings.push(Warning { line, tag, fault: :cannot_name_parent })
  }
}

fn Register.warn_of_clashes(edit self, animals: [Animal]) {
  var warned_lines = Set<Int>()
  for tag, wearings in @ledger.by_tag {
    @warnings.append(clashes(tag, wearings, animals, edit warned_lines))
  }
}

// Warns where two animals of one sex wear a tag together, which usually means a line is missing.
// A retag line can begin many wearings, but is only warned once.
fn clashes(
  tag: Str,
  wearings: [Wearing],
  animals: [Animal],
  edit warned_lines: Set<Int>,
) -> List<Warning> {
  in_order = wearings.sorted_by(it => it.from)
  var warnings = List<Warning>()
  for at, later in in_order {
    if warned_lines.has(later.start.line) { continue }
    rival = in_order[..at].last_where(it => {
      later.from < min(it.until, later.until)
        and Sex.all.any(sex => it.wearer.may_be(sex, animals) and later.wearer.may_be(sex, animals))
    }) else continue

    warned_lines.add(later.start.line)
    warnings.push(Warning { line: later.start.line, tag, fault: :may_be_worn_by(rival.wearer) })
  }

  warnings
}

fn refusal_of(retag: Change, count: Size) -> BadSheet {
  message = "tag {retag.tag} could mean {count} animals, and a retag line may mean at most "
    + "{most_meant_by_retag}: put each calf's own tag on its birth line"
  BadSheet { remarks: [Remark { line: retag.line, message }] }
}

pub fn Warning.remark(self, animals: [Animal], number: fn(Id) -> Int) -> Remark {
  fault: Text = match @fault {
    :could_mean(choice) =>
      "could mean {choice.describe(animals, number)}, so any of them may still be wearing it"
    :fits_nobody_on(date) => "fits no animal in the herd on {date}"
    :repeats(first) => return Remark { line: @line, message: "repeats line {first}" }
    :cannot_name_parent => "can't name a parent"
    :may_be_worn_by(rival) => "may still be worn by {rival.describe(animals, number)}"
  }

  Remark { line: @line, message: "tag {@tag} {fault}" }
}

pub fn Wearer.describe(self, animals: [Animal], number: fn(Id) -> Int) -> Text {
  match self {
    :recorded(id) => "animal {number(id)} (line {animals[id].line})"
    :stranger(line, _, _) => "an unrecorded animal (line {line})"
  }
}

const most_named = 5

// The animals that a tag could mean. A long list keeps only its last few.
pub type Choice { named: List<Wearer>, others: Int }

pub fn Choice.new(wearers: [Wearer]) -> Choice {
  named = wearers.last_items(most_named)
  Choice { named, others: wearers.size - named.size }
}

// As in "animal 1 (line 2) or animal 7 (line 12)".
pub fn Choice.describe(self, animals: [Animal], number: fn(Id) -> Int) -> Text {
  named = @named.map(wearer => wearer.describe(animals, number)).join(" or ")
  if @others > 0 { "{named} or {@others} more" } else { named }
}
