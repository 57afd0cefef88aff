// What the register says about doubtful lines. Those are put into words last, since an animal has
// no number until the pedigree is made.
part of tags

pub data Warning { line: Int, tag: Tag, fault: Fault }

pub type Fault =
  | could_mean(Choice)
  | fits_nobody_on(Date)
  | repeats(line: Int)
  | cannot_name_parent
  | may_be_worn_by(Wearer)

pub fn Warning.remark(self, animals: [Animal], number: fn(Id) -> Int) -> Remark {
  fault: Text = match @fault {
    :could_mean(choice) =>
      "could mean {choice.describe(animals, number)}, so any of them may still be wearing it"
    :fits_nobody_on(date) => "fits no animal in the herd on {date}"
    :repeats(first) => return Remark { line: @line, message: "repeats line {first}" }
    :cannot_name_parent => "can't name a parent"
    :may_be_worn_by(rival) => "may still be worn by {rival.describe(animals, number)}"
  }

  Remark { line: @line, message: "tag {@tag} {fault}" }
}

pub fn Wearer.describe(self, animals: [Animal], number: fn(Id) -> Int) -> Text {
  match self {
    :recorded(id) => "animal {number(id)} (line {animals[id].line})"
    :stranger(line, _, _) => "an unrecorded animal (line {line})"
  }
}

const most_named = 5

// The animals that a tag could mean. A long list keeps only its last few.
pub type Choice { named: List<Wearer>, others: Int }

pub fn Choice.new(wearers: [Wearer]) -> Choice {
  named = wearers.last_items(most_named)
  Choice { named, others: wearers.size - named.size }
}

// As in "animal 1 (line 2) or animal 7 (line 12)".
pub fn Choice.describe(self, animals: [Animal], number: fn(Id) -> Int) -> Text {
  named = @named.map(wearer => wearer.describe(animals, number)).join(" or ")
  if @others > 0 { "{named} or {@others} more" } else { named }
}
