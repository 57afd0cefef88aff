// Reads the facts file, and finds the animals that it names.
import time { Date }
import ./herd { Herd }
import ./pedigree { Id }
import ./records { Animal, Sex, Tag }
import ./sheet { BadRow, BadSheet, Remark, Row }
import ./tags { Choice, Wearer }

part facts_rules

// The tag and date of a birth or purchase line. Unlike a pedigree number, it never shifts.
data Name { tag: Tag, date: Date }

type Statement = parent(calf: Name, sex: Sex, parent: Name) | semen(bull: Name?)
data Fact { line: Int, statement: Statement }

// Fails with every bad line, whether it can't be read or the records rule it out.
pub fn add_file(edit herd: Herd, text: Str) {
  var facts = List<Fact>(), remarks = List<Remark>()
  sheet.each_row(text, ["fact", "tag", "date"], ["parent_tag", "parent_date"], row => {
    facts.push(Fact { line: row.line, statement: read_statement(row) })
  }) catch bad {
    remarks = bad.remarks
  }

  remarks.append(add_all(edit herd, facts))
  if not remarks.is_empty() { fail BadSheet { remarks: remarks.sorted_by(it => it.line) } }
}

type Kind = sire | dam | semen

fn read_statement(row: Row) -> Statement {
  row.check_for_hidden_rows(pieces => {
    kinds = pieces.filter_map(it => Kind.from_name(it.lower_ascii()))
    kinds.has(:semen) or (not kinds.is_empty() and pieces.any(it => Date.parse(it) is not none))
  })

  kind = Kind.from_name(row.required_cell("fact").lower_ascii())
    else fail row.bad_cell("fact", "sire, dam or semen")
  match kind {
    :sire => read_parent(row, :male)
    :dam => read_parent(row, :female)
    :semen => read_semen(row)
  }
}

fn read_parent(row: Row, sex: Sex) -> Statement {
  :parent(read_name(row, "tag", "date"), sex, read_name(row, "parent_tag", "parent_date"))
}

fn read_semen(row: Row) -> Statement {
  if row.cell("parent_tag") is not none or row.cell("parent_date") is not none {
    fail BadRow { message: "a semen line can't have a parent" }
  }

  if row.cell("tag") is none and row.cell("date") is none { return :semen(none) }
  :semen(read_name(row, "tag", "date"))
}

fn read_name(row: Row, tag_column: Str, date_column: Str) -> Name {
  Name { tag: records.required_tag(row, tag_column), date: records.read_date(row, date_column) }
}

// Returns a remark for each fact that's refused.
fn add_all(edit herd: Herd, facts: [Fact]) -> List<Remark> {
  claim herd.has_records_of(old herd)
  claim result.is_empty() == can_all_be_added(facts, old herd)
  claim if result.is_empty() { has_gained_just(facts, herd, old herd) }

  directory = Directory(herd.animals)
  var refusals = List<Remark>()
  for at, fact in facts {
    invariant refusals.is_empty() == can_all_be_added(facts[..at], old herd)
    invariant if refusals.is_empty() { has_gained_just(facts[..at], herd, old herd) }

    prove if refusals.is_empty() and can_all_be_added(facts[..at + 1], old herd) {
      fact.statement.can_be_added(herd)
    } by {
      a_refusal_has_a_cause(facts, at, herd, old herd)
    }

    add(edit herd, fact, directory) catch bad {
      refusals.push(Remark { line: fact.line, message: bad.message })
    }
  }

  refusals
}

fn add(edit herd: Herd, fact: Fact, directory: Directory) {
  proved require directory.is_index_of(herd.animals, herd.animals.size)
  claim herd.has_records_of(old herd)
  claim succeeds == fact.statement.can_be_added(old herd)
  claim if succeeds { has_gained_just([fact], herd, old herd) }

  match fact.statement {
    :parent(calf_name, sex, parent_name) => {
      calf = directory.find(calf_name, :calf, herd.animals)
      parent = directory.find(parent_name, :parent(sex), herd.animals)
      herd.state_parent(calf, parent) catch objection {
        who = Wearer.recorded(parent).describe(herd.animals, arrival_number)
        fail BadRow { message: "{who} can't be the {sex.parent_role}: {objection.reason}" }
      }
    }
    :semen(none) => herd.list_semen(none)
    :semen(some(bull)) => herd.list_semen(directory.find(bull, :parent(:male), herd.animals))
  }
}

// A bad file gives no pedigree, so its errors use the numbers of a run with no facts.
fn arrival_number(id: Id) -> Int { id + 1 }

// Which animals a name is looked for among.
type Role = calf | parent(Sex)

fn Role.admits(self, animal: Animal) -> Bool {
  match self {
    :calf => animal.origin is :birth(_)
    :parent(sex) => animal.sex == sex
  }
}

type Directory { by_name: Map<Name, List<Id>> }

fn Directory.new(animals: [Animal]) -> Directory {
  claim result.is_index_of(animals, animals.size)

  var directory = Directory { by_name: Map() }
  for id, animal in animals {
    invariant directory.is_index_of(animals, id)

    directory.by_name.get_or_insert(Name { tag: animal.tag, date: animal.date }, []).push(id)
  }

  directory
}

fn Directory.find(self, name: Name, role: Role, animals: [Animal]) -> Id {
  proved require @is_index_of(animals, animals.size)
  claim every id: Id { (succeeds and result == id) == name.means(id, role, animals) }

  fitting = (@by_name.get(name) else []).filter(id => role.admits(animals[id]))
  if fitting is [id] { return id }

  fault: Text = if not fitting.is_empty() {
    choice = Choice(fitting.map(id => Wearer.recorded(id)))
    "could mean {choice.describe(animals, arrival_number)}"
  } else if role is :parent(sex) {
    "fits no {sex.name}'s birth or purchase"
  } else {
    "fits no birth"
  }

  fail BadRow { message: "tag {name.tag} on {name.date} {fault}" }
}
