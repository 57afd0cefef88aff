// Reads the facts file, and finds the animals that it names.
import graph { Graph }
import time { Date }
import ./herd { Herd }
import ./pedigree { Id }
import ./records { Animal, Sex, Tag }
import ./sheet { BadRow, BadSheet, Remark, Row }
import ./tags { Choice, Wearer }

part facts_rules

// The tag and date of a birth or purchase line. Unlike a pedigree number, it never shifts.
data Name { tag: Tag, date: Date }

type Statement = parent(calf: Name, sex: Sex, parent: Name) | semen(bull: Name?)
data Fact { line: Int, statement: Statement }

// Fails with every bad line, whether it can't be read or the records rule it out.
pub fn add_file(edit herd: Herd, text: Str) {
  var facts = List<Fact>(), remarks = List<Remark>()
  sheet.each_row(text, ["fact", "tag", "date"], ["parent_tag", "parent_date"], row => {
    facts.push(Fact { line: row.line, statement: read_statement(row) })
  }) catch bad {
    remarks = bad.remarks
  }

  remarks.append(add_all(edit herd, facts))
  if not remarks.is_empty() { fail BadSheet { remarks: remarks.sorted_by(it => it.line) } }
}

type Kind = sire | dam | semen

fn read_statement(row: Row) -> Statement {
  row.check_for_hidden_rows(pieces => {
    kinds = pieces.filter_map(it => Kind.from_name(it.lower_ascii()))
    kinds.has(:semen) or (not kinds.is_empty() and pieces.any(it => Date.parse(it) is not none))
  })

  kind = Kind.from_name(row.required_cell("fact").lower_ascii())
    else fail row.bad_cell("fact", "sire, dam or semen")
  match kind {
    :sire => read_parent(row, :male)
    :dam => read_parent(row, :female)
    :semen => read_semen(row)
  }
}

fn read_parent(row: Row, sex: Sex) -> Statement {
  :parent(read_name(row, "tag", "date"), sex, read_name(row, "parent_tag", "parent_date"))
}

fn read_semen(row: Row) -> Statement {
  if row.cell("parent_tag") is not none or row.cell("parent_date") is not none {
    fail BadRow { message: "a semen line can't have a parent" }
  }

  if row.cell("tag") is none and row.cell("date") is none { return :semen(none) }
  :semen(read_name(row, "tag", "date"))
}

fn read_name(row: Row, tag_column: Str, date_column: Str) -> Name {
  Name { tag: records.required_tag(row, tag_column), date: records.read_date(row, date_column) }
}

// Returns a remark for each fact that's refused.
fn add_all(edit herd: Herd, facts: [Fact]) -> List<Remark> {
  claim herd.has_records_of(old herd)
  claim if can_all_be_added(facts, old herd) { has_gained_just(facts, herd, old herd) }
  claim result.is_empty()
    == (can_all_be_added(facts, old herd) and not pedigree.has_loop(herd.all_parents()))

  directory = Directory(herd.animals)
  var refusals = List<Remark>()
  for at, fact in facts {
    invariant refusals.is_empty() == can_all_be_added(facts[..at], old herd)
    invariant if refusals.is_empty() { has_gained_just(facts[..at], herd, old herd) }

    prove if refusals.is_empty() and can_all_be_added(facts[..at + 1], old herd) {
      fact.statement.can_be_added(herd)
    } by {
      a_refusal_has_a_cause(facts, at, herd, old herd)
    }

    add(edit herd, fact, directory) catch bad {
      refusals.push(Remark { line: fact.line, message: bad.message })
    }
  }

  // Any fact can make or break a loop, by changing what a birth line gives, so this comes last.
  if herd.has_loop() { refusals.append(refuse_loops(herd, facts, directory)) }
  refusals
}

// Nothing says which parent in a loop is the wrong one, so each that's stated gets a remark.
fn refuse_loops(herd: Herd, facts: [Fact], directory: Directory) -> List<Remark> {
  proved require directory.is_index_of(herd.animals, herd.animals.size)
  claim not result.is_empty()

  loops = Graph
    .of(herd.all_parents(), (edges, pair) => {
      edges.add_all([pair.sire, pair.dam].filter_map(parent => parent))
    })
    .cycles()
  var refusals = List<Remark>()
  for fact in facts {
    :parent(calf_name, sex, parent_name) = fact.statement else continue

    // A fact that wasn't added has its remark already.
    calf = directory.find(calf_name, :calf, herd.animals) catch _ { continue }
    parent = directory.find(parent_name, :parent(sex), herd.animals) catch _ { continue }
    if herd.stated.get((calf, sex)) != parent { continue }

    if loops[calf] is not none and loops[calf] == loops[parent] {
      reason = "{describe(calf, herd)} would be its own ancestor"
      refusals.push(Remark { line: fact.line, message: why_not(parent, reason, herd) })
    }
  }

  if refusals.is_empty() { panic("birth lines alone make no loop") }
  refusals
}

fn add(edit herd: Herd, fact: Fact, directory: Directory) {
  proved require directory.is_index_of(herd.animals, herd.animals.size)
  claim herd.has_records_of(old herd)
  claim succeeds == fact.statement.can_be_added(old herd)
  claim if succeeds { has_gained_just([fact], herd, old herd) }

  match fact.statement {
    :parent(calf_name, sex, parent_name) => {
      calf = directory.find(calf_name, :calf, herd.animals)
      parent = directory.find(parent_name, :parent(sex), herd.animals)
      herd.state_parent(calf, parent) catch objection {
        fail BadRow { message: why_not(parent, objection.reason, herd) }
      }
    }
    :semen(none) => herd.list_semen(none)
    :semen(some(bull)) => herd.list_semen(directory.find(bull, :parent(:male), herd.animals))
  }
}

fn why_not(parent: Id, reason: Str, herd: Herd) -> Text {
  "{describe(parent, herd)} can't be the {herd.animals[parent].sex.parent_role}: {reason}"
}

fn describe(id: Id, herd: Herd) -> Text {
  Wearer.recorded(id).describe(herd.animals, arrival_number)
}

// A bad file gives no pedigree, so its errors use the numbers of a run with no facts.
fn arrival_number(id: Id) -> Int { id + 1 }

// Which animals a name is looked for among.
type Role = calf | parent(Sex)

// Of the animals that have a name, the ones that it fits. A calf is only a purchase if no birth
// fits.
fn Role.narrow(self, named: [Id], animals: [Animal]) -> List<Id> {
  match self {
    :calf => {
      births = named.filter(id => animals[id].origin is :birth(_))
      if births.is_empty() { named } else { births }
    }
    :parent(sex) => named.filter(id => animals[id].sex == sex)
  }
}

type Directory { by_name: Map<Name, List<Id>> }

fn Directory.new(animals: [Animal]) -> Directory {
  claim result.is_index_of(animals, animals.size)

  var directory = Directory { by_name: Map() }
  for id, animal in animals {
    invariant directory.is_index_of(animals, id)

    directory.by_name.get_or_insert(Name { tag: animal.tag, date: animal.date }, []).push(id)
  }

  directory
}

fn Directory.find(self, name: Name, role: Role, animals: [Animal]) -> Id {
  proved require @is_index_of(animals, animals.size)
  claim every id: Id { (succeeds and result == id) == name.means(id, role, animals) }

  fitting = role.narrow(@by_name.get(name) else [], animals)
  prove every id: Id { fitting.has(id) == name.fits(id, role, animals) }
  prove fitting.all_distinct(id => id)
  if fitting is [id] { return id }
  prove if fitting.size > 1 {
    fitting[0] != fitting[1]
      and name.fits(fitting[0], role, animals)
      and name.fits(fitting[1], role, animals)
  }

  fault: Text = if not fitting.is_empty() {
    choice = Choice(fitting.map(id => Wearer.recorded(id)))
    "could mean {choice.describe(animals, arrival_number)}"
  } else if role is :parent(sex) {
    "fits no {sex.name}'s birth or purchase"
  } else {
    "fits no birth or purchase"
  }

  fail BadRow { message: "tag {name.tag} on {name.date} {fault}" }
}
