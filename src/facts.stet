// Adds what a facts file states to a herd. Its parts read the lines, find the animals that they
// name and report any loop of ancestors.
import graph { Graph }
import time { Date }
import ./herd { Herd }
import ./pedigree { Id }
import ./records { Animal, Sex, Tag }
import ./sheet { BadRow, BadSheet, Remark, Row }
import ./tags { Choice, Wearer }

part facts_reading, facts_names, facts_loops, facts_rules

// The tag and date of a birth or purchase line. Unlike a pedigree number, it never shifts.
data Name { tag: Tag, date: Date }

type Statement = parent(calf: Name, sex: Sex, parent: Name) | semen(bull: Name?)
data Fact { line: Int, statement: Statement }

// Fails with every bad line, whether it can't be read or the records rule it out.
pub fn add_file(edit herd: Herd, text: Str) {
  (facts, unreadable) = read_facts(text)
  remarks = unreadable + add_all(edit herd, facts)
  if not remarks.is_empty() { fail BadSheet { remarks: remarks.sorted_by(it => it.line) } }
}

// Returns a remark for each fact that's refused.
fn add_all(edit herd: Herd, facts: [Fact]) -> List<Remark> {
  claim herd.has_records_of(old herd)
  claim if can_all_be_added(facts, old herd) { has_gained_just(facts, herd, old herd) }
  claim result.is_empty()
    == (can_all_be_added(facts, old herd) and not pedigree.has_loop(herd.all_parents()))

  directory = Directory(herd.animals)
  var refusals = List<Remark>(), links = List<Link>()
  for at, fact in facts {
    invariant refusals.is_empty() == can_all_be_added(facts[..at], old herd)
    invariant if refusals.is_empty() { has_gained_just(facts[..at], herd, old herd) }

    prove if refusals.is_empty() and can_all_be_added(facts[..at + 1], old herd) {
      fact.statement.can_be_added(herd)
    } by {
      a_refusal_has_a_cause(facts, at, herd, old herd)
    }

    added = add(edit herd, fact, directory) catch bad {
      refusals.push(Remark { line: fact.line, message: bad.message })
      continue
    }

    if added is some(link) { links.push(link) }
  }

  // Any fact can make or break a loop, by changing what a birth line gives, so this comes last.
  if herd.has_loop() { refusals.append(refuse_loops(herd, links)) }
  refusals
}

// Returns the link that a sire or dam line makes, or none for a semen line.
fn add(edit herd: Herd, fact: Fact, directory: Directory) -> Link? {
  proved require directory.is_index_of(herd.animals, herd.animals.size)
  claim herd.has_records_of(old herd)
  claim succeeds == fact.statement.can_be_added(old herd)
  claim if succeeds { has_gained_just([fact], herd, old herd) }

  match fact.statement {
    :parent(calf_name, sex, parent_name) => {
      calf = directory.find(calf_name, :calf, herd.animals)
      parent = directory.find(parent_name, :parent(sex), herd.animals)
      herd.state_parent(calf, parent) catch objection {
        fail BadRow { message: why_not(parent, objection.reason, herd) }
      }

      return Link { line: fact.line, calf, parent }
    }
    :semen(none) => herd.list_semen(none)
    :semen(some(bull)) => herd.list_semen(directory.find(bull, :parent(:male), herd.animals))
  }

  none
}

fn why_not(parent: Id, reason: Str, herd: Herd) -> Text {
  "{describe(parent, herd)} can't be the {herd.animals[parent].sex.parent_role}: {reason}"
}

fn describe(id: Id, herd: Herd) -> Text {
  Wearer.recorded(id).describe(herd.animals, arrival_number)
}

// A bad file gives no pedigree, so its errors use the numbers of a run with no facts.
fn arrival_number(id: Id) -> Int { id + 1 }
