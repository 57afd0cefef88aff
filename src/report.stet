// Turns results into the CSV and the warnings that the user reads.
import ./herd { Verdict }
import ./herdbook { Herdbook }
import ./matings { Assessment, Mate }
import ./output { Output }
import ./pedigree { Id, Pedigree, number_in }
import ./records { Animal, Sex }
import ./sheet { Remark }
import ./tags { Choice }

part report_rules

pub type Report {
  pub readonly csv: Text,
  pub readonly warnings: List<Remark>,
  rows: ProofOnly<List<List<Text>>>,
}
  claim output.holds_rows(@csv, @rows)

fn Report.new(take file: Output, take warnings: List<Remark>) -> Report {
  claim result.rows == old file.rows

  rows = file.rows
  Report { csv: file.finish(), warnings, rows }
}

pub fn of_pedigree(book: Herdbook) -> Report {
  claim is_pedigree_table(result.rows, book.herd.animals.size, book.herd.animals, book.pedigree)

  var file = Output()
  var warnings =
    book.herd.register.warnings.map(it => it.remark(book.herd.animals, id => book.number(id)))
  file.add([
    "id", "sire_id", "dam_id", "sex", "first_tag", "last_tag", "origin", "date", "line", "note",
  ])
  for at, id in book.pedigree.order {
    // The header is followed by a row for each animal so far.
    invariant is_pedigree_table(file.rows, at, book.herd.animals, book.pedigree)

    animal = book.herd.animals[id]
    notes = notes_on_parents(book, id)
    for note in notes {
      if note.is_warning {
        warnings.push(Remark { line: animal.line, message: note.message })
      }
    }

    file.add(pedigree_row(book, id, notes.map(it => it.message)))
  }

  warnings.sort_by(it => it.line)
  Report(file, warnings)
}

fn pedigree_row(book: Herdbook, id: Id, notes: [Text]) -> List<Text> {
  require id < book.herd.animals.size
  claim is_pedigree_row(result, id, book.herd.animals[id], book.pedigree)

  (animal, parents) = (book.herd.animals[id], book.pedigree.parents[id])
  [
    "{book.number(id)}",
    "{book.number(parents.sire)}",
    "{book.number(parents.dam)}",
    animal.sex.letter,
    animal.tag,
    book.herd.register.latest_tag(id) else animal.tag,
    if animal.origin is :purchase { "purchase" } else { "birth" },
    "{animal.date}",
    "{animal.line}",
    notes.join("; "),
  ]
}

// What the pedigree says about one of a calf's parents.
data Note { message: Text, is_warning: Bool }

fn notes_on_parents(book: Herdbook, id: Id) -> List<Note> {
  (sire_tag, dam_tag): (Str?, Str?) = match book.herd.animals[id].origin {
    :birth(birth) => (birth.sire, birth.dam)
    :purchase => (none, none)
  }

  [
    note_on_parent(book, id, :male, sire_tag),
    note_on_parent(book, id, :female, dam_tag),
  ].filter_map(note => note)
}

fn note_on_parent(book: Herdbook, calf: Id, sex: Sex, tag: Str?) -> Note? {
  verdict = book.herd.parent_by_tag(calf, sex)
  stated = book.herd.stated.get((calf, sex))
    else return Note { message: try why_unknown(book, sex, tag, verdict), is_warning: true }
  if verdict is :known(other) and other != stated {
    message = "{sex.parent_role} stated in place of animal {book.number(other)}"
    return Note { message, is_warning: true }
  }

  Note { message: "{sex.parent_role} stated", is_warning: false }
}

pub fn of_matings(book: Herdbook, assessments: [Assessment]) -> Report {
  claim is_matings_table(result.rows, assessments, book.pedigree)

  var file = Output(), warnings = List<Remark>()
  file.add(["sire", "dam", "sire_id", "dam_id", "inbreeding", "percent", "note"])
  gaps = latest_gaps(book)
  for at, assessment in assessments {
    invariant is_matings_table(file.rows, assessments[..at], book.pedigree)

    Assessment { proposal, sire, dam, .. } = assessment
    notes = [
      why_unidentified(book, :male, proposal.sire, sire),
      why_unidentified(book, :female, proposal.dam, dam),
      note_on_gap(gaps, sire, dam),
    ].filter_map(note => note)
    warnings.append(notes.map(message => Remark { line: proposal.line, message }))
    file.add(mating_row(book, assessment, notes))
  }

  Report(file, warnings)
}

fn mating_row(book: Herdbook, assessment: Assessment, notes: [Text]) -> List<Text> {
  claim is_mating_row(result, assessment, book.pedigree)

  Assessment { proposal, sire, dam, coefficient } = assessment
  [
    proposal.sire.tag,
    proposal.dam.tag,
    "{book.number(sire.id())}",
    "{book.number(dam.id())}",
    coefficient?.text() else "",
    coefficient?.rounded_percent() else "",
    notes.join("; "),
  ]
}

fn why_unidentified(book: Herdbook, sex: Sex, mate: Mate, verdict: Verdict) -> Text? {
  if verdict is not :nobody { return why_unknown(book, sex, mate.tag, verdict) }
  number = mate.number else return "{sex.parent_role} tag {mate.tag} fits no available {sex.name}"
  "animal {number} isn't a {sex.name} that has worn tag {mate.tag}"
}

// For each animal, the highest number among itself and its ancestors that has an unresolved parent
// tag.
fn latest_gaps(book: Herdbook) -> List<Int?> {
  var gaps = List<Int?>.filled(book.pedigree.order.size, none)
  for id in book.pedigree.order {
    parents = book.pedigree.parents[id]
    inherited = [parents.sire, parents.dam].filter_map(parent => gaps[try parent]).max()
    gaps[id] = if book.has_unresolved_tag(id) { book.number(id) } else { inherited }
  }

  gaps
}

// Without this, a bull mated to what may be his own daughter would get a reassuring 0.
fn note_on_gap(gaps: [Int?], sire: Verdict, dam: Verdict) -> Text? {
  gap = try [try sire.id(), try dam.id()].filter_map(id => gaps[id]).max()
  "could be higher: a parent tag of animal {gap} is unresolved"
}

// Returns none if the parent is known, or if no tag was given.
fn why_unknown(book: Herdbook, sex: Sex, tag: Str?, verdict: Verdict) -> Text? {
  reason: Text = match verdict {
    :known(_) | :not_given => return none
    :nobody => "fits no {sex.name} at the time"
    :uncertain(wearers) =>
      "could mean {Choice(wearers).describe(book.herd.animals, id => book.number(id))}"
    :conceived_elsewhere => "may be another herd's, as the dam may have been bought in calf"
  }

  "{sex.parent_role} tag {try tag} {reason}"
}
