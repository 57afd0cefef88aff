// Turns results into the CSV and the warnings that the user reads.
import ./herd { Herd, Verdict }
import ./matings { Assessment, Mate }
import ./output { Output }
import ./pedigree { Id, Pedigree, number_in }
import ./records { Animal, Sex }
import ./sheet { Remark }
import ./tags { Choice }

part report_rules

pub type Report {
  pub readonly csv: Text,
  pub readonly warnings: List<Remark>,
  rows: ProofOnly<List<List<Text>>>,
}
  claim output.holds_rows(@csv, @rows)

fn Report.new(take file: Output, take warnings: List<Remark>) -> Report {
  claim result.rows == old file.rows

  rows = file.rows
  Report { csv: file.finish(), warnings, rows }
}

pub fn of_pedigree(herd: Herd) -> Report {
  claim is_pedigree_table(result.rows, herd.animals.size, herd.animals, herd.pedigree())

  ancestry = herd.pedigree()
  var file = Output()
  var warnings =
    herd.register.warnings.map(it => it.remark(herd.animals, id => ancestry.number(id)))
  file.add([
    "id", "sire_id", "dam_id", "sex", "first_tag", "last_tag", "origin", "date", "line", "note",
  ])
  for at, id in ancestry.order {
    // The header is followed by a row for each animal so far.
    invariant is_pedigree_table(file.rows, at, herd.animals, ancestry)

    animal = herd.animals[id]
    notes = notes_on_parents(herd, ancestry, id)
    for note in notes {
      if note.kind.is_warning {
        warnings.push(Remark { line: animal.line, message: note.message })
      }
    }

    file.add(pedigree_row(herd, ancestry, id, notes.map(it => it.message)))
  }

  warnings.sort_by(it => it.line)
  Report(file, warnings)
}

fn pedigree_row(herd: Herd, ancestry: Pedigree, id: Id, notes: [Text]) -> List<Text> {
  require id < herd.animals.size
  claim is_pedigree_row(result, id, herd.animals[id], ancestry)

  (animal, parents) = (herd.animals[id], ancestry.parents[id])
  [
    "{ancestry.number(id)}",
    "{ancestry.number(parents.sire)}",
    "{ancestry.number(parents.dam)}",
    animal.sex.letter,
    animal.tag,
    herd.register.latest_tag(id) else animal.tag,
    if animal.origin is :purchase { "purchase" } else { "birth" },
    "{animal.date}",
    "{animal.line}",
    notes.join("; "),
  ]
}

// What the pedigree says about one of a calf's parents.
data Note { kind: NoteKind, message: Text }

table NoteKind | is_warning: Bool {
  unresolved   | true
  stated       | false
  replaced     | true
}

fn notes_on_parents(herd: Herd, ancestry: Pedigree, id: Id) -> List<Note> {
  (sire_tag, dam_tag): (Str?, Str?) = match herd.animals[id].origin {
    :birth(birth) => (birth.sire, birth.dam)
    :purchase => (none, none)
  }

  [
    note_on_parent(herd, ancestry, id, :male, sire_tag),
    note_on_parent(herd, ancestry, id, :female, dam_tag),
  ].filter_map(note => note)
}

fn note_on_parent(herd: Herd, ancestry: Pedigree, calf: Id, sex: Sex, tag: Str?) -> Note? {
  verdict = herd.parent_by_tag(calf, sex)
  stated = herd.stated.get((calf, sex)) else return Note {
    kind: :unresolved,
    message: try why_unknown(herd, ancestry, sex, tag, verdict),
  }

  if verdict is :known(other) and other != stated {
    message = "{sex.parent_role} stated in place of animal {ancestry.number(other)}"
    return Note { kind: :replaced, message }
  }

  Note { kind: :stated, message: "{sex.parent_role} stated" }
}

pub fn of_matings(herd: Herd, assessments: [Assessment]) -> Report {
  claim is_matings_table(result.rows, assessments, herd.pedigree())

  var file = Output(), warnings = List<Remark>()
  file.add(["sire", "dam", "sire_id", "dam_id", "inbreeding", "percent", "note"])
  ancestry = herd.pedigree()
  gaps = latest_gaps(herd, ancestry)
  for at, assessment in assessments {
    invariant is_matings_table(file.rows, assessments[..at], ancestry)

    Assessment { proposal, sire, dam, .. } = assessment
    notes = [
      why_unidentified(herd, ancestry, :male, proposal.sire, sire),
      why_unidentified(herd, ancestry, :female, proposal.dam, dam),
      note_on_gap(gaps, sire, dam),
    ].filter_map(note => note)
    warnings.append(notes.map(message => Remark { line: proposal.line, message }))
    file.add(mating_row(assessment, ancestry, notes))
  }

  Report(file, warnings)
}

fn mating_row(assessment: Assessment, ancestry: Pedigree, notes: [Text]) -> List<Text> {
  claim is_mating_row(result, assessment, ancestry)

  Assessment { proposal, sire, dam, coefficient } = assessment
  [
    proposal.sire.tag,
    proposal.dam.tag,
    "{ancestry.number(sire.id())}",
    "{ancestry.number(dam.id())}",
    coefficient?.text() else "",
    coefficient?.rounded_percent() else "",
    notes.join("; "),
  ]
}

fn why_unidentified(
  herd: Herd,
  ancestry: Pedigree,
  sex: Sex,
  mate: Mate,
  verdict: Verdict,
) -> Text? {
  if verdict is not :nobody { return why_unknown(herd, ancestry, sex, mate.tag, verdict) }
  number = mate.number else return "{sex.parent_role} tag {mate.tag} fits no available {sex.name}"
  "animal {number} isn't a {sex.name} that has worn tag {mate.tag}"
}

// For each animal, the highest number among itself and its ancestors that has an unresolved parent
// tag.
fn latest_gaps(herd: Herd, ancestry: Pedigree) -> List<Int?> {
  var gaps = List<Int?>.filled(ancestry.order.size, none)
  for id in ancestry.order {
    parents = ancestry.parents[id]
    inherited = [parents.sire, parents.dam].filter_map(parent => gaps[try parent]).max()
    is_gap = notes_on_parents(herd, ancestry, id).any(it => it.kind == :unresolved)
    gaps[id] = if is_gap { ancestry.number(id) } else { inherited }
  }

  gaps
}

// Without this, a bull mated to what may be his own daughter would get a reassuring 0.
fn note_on_gap(gaps: [Int?], sire: Verdict, dam: Verdict) -> Text? {
  gap = try [try sire.id(), try dam.id()].filter_map(id => gaps[id]).max()
  "could be higher: a parent tag of animal {gap} is unresolved"
}

// Returns none if the parent is known, or if no tag was given.
fn why_unknown(herd: Herd, ancestry: Pedigree, sex: Sex, tag: Str?, verdict: Verdict) -> Text? {
  reason: Text = match verdict {
    :known(_) | :not_given => return none
    :nobody => "fits no {sex.name} at the time"
    :uncertain(wearers) =>
      "could mean {Choice(wearers).describe(herd.animals, id => ancestry.number(id))}"
    :conceived_elsewhere => "may be another herd's, as the dam may have been bought in calf"
  }

  "{sex.parent_role} tag {try tag} {reason}"
}
