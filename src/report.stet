// Turns results into the CSV and the warnings that the user reads.
import ./herd { Herd, Verdict }
import ./matings { Assessment, Mate }
import ./output { Output }
import ./pedigree { Id, Parents, number }
import ./records { Animal, Sex }
import ./sheet { Remark }
import ./tags { Choice }

part report_rules

pub type Report {
  pub readonly csv: Text,
  pub readonly warnings: List<Remark>,
  rows: ProofOnly<List<List<Text>>>,
}
  claim output.holds_rows(@csv, @rows)

fn Report.new(take file: Output, take warnings: List<Remark>) -> Report {
  claim result.rows == old file.rows

  rows = file.rows
  Report { csv: file.finish(), warnings, rows }
}

pub fn of_pedigree(herd: Herd) -> Report {
  claim is_pedigree_table(result.rows, herd.animals, herd.pedigree().parents)

  var file = Output()
  var warnings = herd.register.warnings.map(it => it.remark(herd.animals, id => number(id)))
  file.add([
    "id", "sire_id", "dam_id", "sex", "first_tag", "last_tag", "origin", "date", "line", "note",
  ])
  ancestry = herd.pedigree()
  for id, parents in ancestry.parents {
    animal = herd.animals[id]
    notes = notes_on_parents(herd, id)
    for note in notes {
      if note.kind.is_warning {
        warnings.push(Remark { line: animal.line, message: note.message })
      }
    }

    file.add(pedigree_row(herd, id, parents, notes.map(it => it.message)))
  }

  warnings.sort_by(it => it.line)
  Report(file, warnings)
}

fn pedigree_row(herd: Herd, id: Id, parents: Parents, notes: [Text]) -> List<Text> {
  require id < herd.animals.size
  claim is_pedigree_row(result, id, herd.animals[id], parents)

  animal = herd.animals[id]
  [
    "{number(id)}",
    "{number(parents.sire)}",
    "{number(parents.dam)}",
    animal.sex.letter,
    animal.tag,
    herd.register.latest_tag(id) else animal.tag,
    if animal.origin is :purchase { "purchase" } else { "birth" },
    "{animal.date}",
    "{animal.line}",
    notes.join("; "),
  ]
}

// What the pedigree says about one of a calf's parents.
data Note { kind: NoteKind, message: Text }

table NoteKind | is_warning: Bool {
  unresolved   | true
  stated       | false
  replaced     | true
}

fn notes_on_parents(herd: Herd, id: Id) -> List<Note> {
  :birth(birth) = herd.animals[id].origin else return []
  [
    note_on_parent(herd, id, :male, birth.sire),
    note_on_parent(herd, id, :female, birth.dam),
  ].filter_map(note => note)
}

fn note_on_parent(herd: Herd, calf: Id, sex: Sex, tag: Str?) -> Note? {
  verdict = herd.parent_by_tag(calf, sex)
  stated = herd.stated.get((calf, sex))
    else return Note { kind: :unresolved, message: try why_unknown(herd, sex, tag, verdict) }
  if verdict is :known(other) and other != stated {
    message = "{sex.parent_role} stated in place of animal {number(other)}"
    return Note { kind: :replaced, message }
  }

  Note { kind: :stated, message: "{sex.parent_role} stated" }
}

pub fn of_matings(herd: Herd, assessments: [Assessment]) -> Report {
  claim is_matings_table(result.rows, assessments)

  var file = Output(), warnings = List<Remark>()
  file.add(["sire", "dam", "sire_id", "dam_id", "inbreeding", "percent", "note"])
  gaps = latest_gaps(herd)
  for at, assessment in assessments {
    invariant is_matings_table(file.rows, assessments[..at])

    Assessment { proposal, sire, dam, .. } = assessment
    notes = [
      why_unidentified(herd, :male, proposal.sire, sire),
      why_unidentified(herd, :female, proposal.dam, dam),
      note_on_gap(gaps, sire, dam),
    ].filter_map(note => note)
    warnings.append(notes.map(message => Remark { line: proposal.line, message }))
    file.add(mating_row(assessment, notes))
  }

  Report(file, warnings)
}

fn mating_row(assessment: Assessment, notes: [Text]) -> List<Text> {
  claim is_mating_row(result, assessment)

  Assessment { proposal, sire, dam, coefficient } = assessment
  [
    proposal.sire.tag,
    proposal.dam.tag,
    "{number(sire.id())}",
    "{number(dam.id())}",
    coefficient?.text() else "",
    coefficient?.rounded_percent() else "",
    notes.join("; "),
  ]
}

fn why_unidentified(herd: Herd, sex: Sex, mate: Mate, verdict: Verdict) -> Text? {
  if verdict is not :nobody { return why_unknown(herd, sex, mate.tag, verdict) }
  if mate.id is none {
    return "{sex.parent_role} tag {mate.tag} fits no available {sex.name}"
  }

  "animal {number(mate.id)} isn't a {sex.name} that has worn tag {mate.tag}"
}

// For each animal, the latest of itself and its ancestors that has an unresolved parent tag.
fn latest_gaps(herd: Herd) -> List<Id?> {
  var gaps = List<Id?>()
  for id, parents in herd.pedigree().parents {
    inherited = [parents.sire, parents.dam].filter_map(parent => gaps[try parent]).max()
    is_gap = notes_on_parents(herd, id).any(it => it.kind == :unresolved)
    gaps.push(if is_gap { id } else { inherited })
  }

  gaps
}

// Without this, a bull mated to what may be his own daughter would get a reassuring 0.
fn note_on_gap(gaps: [Id?], sire: Verdict, dam: Verdict) -> Text? {
  gap = try [try sire.id(), try dam.id()].filter_map(id => gaps[id]).max()
  "could be higher: a parent tag of animal {number(gap)} is unresolved"
}

// Returns none if the parent is known, or if no tag was given.
fn why_unknown(herd: Herd, sex: Sex, tag: Str?, verdict: Verdict) -> Text? {
  reason: Text = match verdict {
    :known(_) | :not_given => return none
    :nobody => "fits no {sex.name} at the time"
    :uncertain(wearers) => "could mean {Choice(wearers).describe(herd.animals, id => number(id))}"
    :conceived_elsewhere => "may be another herd's, as the dam may have been bought in calf"
  }

  "{sex.parent_role} tag {try tag} {reason}"
}
