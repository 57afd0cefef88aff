// Turns results into the CSV and the warnings that the user reads.
import csv
import ./herd { Herd, Verdict }
import ./matings { Assessment, Mate }
import ./pedigree { Id, number }
import ./records { Animal, Sex }
import ./sheet { Remark }
import ./tags

pub data Report { csv: Text, warnings: List<Remark> }

pub fn of_pedigree(herd: Herd) -> Report {
  var writer = csv.Writer.for_people(',', line_ending: :lf), warnings = copy herd.register.warnings
  writer.write_row([
    "id", "sire_id", "dam_id", "sex", "first_tag", "last_tag", "origin", "date", "line", "note",
  ])
  for id, parents in herd.pedigree().parents {
    animal = herd.animals[id]
    notes = notes_on_parents(herd, animal)
    warnings.append(notes.map(message => Remark { line: animal.line, message }))
    writer.write_row([
      "{number(id)}",
      "{number(parents.sire)}",
      "{number(parents.dam)}",
      animal.sex.letter,
      animal.tag,
      herd.register.latest_new_tag(id) else animal.tag,
      if animal.origin is :purchase { "purchase" } else { "birth" },
      "{animal.date}",
      "{animal.line}",
      notes.join("; "),
    ])
  }

  warnings.sort_by(it => it.line)
  Report { csv: writer.take_text(), warnings }
}

fn notes_on_parents(herd: Herd, animal: Animal) -> List<Text> {
  :birth(birth) = animal.origin else return []
  [
    why_unknown(herd, :male, birth.sire, herd.sire_of(animal)),
    why_unknown(herd, :female, birth.dam, herd.dam_of(animal)),
  ].filter_map(note => note)
}

pub fn of_matings(herd: Herd, assessments: [Assessment]) -> Report {
  var writer = csv.Writer.for_people(',', line_ending: :lf), warnings = List<Remark>()
  writer.write_row(["sire", "dam", "sire_id", "dam_id", "inbreeding", "percent", "note"])
  gaps = latest_gaps(herd)
  for Assessment { proposal, sire, dam, coefficient } in assessments {
    notes = [
      why_unidentified(herd, :male, proposal.sire, sire),
      why_unidentified(herd, :female, proposal.dam, dam),
      note_on_gap(gaps, sire, dam),
    ].filter_map(note => note)
    warnings.append(notes.map(message => Remark { line: proposal.line, message }))
    writer.write_row([
      proposal.sire.tag,
      proposal.dam.tag,
      "{number(sire.id())}",
      "{number(dam.id())}",
      coefficient?.text() else "",
      coefficient?.rounded_percent() else "",
      notes.join("; "),
    ])
  }

  Report { csv: writer.take_text(), warnings }
}

fn why_unidentified(herd: Herd, sex: Sex, mate: Mate, verdict: Verdict) -> Text? {
  if verdict is not :nobody { return why_unknown(herd, sex, mate.tag, verdict) }
  if mate.id is none {
    return "{sex.parent_role} tag {mate.tag} fits no available {sex.name}"
  }

  "animal {number(mate.id)} isn't a {sex.name} that has worn tag {mate.tag}"
}

// For each animal, the latest of itself and its ancestors that has an unresolved parent tag.
fn latest_gaps(herd: Herd) -> List<Id?> {
  var gaps = List<Id?>()
  for id, parents in herd.pedigree().parents {
    inherited = [parents.sire, parents.dam].filter_map(parent => gaps[try parent]).max()
    gaps.push(if notes_on_parents(herd, herd.animals[id]).is_empty() { inherited } else { id })
  }

  gaps
}

// Without this, a bull mated to what may be his own daughter would get a reassuring 0.
fn note_on_gap(gaps: [Id?], sire: Verdict, dam: Verdict) -> Text? {
  gap = try [try sire.id(), try dam.id()].filter_map(id => gaps[id]).max()
  "could be higher: a parent tag of animal {number(gap)} is unresolved"
}

// Returns none if the parent is known, or if no tag was given.
fn why_unknown(herd: Herd, sex: Sex, tag: Str?, verdict: Verdict) -> Text? {
  reason: Text = match verdict {
    :known(_) | :not_given => return none
    :nobody => "fits no {sex.name} at the time"
    :uncertain(wearers) => "could mean {tags.describe_choice(wearers, herd.animals)}"
    :conceived_elsewhere => "may be another herd's, as the dam may have been bought in calf"
  }

  "{sex.parent_role} tag {try tag} {reason}"
}
