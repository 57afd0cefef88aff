// What the cells that users compute with have to say, as the claims on the reports state it.
part of report

spec fn is_pedigree_table(rows: [List<Text>], animals: [Animal], parents: [Parents]) -> Bool {
  rows.size == animals.size + 1
    and parents.size == animals.size
    and rows[0].size == 10
    and rows[0][..5] == ["id", "sire_id", "dam_id", "sex", "first_tag"]
    and rows[0][8] == "line"
    and every id, animal in animals { is_pedigree_row(rows[id + 1], id, animal, parents[id]) }
}

spec fn is_pedigree_row(row: [Text], id: Int, animal: Animal, parents: Parents) -> Bool {
  row.size == 10
    and row[0] == signed_decimal(id + 1)
    and is_number_of(row[1], parents.sire)
    and is_number_of(row[2], parents.dam)
    and row[3] == (if animal.sex == :male { "M" } else { "F" })
    and row[4] == animal.tag
    and row[8] == signed_decimal(animal.line)
}

spec fn is_matings_table(rows: [List<Text>], assessments: [Assessment]) -> Bool {
  rows.size == assessments.size + 1
    and rows[0].size == 7
    and rows[0][..5] == ["sire", "dam", "sire_id", "dam_id", "inbreeding"]
    and every at, assessment in assessments { is_mating_row(rows[at + 1], assessment) }
}

spec fn is_mating_row(row: [Text], assessment: Assessment) -> Bool {
  row.size == 7
    and row[0] == assessment.proposal.sire.tag
    and row[1] == assessment.proposal.dam.tag
    and is_number_of(row[2], assessment.sire.id())
    and is_number_of(row[3], assessment.dam.id())
    and row[4] == if assessment.coefficient is some(value) { value.ratio().spelling() } else { "" }
}

// Animals are numbered from 1, so that 0, which stands for an unknown one, is nobody's number.
spec fn is_number_of(cell: Str, animal: Id?) -> Bool {
  cell == signed_decimal(if animal is some(id) { id + 1 } else { 0 })
}
