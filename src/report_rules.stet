// What the cells that users compute with have to say, as the claims on the reports state it.
part of report

// The table's first `count` animals.
spec fn is_pedigree_table(
  rows: [List<Text>],
  count: Int,
  animals: [Animal],
  ancestry: Pedigree,
) -> Bool {
  0 <= count <= animals.size
    and rows.size == count + 1
    and ancestry.order.size == animals.size
    and rows[0].size == 10
    and rows[0][..5] == ["id", "sire_id", "dam_id", "sex", "first_tag"]
    and rows[0][8] == "line"
    and every at, id in ancestry.order[..count] {
      animals.get(id) is some(animal) and is_pedigree_row(rows[at + 1], id, animal, ancestry)
    }
}

spec fn is_pedigree_row(row: [Text], id: Id, animal: Animal, ancestry: Pedigree) -> Bool {
  parents = ancestry.parents.get(id) else return false
  row.size == 10
    and is_number_of(row[0], id, ancestry)
    and is_number_of(row[1], parents.sire, ancestry)
    and is_number_of(row[2], parents.dam, ancestry)
    and row[3] == (if animal.sex == :male { "M" } else { "F" })
    and row[4] == animal.tag
    and row[8] == signed_decimal(animal.line)
}

spec fn is_matings_table(
  rows: [List<Text>],
  assessments: [Assessment],
  ancestry: Pedigree,
) -> Bool {
  rows.size == assessments.size + 1
    and rows[0].size == 7
    and rows[0][..5] == ["sire", "dam", "sire_id", "dam_id", "inbreeding"]
    and every at, assessment in assessments { is_mating_row(rows[at + 1], assessment, ancestry) }
}

spec fn is_mating_row(row: [Text], assessment: Assessment, ancestry: Pedigree) -> Bool {
  row.size == 7
    and row[0] == assessment.proposal.sire.tag
    and row[1] == assessment.proposal.dam.tag
    and is_number_of(row[2], assessment.sire.id(), ancestry)
    and is_number_of(row[3], assessment.dam.id(), ancestry)
    and row[4] == if assessment.coefficient is some(value) { value.ratio().spelling() } else { "" }
}

// Animals are numbered from 1, so that 0, which stands for an unknown one, is nobody's number.
spec fn is_number_of(cell: Str, animal: Id?, ancestry: Pedigree) -> Bool {
  cell == signed_decimal(number_in(ancestry.numbers, animal))
}
