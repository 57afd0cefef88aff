// Reads the lines of a facts file, as they were written.
part of facts

// Returns the facts that can be read, and a remark for each line that can't.
fn read_facts(text: Str) -> (List<Fact>, List<Remark>) {
  var facts = List<Fact>()
  sheet.each_row(text, ["fact", "tag", "date"], ["parent_tag", "parent_date"], row => {
    facts.push(Fact { line: row.line, statement: read_statement(row) })
  }) catch bad {
    return (facts, bad.remarks)
  }

  (facts, [])
}

type Kind = sire | dam | semen

fn read_statement(row: Row) -> Statement {
  row.check_for_hidden_rows(pieces => {
    kinds = pieces.filter_map(it => Kind.from_name(it.lower_ascii()))
    kinds.has(:semen) or (not kinds.is_empty() and pieces.any(it => Date.parse(it) is not none))
  })

  kind = Kind.from_name(row.required_cell("fact").lower_ascii())
    else fail row.bad_cell("fact", "sire, dam or semen")
  match kind {
    :sire => read_parentage(row, :male)
    :dam => read_parentage(row, :female)
    :semen => read_semen(row)
  }
}

fn read_parentage(row: Row, sex: Sex) -> Statement {
  :parent(read_name(row, "tag", "date"), sex, read_name(row, "parent_tag", "parent_date"))
}

fn read_semen(row: Row) -> Statement {
  if row.cell("parent_tag") is not none or row.cell("parent_date") is not none {
    fail BadRow { message: "a semen line can't have a parent" }
  }

  if row.cell("tag") is none and row.cell("date") is none { return :semen(none) }
  :semen(read_name(row, "tag", "date"))
}

fn read_name(row: Row, tag_column: Str, date_column: Str) -> Name {
  Name { tag: records.required_tag(row, tag_column), date: records.read_date(row, date_column) }
}
