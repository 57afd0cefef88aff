// A CSV file that's being written, with a record for proofs of the rows that went in.
import csv

pub type Output { writer: csv.Writer, pub readonly rows: ProofOnly<List<List<Text>>> }
  claim @writer.escapes_formulas() and @writer.separator_byte() == ','
  claim holds_rows(@writer.pending_text(), @rows)

// Whether a CSV reader finds just these rows, once it has removed any ' that guards a formula.
pub spec fn holds_rows(text: [u8], rows: [List<Text>]) -> Bool {
  csv.is_written_table(text, rows, ',', true)
}

pub fn Output.new() -> Output {
  claim result.rows.size == 0

  Output { writer: csv.Writer.for_people(',', line_ending: :lf), rows: proof_only([]) }
}

pub fn Output.add(edit self, row: List<Text>) {
  proved require row.size > 0
  claim @rows == old @rows + [row]

  @writer.write_row(row)
  @rows = proof_only(@rows + [row])
  proof csv.written_table_grows(
    @writer.pending_text(),
    (old @writer).pending_text(),
    @rows,
    @rows.size - 1,
    @writer,
  )
}

pub fn Output.finish(take self) -> Text {
  claim holds_rows(result, old @rows)

  var writer = take @writer
  writer.take_text()
}
