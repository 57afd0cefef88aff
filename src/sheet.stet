// Reads a CSV file that people keep by hand, and reports all of its bad lines at once.
import csv
import unicode

// Something to tell the user about a line of their file.
pub data Remark { line: Int, message: Text }

pub data BadRow { message: Text }
pub data BadSheet { remarks: List<Remark> }

pub type Row { pub readonly line: Int, columns: [Text], cells: [Text] }

// The cell without the spaces around it, or none if it's blank or missing.
pub fn Row.cell(self, column: Str) -> Str? {
  position = try @columns.find_where(name => name == column)
  cell = unicode.trim(try @cells.get(position))
  if cell.is_empty() { none } else { cell }
}

pub fn Row.required_cell(self, column: Str) -> Str {
  @cell(column) else fail BadRow { message: "{column} is missing" }
}

pub fn Row.bad_cell(self, column: Str, expected: Str) -> BadRow {
  BadRow { message: "{column} should be {expected}, not \"{@cell(column) else ""}\"" }
}

// Two stray quotes, such as ditto marks, make one cell of all that's between them. A real note can
// have line breaks too, so `could_be_row` judges the pieces between such a cell's commas and
// breaks.
pub fn Row.check_for_hidden_rows(self, could_be_row: fn([Str]) -> Bool) {
  for cell in @cells {
    if cell.has('\n')
        and could_be_row(cell.split_in(separators).map(piece => unicode.trim(piece))) {
      fail BadRow { message: "a quote mark seems to join this line to the rows below" }
    }
  }
}

const separators = ascii_set(",\n")

// Calls `handle` with each row below the header, and then fails if any of them was bad.
pub fn each_row(
  text: Str,
  required_columns: [Str],
  optional_columns: [Str],
  handle: fn(Row) fails BadRow,
) {
  var reader = csv.reader(text, ','), remarks = List<Remark>()
  {
    columns = read_header(edit reader, required_columns, optional_columns)
    while next_filled_row(edit reader) {
      {
        check_width(reader.row, columns.size)
        handle(Row { line: reader.line, columns, cells: reader.row })
      } catch bad {
        remarks.push(Remark { line: reader.line, message: bad.message })
      }
    }
  } catch csv.ParseError(broken) {
    remarks.push(Remark { line: broken.line, message: "{broken.kind.message()}" })
  }

  if not remarks.is_empty() { fail BadSheet { remarks } }
}

fn next_filled_row(edit reader: csv.Reader) -> Bool {
  while reader.next() {
    if reader.row.any(cell => not cell.is_blank()) { return true }
  }

  false
}

// Returns the name that the code has for each column, or a blank for one that isn't read.
fn read_header(
  edit reader: csv.Reader,
  required_columns: [Str],
  optional_columns: [Str],
) -> List<Text> {
  if not next_filled_row(edit reader) { fail bad_header(1, "is missing") }
  known = required_columns + optional_columns
  columns = reader.row.map(typed => {
    Text(known.first_where(name => column_key(name) == column_key(typed)) else "")
  })

  missing = required_columns.filter(wanted => not columns.any(name => name == wanted))
  if not missing.is_empty() { fail bad_header(reader.line, "lacks {missing.join(", ")}") }

  for wanted in known {
    if columns.count(name => name == wanted) > 1 {
      fail bad_header(reader.line, "has {wanted} twice")
    }
  }

  columns
}

// So that "Dam ID", "dam-id" and "DamID" are all dam_id. A pasted hyphen may be any kind of dash.
fn column_key(name: Str) -> Text {
  unicode.name_key(Text.from_chars(name.char_list().filter(c => {
    not (c.is_space() or c == '_' or unicode.category(c) is :dash_punctuation)
  })))
}

fn bad_header(line: Int, fault: Str) -> BadSheet {
  BadSheet { remarks: [Remark { line, message: "the header {fault}" }] }
}

fn check_width(cells: [Text], width: Size) {
  if cells.size > width and cells[width..].any(cell => not cell.is_blank()) {
    fail BadRow { message: "there are more cells than the header has" }
  }
}
