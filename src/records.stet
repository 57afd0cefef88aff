// The lines of a records file, as they were written.
import time { Date }
import unicode
import ./sheet { BadRow, Row }

// The text on an ear tag, in capitals.
pub type Tag = Text

// An untagged animal can be entered under one of these words, but as a parent they name nobody.
pub fn means_unknown(tag: Str) -> Bool { tag is "?" | "0" | "-" | "NA" | "UNKNOWN" }

pub type ParentTag = Tag where not means_unknown(it)

pub table Sex | letter: Str | parent_role: Str {
  male        | "M"         | "sire"
  female      | "F"         | "dam"
}

// How a cow was bred. `ai` is artificial insemination.
pub type Service = natural | ai | not_stated

// A bought animal has no parent tags, because any that came with it belong to another herd.
pub type Origin = purchase | birth(Birth)
pub data Birth { sire: ParentTag?, dam: ParentTag?, service: Service }

// A birth or purchase line. Each is one animal.
pub data Animal { line: Int, date: Date, tag: Tag, sex: Sex, origin: Origin }

pub type ChangeKind = retag(new_tag: Tag) | sale | death

// A line on which an animal stops wearing a tag.
pub data Change {
  line: Int,
  date: Date,
  tag: Tag,
  sex: Sex?,
  kind: ChangeKind,
  repeats: Int? = none,  // The first line that says just the same, if that's one above.
}

pub data Records { animals: List<Animal> = [], changes: List<Change> = [] }

// Any bad line fails the whole file. Skipping it could hide one of the animals that wore a tag,
// and so make another look certain.
pub fn parse(text: Str) -> Records {
  var records = Records {}
  required = ["date", "event", "tag", "sex", "sire", "dam"]
  sheet.each_row(text, required, ["service", "new_tag"], row => records.add(row))
  mark_repeats(edit records.changes)
  records
}

fn mark_repeats(edit changes: List<Change>) {
  var first_lines = Map<(Date, Tag, Sex?, ChangeKind), Int>()
  for edit it in changes {
    first = first_lines.get_or_insert((it.date, it.tag, it.sex, it.kind), it.line)
    if first < it.line { it.repeats = first }
  }
}

type Event = birth | purchase | retag | sale | death

fn Records.add(edit self, row: Row) {
  row.check_for_hidden_rows(pieces => {
    pieces.any(it => Date.parse(it) is not none)
      and pieces.any(it => Event.from_name(it.lower_ascii()) is not none)
  })

  event = Event.from_name(row.required_cell("event").lower_ascii())
    else fail row.bad_cell("event", "birth, purchase, retag, sale or death")
  if event != :retag and row.cell("new_tag") is not none {
    fail BadRow { message: "only a retag line can have a new_tag" }
  }

  match event {
    :birth => @animals.push(read_animal(row, :birth(read_birth(row))))
    :purchase => @animals.push(read_animal(row, :purchase))
    :retag => @changes.push(read_change(row, :retag(required_tag(row, "new_tag"))))
    :sale => @changes.push(read_change(row, :sale))
    :death => @changes.push(read_change(row, :death))
  }
}

fn read_animal(row: Row, take origin: Origin) -> Animal {
  sex = read_sex(row) else fail BadRow { message: "sex is missing" }
  Animal {
    line: row.line,
    date: read_date(row, "date"),
    tag: required_tag(row, "tag"),
    sex,
    origin,
  }
}

fn read_birth(row: Row) -> Birth {
  (sire, dam) = (read_parent_tag(row, "sire"), read_parent_tag(row, "dam"))
  Birth { sire, dam, service: read_service(row) }
}

fn read_change(row: Row, take kind: ChangeKind) -> Change {
  (sex, date, tag) = (read_sex(row), read_date(row, "date"), required_tag(row, "tag"))
  Change { line: row.line, date, tag, sex, kind }
}

pub fn read_date(row: Row, column: Str) -> Date {
  Date.parse(row.required_cell(column)) else fail row.bad_cell(column, "a real day as YYYY-MM-DD")
}

pub fn read_parent_tag(row: Row, column: Str) -> ParentTag? {
  tag = try read_tag(row, column)
  if means_unknown(tag) { none } else { tag }
}

fn read_tag(row: Row, column: Str) -> Tag? {
  tag = try row.cell(column)
  if tag.chars.any(c => c == '\n' or c.is_unsafe_to_print()) {
    fail BadRow { message: "{column} has a control character in it" }
  }

  printed = as_printed(tag)
  if printed.is_empty() { none } else { printed }
}

// Two spellings that differ only in what nobody can see have to be one tag.
fn as_printed(tag: Str) -> Tag {
  visible = Text.from_chars(tag.char_list().filter(c => not unicode.is_default_ignorable(c)))
  unicode.nfc(unicode.upper(unicode.words(visible).join(" ")))
}

pub fn required_tag(row: Row, column: Str) -> Tag {
  read_tag(row, column) else fail BadRow { message: "{column} is missing" }
}

fn read_sex(row: Row) -> Sex? {
  match (try row.cell("sex")).lower_ascii() {
    "m" | "male" => :male
    "f" | "female" => :female
    else => fail row.bad_cell("sex", "M or F")
  }
}

pub fn read_service(row: Row) -> Service {
  word = row.cell("service") else return :not_stated
  match word.lower_ascii() {
    "natural" => :natural
    "ai" => :ai
    else => fail row.bad_cell("service", "natural, ai or blank")
  }
}
