import random
import ./helpers { faults_in }

fn tags_in(text: Str) -> List<Text> {
  var tags = List<Text>()
  each_row(text, ["tag"], [], row => tags.push(row.required_cell("tag")))
  tags
}

test "a spreadsheet's export is read" {
  expect tags_in("\u{feff}Name, TAG ,,\r\n\"Bess, red\", 7 ,,\r\n,,,\r\n\r\nMo,8\r\n") == ["7", "8"]
}

test "a header has to name each required column once" {
  expect faults_in("", tags_in) == ["1: the header is missing"]
  expect faults_in("name\nBess", tags_in) == ["1: the header lacks tag"]
  expect faults_in("tag,Tag\n1,2", tags_in) == ["1: the header has tag twice"]
}

test "every bad line is reported" {
  expect faults_in("name,tag\nBess\nMo,8\nJo,9,10\n\"Flo,11", tags_in) == [
    "2: tag is missing",
    "4: there are more cells than the header has",
    "5: a quote isn't closed",
  ]
}

// What may be typed or pasted between two letters. A word processor makes the last two of a hyphen.
const gaps: List<Text> = ["", "", " ", "-", "_", " - ", "__", "\u{a0}", "\u{2011}", "\u{2013}"]

// The letters in any case, with any gap before, between and after them.
fn respell(letters: Str, seed: u64) -> Text {
  var rng = random.new(seed), name = copy gaps[rng.below(gaps.size)]
  for at in 0..letters.size {
    letter = letters[at..at + 1]
    name.add(if rng.below(2) == 0 { letter.upper_ascii() } else { letter })
    name.add(gaps[rng.below(gaps.size)])
  }

  name
}

fn ids_under(header: Str) -> List<Text> {
  var ids = List<Text>()
  each_row("{header}\n7,8", ["tag"], ["dam_id"], row => {
    ids.push("{row.required_cell("tag")} {row.cell("dam_id") else "none"}")
  }) catch bad {
    return bad.remarks.map(it => it.message)
  }

  ids
}

test "a column is known by its letters, however they're spaced" (one: u64, other: u64) {
  (tag, id) = (respell("tag", one), respell("damid", one))
  expect ids_under("{tag},{id}") == ["7 8"]
  expect ids_under("{tag},{id},{respell("damid", other)}") == ["the header has dam_id twice"]
  expect ids_under("{tag},{respell("tag", other)}") == ["the header has tag twice"]

  unread = each("damno", "dam", "id", "damids", "dam.id", "")
  expect ids_under("{tag},{respell(unread, one)},{respell(unread, other)}") == ["7 none"]
}
