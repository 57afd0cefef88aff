fn tags_in(text: Str) -> List<Text> {
  var tags = List<Text>()
  each_row(text, ["tag"], [], row => tags.push(row.required_cell("tag")))
  tags
}

fn faults_in(text: Str) -> List<Text> {
  _ = tags_in(text) catch bad { return bad.remarks.map(it => "{it.line}: {it.message}") }
  []
}

test "a spreadsheet's export is read" {
  expect tags_in("\u{feff}Name, TAG ,,\r\n\"Bess, red\", 7 ,,\r\n,,,\r\n\r\nMo,8\r\n") == ["7", "8"]
}

test "a header has to name each required column once" {
  expect faults_in("") == ["1: the header is missing"]
  expect faults_in("name\nBess") == ["1: the header lacks tag"]
  expect faults_in("tag,Tag\n1,2") == ["1: the header has tag twice"]
}

test "every bad line is reported" {
  expect faults_in("name,tag\nBess\nMo,8\nJo,9,10\n\"Flo,11") == [
    "2: tag is missing",
    "4: there are more cells than the header has",
    "5: a quote isn't closed",
  ]
}
