import time { Date }
import ./helpers { records_header }

fn register_and_messages(lines: [Str]) -> (Register, List<Text>) {
  parsed = records.parse(records_header + lines.join("\n"))
  register = Register(parsed.animals, parsed.changes)
  remarks = register.warnings.map(it => it.remark(parsed.animals, id => id + 1))
  (register, remarks.map(it => "{it.line}: {it.message}"))
}

fn register_of(lines: [Str]) -> Register { register_and_messages(lines).0 }

// The numbers of the animals that may wear the tag on that day, with 0 for a stranger.
fn Register.on(self, date: Str, tag: Str) -> List<Int> {
  day = (Date.parse(date) else panic("a test gives real dates")).day_number()
  @wearings(tag)
    .filter(it => it.from <= day <= it.until)
    .map(it => if it.wearer is :recorded(id) { id + 1 } else { 0 })
    .sorted()
}

test "a tag can be reused on the day of a sale" {
  (register, messages) =
    register_and_messages(["1990-01-01,birth,7,F", "1995-01-01,sale,7", "1995-01-01,birth,7,F"])
  expect register.on("1994-12-31", "7") == [1]
  expect register.on("1995-01-01", "7") == [1, 2]
  expect register.on("1995-01-02", "7") == [2]
  expect messages == []
}

test "a line below a newcomer's could mean either animal with that tag" {
  change = each("1995-01-01,retag,7,,,,,8", "1995-01-01,sale,7")
  register =
    register_of(["1990-01-01,birth,7,F", "1995-01-01,{each("birth", "purchase")},7,F", change])
  expect register.on("1995-01-02", "7") == [1, 2]
}

test "a sale could mean an animal that a line above retagged that day, but not a line below" {
  (retag, sale) = ("1995-01-01,retag,8,,,,,7", "1995-01-01,sale,7")
  cows = ["1990-01-01,birth,7,F", "1990-01-01,birth,8,F"]
  expect register_of([cows[0], cows[1], retag, sale]).on("1995-01-02", "7") == [1, 2]
  expect register_of([cows[0], cows[1], sale, retag]).on("1995-01-02", "7") == [2]
}

test "a calf can be born, retagged and sold on one day, in any order of lines" {
  (register, messages) =
    register_and_messages(["1990-01-01,sale,8", "1990-01-01,retag,7,,,,,8", "1990-01-01,birth,7,F"])
  expect register.on("1990-01-01", "8") == [1]
  expect register.on("1990-01-02", each("7", "8")) == []
  expect messages == []
}

test "two animals can swap tags" {
  (register, messages) = register_and_messages([
    "1990-01-01,birth,1,F",
    "1990-01-01,birth,2,F",
    "1991-01-01,retag,1,,,,,2",
    "1991-01-01,retag,2,,,,,1",
  ])
  expect register.on("1991-01-02", "1") == [2] and register.on("1991-01-02", "2") == [1]
  expect register.latest_tag(0) == "2"
  expect messages == []
}

test "tags can move along, or round by a spare one, if each is freed above its reuse" {
  (register, messages) = register_and_messages([
    "1990-01-01,birth,1,F",
    "1990-01-01,birth,2,F",
    "1990-01-01,birth,3,F",
    "1991-01-01,retag,3,,,,,spare",
    "1991-01-01,retag,2,,,,,3",
    "1991-01-01,retag,1,,,,,2",
    "1991-01-01,retag,spare,,,,,1",
  ])
  expect ["1", "2", "3"].map(tag => register.on("1991-01-02", tag)) == [[3], [1], [2]]
  expect messages == []
}

test "sex says which animal was sold" {
  (register, messages) =
    register_and_messages(["1990-01-01,birth,7,F", "1990-01-01,birth,7,M", "1991-01-01,sale,7,M"])
  expect register.on("1991-01-02", "7") == [1]
  expect messages == []
}

test "a sale that could mean two animals removes neither" {
  (register, messages) =
    register_and_messages(["1990-01-01,birth,7,F", "1992-01-01,birth,7,F", "1995-01-01,sale,7"])
  expect register.on("1996-01-01", "7") == [1, 2]
  expect messages == [
    "4: tag 7 could mean animal 1 (line 2) or animal 2 (line 3), "
      + "so any of them may still be wearing it",
    "3: tag 7 may still be worn by animal 1 (line 2)",
  ]
}

test "the sale that completes the count removes both, and gets no warning" {
  register = register_of([
    "1990-01-01,birth,7,F",
    "1992-01-01,birth,7,F",
    "1995-01-01,sale,7",
    "1996-01-01,death,7",
    "1997-01-01,birth,7,F",
  ])
  expect register.on("1996-01-01", "7") == [1, 2] and register.on("1996-01-02", "7") == []
  expect register.warnings.map(it => it.line) == [4, 3]
  expect register.latest_tag(each(0, 1)) is none
}

test "a member of a group that had outstayed its 25 years keeps that day" {
  register = register_of([
    "1990-01-01,birth,7,F",
    "2000-01-01,birth,7,F",
    "2010-01-01,sale,7",
    "2020-01-01,sale,7",
  ])
  expect register.on("2015-01-01", "7") == [1, 2] and register.on("2015-01-02", "7") == [2]
}

test "an unrecorded animal can be in a group" {
  register = register_of([
    "1990-01-01,birth,7,F",
    "1991-01-01,retag,9,,,,,7",
    "1992-01-01,sale,7",
    "1993-01-01,sale,7",
  ])
  expect register.on("1993-01-01", "7") == [0, 1] and register.on("1993-01-02", "7") == []
}

test "a line that could mean an outsider isn't counted, even once it has another tag" {
  register = register_of([
    "1990-01-01,birth,7,F",
    "1990-01-01,birth,7,F",
    "1990-01-01,birth,7,M",
    "1991-01-01,sale,7",
    "1992-01-01,retag,7,M,,,,8",
    "1993-01-01,sale,7",
  ])
  expect register.on("1994-01-01", "7") == [1, 2]
}

test "a line too many for a group reveals a stranger, as after any sale" {
  register = register_of([
    "1990-01-01,birth,7,F",
    "1990-01-01,birth,7,F",
    "1991-01-01,sale,7",
    "1992-01-01,sale,7",
    "1993-01-01,sale,7",
  ])
  expect register.on("1991-12-31", "7") == [1, 2] and register.on("1992-01-02", "7") == [0]
}

test "after a retagging that could mean two animals, each may wear either tag until it leaves" {
  register = register_of([
    "1990-01-01,birth,7,F",
    "1990-01-01,birth,7,M",
    "1991-01-01,retag,7,,,,,8",
    "1993-01-01,sale,8,F",
  ])
  tag = each("7", "8")
  expect register.on("1992-01-01", tag) == [1, 2] and register.on("1993-01-02", tag) == [2]
  expect register.latest_tag(1) is none
}

test "a line about no known animal reveals a stranger" {
  (register, messages) =
    register_and_messages(["1990-01-01,birth,7,F", "1991-01-01,sale,7", "1995-01-01,retag,7,,,,,8"])
  expect register.on("1990-12-31", "7") == [1] and register.on("1991-01-02", "7") == [0]
  expect register.on("1996-01-01", "7") == [] and register.on("1996-01-01", "8") == [0]
  expect messages == ["4: tag 7 fits no animal in the herd on 1995-01-01"]
}

test "an animal that never leaves is gone after 25 years" {
  register = register_of(["1990-01-01,birth,7,F"])
  expect register.on("2015-01-01", "7") == [1] and register.on("2015-01-02", "7") == []
}

test "each line that gives an animal a word for unknown is warned about, and no other" {
  (typed, tag) = each(("?", "?"), ("0", "0"), ("-", "-"), ("na", "NA"), ("Unknown", "UNKNOWN"))
  (register, messages) = register_and_messages([
    "1990-01-01,{each("birth", "purchase")},{typed},F",
    "1991-01-01,retag,{typed},,,,,00",
    "1992-01-01,retag,00,,,,,{typed}",
    "1993-01-01,sale,{typed}",
  ])
  expect messages == [2, 4].map(line => "{line}: tag {tag} can't name a parent")
  expect register.on("1993-01-01", tag) == [1] and register.on("1993-01-02", tag) == []
}

test "a repeat's warning names the first such line, in place of any other about what it means" {
  sale = "1995-01-01,sale,7"
  (_, messages) = register_and_messages([sale, sale, "1996-01-01,sale,8", sale])
  expect messages.filter(it => not it.contains("fits no animal"))
    == ["3: repeats line 2", "5: repeats line 2"]
  expect messages.size == 4

  (_, doubts) = register_and_messages(["1990-01-01,birth,7,F", "1990-01-01,birth,7,M", sale, sale])
  expect doubts[1..] == ["5: repeats line 4"]
}

test "a repeat makes no group for later lines to complete" {
  register = register_of([
    "1990-01-01,birth,7,M",
    "1990-01-01,birth,7,F",
    "1995-01-01,sale,7",
    "1995-01-01,birth,7,F",
    "1995-01-01,sale,7",
    "1996-01-01,sale,7,F",
    "1997-01-01,sale,7,F",
  ])
  expect register.on("1997-01-02", "7") == [1]
}

test "a death isn't a repeat of a sale, and nor is a line that leaves out the sex" {
  register = register_of([
    "1990-01-01,birth,7,F",
    "1995-01-01,sale,7,F",
    "1995-01-01,birth,7,F",
    each("1995-01-01,death,7,F", "1995-01-01,sale,7"),
  ])
  expect register.on("1995-01-02", "7") == []
}

test "no line gets a second warning that a tag may still be worn" (picks: List<(u8, u8, u8)>) {
  lines = picks.map(((event, tag, day)) => {
    (start, sex) = ("1990-01-0{1 + day % 9}", ["F", "M", ""][day % 3])
    match event % 4 {
      0 => "{start},birth,{tag % 3},{["F", "M"][day % 2]}"
      1 => "{start},sale,{tag % 3},{sex}"
      else => "{start},retag,{tag % 3},{sex},,,,{tag / 3 % 3}"
    }
  })

  warnings = register_of(lines.map(it => it[..])).warnings
  warned = warnings.filter(it => it.fault is :may_be_worn_by(_)).map(it => it.line)
  expect Set.of(warned).size == warned.size
}
