// These tests run the real main on a simulated machine.
import csv
import server/scenarios {
  CommandResult, check_all_or_nothing, check_concurrent, read_file, run_command, start_command,
  write_file,
}
import ./helpers { facts_header, records_header }

// Runs the scene on a machine that has the program, and no files.
pub fn with_program(scene: fn()) { scenarios.run(main, autostart: false, scene) }

// `lines` and `stated` are the records and the facts, without their headers. Messages call the
// records r, the facts f and the matings m.
pub fn run_pedigree(lines: Str, stated: Str? = none, options: Str = "") -> CommandResult {
  run_on("pedigree r {options}", lines, stated)
}

pub fn run_matings(
  lines: Str,
  proposals: Str,
  stated: Str? = none,
  options: Str = "",
) -> CommandResult {
  write_file("m", proposals)
  run_on("matings r m {options}", lines, stated)
}

// The test is run once with `pedigree`, and once with `matings`.
pub fn run_each_command(lines: Str, stated: Str? = none, options: Str = "") -> CommandResult {
  if each(true, false) {
    run_pedigree(lines, stated, options)
  } else {
    run_matings(lines, "sire,dam\n7,12", stated, options)
  }
}

fn run_on(command: Str, lines: Str, stated: Str?) -> CommandResult {
  write_file("r", records_header + lines)
  facts_lines = stated else return run_command(command)
  write_file("f", facts_header + facts_lines)
  run_command("{command} --facts f")
}

// The rows that a run printed below the header. It has to have ended with this exit code.
pub fn rows_of(run: CommandResult, exit_code: Int = 0) -> List<Text> {
  expect run.exit_code == exit_code
  run.stdout.lines()[1..].map(row => Text(row))
}

const example_records: [u8] = embed "../example/records.csv"
const example_matings: [u8] = embed "../example/matings.csv"
const example_facts: [u8] = embed "../example/facts.csv"

const example_pedigree = """
  id,sire_id,dam_id,sex,first_tag,last_tag,origin,date,line,note
  1,0,0,M,7,7,purchase,1988-04-02,2,
  2,0,0,F,12,12,purchase,1988-04-02,3,
  3,1,2,F,20,12,birth,1989-03-10,4,
  4,1,3,M,21,21,birth,1994-03-22,8,
  5,0,0,M,7,7,purchase,1996-04-11,9,
  6,0,3,F,22,22,birth,1997-03-30,10,sire tag 7 could mean animal 1 (line 2) or animal 5 (line 9)
  7,5,3,F,23,23,birth,1998-04-04,11,

  """

const example_warning =
  "records.csv:10: warning: sire tag 7 could mean animal 1 (line 2) or animal 5 (line 9)\n"

pub fn with_example(scene: fn()) {
  with_program(() => {
    write_file("records.csv", example_records)
    write_file("matings.csv", example_matings)
    scene()
  })
}

test "the example's pedigree is printed or saved" with scenarios {
  with_example(() => {
    expect run_command("pedigree records.csv")
      == CommandResult { stdout: example_pedigree, stderr: example_warning }
    expect run_command("pedigree records.csv --out p.csv")
      == CommandResult { stderr: example_warning }
    expect read_file("p.csv") == example_pedigree
  })
}

test "the example's matings" with scenarios {
  with_example(() => {
    expect run_command("matings records.csv matings.csv") == CommandResult {
      stdout: "sire,dam,sire_id,dam_id,inbreeding,percent,note\n"
        + "21,12,4,3,3/8,37.50,\n"
        + "7,12,5,3,0,0.00,\n"
        + "7,23,1,7,1/8,12.50,\n",
    }
  })
}

test "the example's facts settle its one unknown sire" with scenarios {
  with_example(() => {
    write_file("facts.csv", example_facts)
    stdout = example_pedigree.replace(
      example_pedigree.lines()[6],
      "6,5,3,F,22,22,birth,1997-03-30,10,sire stated",
    )
    expect run_command("pedigree records.csv --facts facts.csv") == CommandResult { stdout }
  })
}

test "a mating whose animals aren't certain gets no coefficient, but the others do" with scenarios {
  with_example(() => {
    write_file("m", "sire,dam,dam_id\n7,12\n21,20\n21,12,6\n21,23")
    run = run_command("matings records.csv m")
    expect rows_of(run, exit_code: 4) == [
      "7,12,0,3,,,sire tag 7 could mean animal 1 (line 2) or animal 5 (line 9)",
      "21,20,4,0,,,dam tag 20 fits no available female",
      "21,12,4,0,,,animal 6 isn't a female that has worn tag 12",
      "21,23,4,7,3/16,18.75,",
    ]
    expect run.stderr.lines()[1] == "m:3: warning: dam tag 20 fits no available female"
  })
}

test "a coefficient is flagged if an unresolved tag may hide a shared ancestor" with scenarios {
  with_program(() => {
    write_file("r", concat([example_records, "2000-01-01,birth,24,M,21,22"]))
    write_file("m", "sire,dam,service\n7,22,natural\n24,23")
    expect rows_of(run_command("matings r m")) == [
      "7,22,5,6,0,0.00,could be higher: a parent tag of animal 6 is unresolved",
      "24,23,8,7,5/32,15.63,could be higher: a parent tag of animal 6 is unresolved",
    ]
  })
}

test "the results can't overwrite either input" with scenarios {
  input = each("records.csv", "matings.csv")
  with_example(() => {
    before = read_file(input)
    expect run_command("matings records.csv matings.csv --out {input}").exit_code == 2
    expect read_file(input) == before
  })
}

test "each reason for an unknown parent is given, in the order of the lines" with scenarios {
  with_program(() => {
    lines = """
      1990-01-01,birth,1,F,8,9
      1990-01-01,birth,2,F,8,3
      1989-12-01,purchase,3,F
      1991-01-01,sale,8
      1991-01-01,birth,4,F,8,3
      """
    expect run_pedigree(lines).stderr.lines() == [
      "r:2: warning: sire tag 8 may be another herd's, as the dam may have been bought in calf",
      "r:2: warning: dam tag 9 fits no female at the time",
      "r:3: warning: sire tag 8 may be another herd's, as the dam may have been bought in calf",
      "r:5: warning: tag 8 fits no animal in the herd on 1991-01-01",
      "r:6: warning: sire tag 8 could mean an unrecorded animal (line 5)",
    ]
  })
}

test "a tag can't break out of its cell, or be run as a formula" with scenarios {
  (tag, cell) = each((`A,1`, `A,1`), (`A""1`, `A"1`), ("=1+1", "'=1+1"))
  with_program(() => {
    lines = "1990-01-01,purchase,\"{tag}\",F\n1992-01-01,birth,2,F,,\"{tag}\""
    expect run_pedigree(lines, options: "--out p.csv") == CommandResult {}
    rows = csv.rows(read_file("p.csv") else "", ',')
    expect rows[1..].map(row => copy row[..6])
      == [["1", "0", "0", "F", cell, cell], ["2", "0", "1", "F", "2", "2"]]
  })
}

test "bad lines are all listed, and the old pedigree is kept" with scenarios {
  with_program(() => {
    write_file("p.csv", "old")
    lines = "1990-01-01,birth,1\n1990-01-01,birth,2,F\n,sale,2"
    expect run_pedigree(lines, options: "--out p.csv") == CommandResult {
      exit_code: 1,
      stderr: "r:2: error: sex is missing\nr:4: error: date is missing\n",
    }

    expect read_file("p.csv") == "old"
  })
}

test "files that can't be used" with scenarios {
  with_example(() => {
    expect run_command("pedigree x")
      == CommandResult { exit_code: 2, stderr: "herd: x: no such file or folder\n" }
    expect run_command("pedigree records.csv --out ./records.csv") == CommandResult {
      exit_code: 2,
      stderr: "herd: --out would overwrite the input records.csv\n",
    }

    expect run_command("pedigree records.csv --out no/p.csv").exit_code == 3
  })
}

test "whatever fails, the pedigree file is the old one or the new one" with scenarios {
  with_example(() => {
    write_file("p.csv", "old")
    check_all_or_nothing("pedigree records.csv --out p.csv")
  })
}

test "two runs that write one file act as if one ran after the other" with scenarios {
  with_example(() => {
    write_file("empty.csv", records_header)
    check_concurrent("pedigree records.csv --out p.csv", "pedigree empty.csv --out p.csv")
  })
}

test "damaged records are read or refused, without a crash" (position: u16, new_byte: u8?) {
  var input = copy example_records
  index = Int(position) % input.size
  if new_byte is some(byte) { input[index] = byte } else { input.truncate(index) }
  parsed = records.parse(input.utf8_lossy()) catch bad {
    expect not bad.remarks.is_empty()
    return
  }

  expect report.of_pedigree(Herd(parsed)).csv.lines().size == parsed.animals.size + 1
}

test "a reader that goes away ends the tool with 141" with scenarios {
  with_example(() => {
    process = start_command("pedigree records.csv")
    process.close_output()
    expect process.wait_for_exit(1m) == 141
  })
}

test "two ditto marks in a notes column can't hide the line between them" with scenarios {
  with_program(() => {
    write_file(
      "r",
      records_header.replace("service,new_tag", "notes")
        + "1970-01-01,purchase,7,M,,,at market\n"
        + "1975-01-01,sale,7,,,,\"\n"
        + "1990-01-01,purchase,7,M,,,\"\n"
        + "1995-01-01,birth,1,F,7",
    )
    expect run_command("pedigree r") == CommandResult {
      exit_code: 1,
      stderr: "r:3: error: a quote mark seems to join this line to the rows below\n",
    }
  })
}

test "an animal's last tag is the one that it was certainly sold with" with scenarios {
  with_program(() => {
    lines = """
      1990-01-01,birth,7,F
      1990-01-01,birth,7,M
      1991-01-01,retag,7,,,,,8
      1993-01-01,sale,8,F
      """
    expect rows_of(run_pedigree(lines))
      == ["1,0,0,F,7,8,birth,1990-01-01,2,", "2,0,0,M,7,7,birth,1990-01-01,3,"]
  })
}

const bull_and_his_dam = "2000-01-01,purchase,1,M\n2000-01-01,purchase,2,F"
const papers = facts_header + "dam,1,2000-01-01,2,2000-01-01"

fn write_papers_and_semen_list() {
  write_file("r", records_header + bull_and_his_dam)
  write_file("m", "sire,dam\n1,2")
  write_file("papers", papers)
  write_file("semen", "fact,tag,date\nsemen")
}

test "a second --facts can't drop the first file, or let --out overwrite it" with scenarios {
  with_program(() => {
    write_papers_and_semen_list()

    // The dam moves up, so she's animal 1.
    expect rows_of(run_command("matings r m --facts papers")) == ["1,2,2,1,1/4,25.00,"]

    run = run_command("matings r m --facts papers --facts semen{each("", " --out papers")}")
    expect run.exit_code == 2
      and run.stdout == ""
      and run.stderr.contains("--facts was given twice")
    expect read_file("papers") == papers
  })
}

test "no option can be given twice, however it's spelled or placed" with scenarios {
  (option, spellings) = each(
    ("facts", ["--facts papers", "--facts=papers", "--facts semen", "--facts=semen"]),
    ("out", ["--out a", "--out=b", "-o a", "-ob"]),
  )
  (first, second) = (spellings[each(0..4)], spellings[each(0..4)])
  layout = each("1 2 pedigree r", "1 pedigree r 2", "pedigree 1 r 2", "matings r 1 m 2")
  with_program(() => {
    write_papers_and_semen_list()
    run = run_command(layout.replace("1", first).replace("2", second))
    expect run.exit_code == 2 and run.stdout == ""
    expect run.stderr.contains("--{option} was given twice")
    expect read_file("a") is none and read_file("b") is none
  })
}

test "a column headed Dam ID picks the dam, and one headed dam_no doesn't" with scenarios {
  with_program(() => {
    write_file(
      "r",
      records_header.replace("new_tag", each("new_tag", "New-Tag")) + """
        1990-01-01,purchase,7,M
        1990-01-01,purchase,12,F
        1992-03-01,birth,20,F,7,12
        1994-01-01,retag,20,F,,,,30
        1995-01-01,purchase,20,F
        """,
    )
    write_file("m", "sire,dam,Dam ID,SireID,dam_no\n7,20,3,,\n7,20,,1,3")
    expect run_command("matings r m") == CommandResult {
      stdout: "sire,dam,sire_id,dam_id,inbreeding,percent,note\n"
        + "7,20,1,3,1/4,25.00,\n"
        + "7,20,1,4,0,0.00,\n",
    }
  })
}

test "the facts' columns can be spelled with spaces and hyphens too" with scenarios {
  with_program(() => {
    write_papers_and_semen_list()
    write_file("f", papers.replace("parent_tag,parent_date", "Parent Tag,parent-date"))
    expect run_command("pedigree r --facts f") == run_command("pedigree r --facts papers")
  })
}
