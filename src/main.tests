// Runs the real main on a simulated machine. README.md's example is tested here, and the files in
// commands/ use these helpers to test the rules, with one file for each topic.
import server/scenarios { CommandResult, read_file, run_command, write_file }
import ./helpers { facts_header, records_header }

// Runs the scene on a machine that has the program, and no files.
pub fn with_program(scene: fn()) { scenarios.run(main, autostart: false, scene) }

// `lines` and `stated` are the records and the facts, without their headers. Messages call the
// records r, the facts f and the matings m.
pub fn run_pedigree(lines: Str, stated: Str? = none, options: Str = "") -> CommandResult {
  run_on("pedigree r {options}", lines, stated)
}

pub fn run_matings(
  lines: Str,
  proposals: Str,
  stated: Str? = none,
  options: Str = "",
) -> CommandResult {
  write_file("m", proposals)
  run_on("matings r m {options}", lines, stated)
}

// The test is run once with `pedigree`, and once with `matings`.
pub fn run_each_command(lines: Str, stated: Str? = none, options: Str = "") -> CommandResult {
  if each(true, false) {
    run_pedigree(lines, stated, options)
  } else {
    run_matings(lines, "sire,dam\n7,12", stated, options)
  }
}

fn run_on(command: Str, lines: Str, stated: Str?) -> CommandResult {
  write_file("r", records_header + lines)
  facts_lines = stated else return run_command(command)
  write_file("f", facts_header + facts_lines)
  run_command("{command} --facts f")
}

// The rows that a run printed below the header. It has to have ended with this exit code.
pub fn rows_of(run: CommandResult, exit_code: Int = 0) -> List<Text> {
  expect run.exit_code == exit_code
  run.stdout.lines()[1..].map(row => Text(row))
}

pub const example_records: [u8] = embed "../example/records.csv"
const example_matings: [u8] = embed "../example/matings.csv"
const example_facts: [u8] = embed "../example/facts.csv"

const example_pedigree = """
  id,sire_id,dam_id,sex,first_tag,last_tag,origin,date,line,note
  1,0,0,M,7,7,purchase,1988-04-02,2,
  2,0,0,F,12,12,purchase,1988-04-02,3,
  3,1,2,F,20,12,birth,1989-03-10,4,
  4,1,3,M,21,21,birth,1994-03-22,8,
  5,0,0,M,7,7,purchase,1996-04-11,9,
  6,0,3,F,22,22,birth,1997-03-30,10,sire tag 7 could mean animal 1 (line 2) or animal 5 (line 9)
  7,5,3,F,23,23,birth,1998-04-04,11,

  """

const example_warning =
  "records.csv:10: warning: sire tag 7 could mean animal 1 (line 2) or animal 5 (line 9)\n"

pub fn with_example(scene: fn()) {
  with_program(() => {
    write_file("records.csv", example_records)
    write_file("matings.csv", example_matings)
    scene()
  })
}

test "the example's pedigree is printed or saved" with scenarios {
  with_example(() => {
    expect run_command("pedigree records.csv")
      == CommandResult { stdout: example_pedigree, stderr: example_warning }
    expect run_command("pedigree records.csv --out p.csv")
      == CommandResult { stderr: example_warning }
    expect read_file("p.csv") == example_pedigree
  })
}

test "the example's matings" with scenarios {
  with_example(() => {
    expect run_command("matings records.csv matings.csv") == CommandResult {
      stdout: "sire,dam,sire_id,dam_id,inbreeding,percent,note\n"
        + "21,12,4,3,3/8,37.50,\n"
        + "7,12,5,3,0,0.00,\n"
        + "7,23,1,7,1/8,12.50,\n",
    }
  })
}

test "the example's facts settle its one unknown sire" with scenarios {
  with_example(() => {
    write_file("facts.csv", example_facts)
    stdout = example_pedigree.replace(
      example_pedigree.lines()[6],
      "6,5,3,F,22,22,birth,1997-03-30,10,sire stated",
    )
    expect run_command("pedigree records.csv --facts facts.csv") == CommandResult { stdout }
  })
}
