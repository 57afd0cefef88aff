// The files and options of a run, which never damages an input or leaves half an output.
import server/scenarios {
  CommandResult, check_all_or_nothing, check_concurrent, read_file, run_command, start_command,
  write_file,
}
import ../helpers { facts_header, records_header }
import ../main { rows_of, with_example, with_program }

test "files that can't be used" with scenarios {
  with_example(() => {
    expect run_command("pedigree x")
      == CommandResult { exit_code: 2, stderr: "herd: x: no such file or folder\n" }
    expect run_command("pedigree records.csv --out ./records.csv") == CommandResult {
      exit_code: 2,
      stderr: "herd: --out would overwrite the input records.csv\n",
    }

    expect run_command("pedigree records.csv --out no/p.csv").exit_code == 3
  })
}

test "the results can't overwrite either input" with scenarios {
  input = each("records.csv", "matings.csv")
  with_example(() => {
    before = read_file(input)
    expect run_command("matings records.csv matings.csv --out {input}").exit_code == 2
    expect read_file(input) == before
  })
}

test "whatever fails, the pedigree file is the old one or the new one" with scenarios {
  with_example(() => {
    write_file("p.csv", "old")
    check_all_or_nothing("pedigree records.csv --out p.csv")
  })
}

test "two runs that write one file act as if one ran after the other" with scenarios {
  with_example(() => {
    write_file("empty.csv", records_header)
    check_concurrent("pedigree records.csv --out p.csv", "pedigree empty.csv --out p.csv")
  })
}

test "a reader that goes away ends the tool with 141" with scenarios {
  with_example(() => {
    process = start_command("pedigree records.csv")
    process.close_output()
    expect process.wait_for_exit(1m) == 141
  })
}

const bull_and_his_dam = "2000-01-01,purchase,1,M\n2000-01-01,purchase,2,F"
const papers = facts_header + "dam,1,2000-01-01,2,2000-01-01"

fn write_papers_and_semen_list() {
  write_file("r", records_header + bull_and_his_dam)
  write_file("m", "sire,dam\n1,2")
  write_file("papers", papers)
  write_file("semen", "fact,tag,date\nsemen")
}

test "a second --facts can't drop the first file, or let --out overwrite it" with scenarios {
  with_program(() => {
    write_papers_and_semen_list()

    // The dam moves up, so she's animal 1.
    expect rows_of(run_command("matings r m --facts papers")) == ["1,2,2,1,1/4,25.00,"]

    run = run_command("matings r m --facts papers --facts semen{each("", " --out papers")}")
    expect run.exit_code == 2
      and run.stdout == ""
      and run.stderr.contains("--facts was given twice")
    expect read_file("papers") == papers
  })
}

test "no option can be given twice, however it's spelled or placed" with scenarios {
  (option, spellings) = each(
    ("facts", ["--facts papers", "--facts=papers", "--facts semen", "--facts=semen"]),
    ("out", ["--out a", "--out=b", "-o a", "-ob"]),
  )
  (first, second) = (spellings[each(0..4)], spellings[each(0..4)])
  layout = each("1 2 pedigree r", "1 pedigree r 2", "pedigree 1 r 2", "matings r 1 m 2")
  with_program(() => {
    write_papers_and_semen_list()
    run = run_command(layout.replace("1", first).replace("2", second))
    expect run.exit_code == 2 and run.stdout == ""
    expect run.stderr.contains("--{option} was given twice")
    expect read_file("a") is none and read_file("b") is none
  })
}
