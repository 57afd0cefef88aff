// Bad lines, stray quotes and the spellings of a column's name.
import server/scenarios { CommandResult, read_file, run_command, write_file }
import ../helpers { records_header }
import ../main { example_records, run_pedigree, with_program }
import ../herd { Herd }
import ../herdbook { Herdbook }
import ../records
import ../report

test "bad lines are all listed, and the old pedigree is kept" with scenarios {
  with_program(() => {
    write_file("p.csv", "old")
    lines = "1990-01-01,birth,1\n1990-01-01,birth,2,F\n,sale,2"
    expect run_pedigree(lines, options: "--out p.csv") == CommandResult {
      exit_code: 1,
      stderr: "r:2: error: sex is missing\nr:4: error: date is missing\n",
    }

    expect read_file("p.csv") == "old"
  })
}

test "damaged records are read or refused, without a crash" (position: u16, new_byte: u8?) {
  var input = copy example_records
  index = Int(position) % input.size
  if new_byte is some(byte) { input[index] = byte } else { input.truncate(index) }
  parsed = records.parse(input.utf8_lossy()) catch bad {
    expect not bad.remarks.is_empty()
    return
  }

  expect report.of_pedigree(Herdbook(Herd(parsed))).csv.lines().size == parsed.animals.size + 1
}

test "two ditto marks in a notes column can't hide the line between them" with scenarios {
  with_program(() => {
    write_file(
      "r",
      records_header.replace("service,new_tag", "notes")
        + "1970-01-01,purchase,7,M,,,at market\n"
        + "1975-01-01,sale,7,,,,\"\n"
        + "1990-01-01,purchase,7,M,,,\"\n"
        + "1995-01-01,birth,1,F,7",
    )
    expect run_command("pedigree r") == CommandResult {
      exit_code: 1,
      stderr: "r:3: error: a quote mark seems to join this line to the rows below\n",
    }
  })
}

test "a column headed Dam ID picks the dam, and one headed dam_no doesn't" with scenarios {
  with_program(() => {
    write_file(
      "r",
      records_header.replace("new_tag", each("new_tag", "New-Tag")) + """
        1990-01-01,purchase,7,M
        1990-01-01,purchase,12,F
        1992-03-01,birth,20,F,7,12
        1994-01-01,retag,20,F,,,,30
        1995-01-01,purchase,20,F
        """,
    )
    write_file("m", "sire,dam,Dam ID,SireID,dam_no\n7,20,3,,\n7,20,,1,3")
    expect run_command("matings r m") == CommandResult {
      stdout: "sire,dam,sire_id,dam_id,inbreeding,percent,note\n"
        + "7,20,1,3,1/4,25.00,\n"
        + "7,20,1,4,0,0.00,\n",
    }
  })
}

test "the facts' columns can be spelled with spaces and hyphens too" with scenarios {
  with_program(() => {
    stated = "dam,1,2000-01-01,2,2000-01-01"
    as_usual = run_pedigree("2000-01-01,purchase,1,M\n2000-01-01,purchase,2,F", stated)
    write_file("f", "fact,tag,date,Parent Tag,parent-date\n{stated}")
    expect run_command("pedigree r --facts f") == as_usual
  })
}
