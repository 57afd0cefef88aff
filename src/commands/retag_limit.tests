// A retag line may mean at most 500 animals.
import server/scenarios { CommandResult, read_file, write_file }
import ../main { run_each_command, run_matings, run_pedigree, with_program }

// A bull calf and 500 heifers are born untagged, and these lines follow, from line 505.
fn untagged_calves_and(lines: Str) -> Text {
  founders = "1990-01-01,purchase,7,M\n1990-01-01,purchase,12,F\n"
  calves = "1992-03-01,birth,?,M\n" + "1992-03-01,birth,?,F\n".repeat(500)
  founders + calves + lines
}

test "a retag line may mean 500 animals, and a sale any number" with scenarios {
  with_program(() => {
    lines = untagged_calves_and("1992-03-03,retag,?,F,,,,20\n1992-03-04,sale,?")
    expect run_matings(lines, "sire,dam\n7,12") == CommandResult {
      stdout: "sire,dam,sire_id,dam_id,inbreeding,percent,note\n7,12,1,2,0,0.00,\n",
    }

    expect run_pedigree(lines).stderr.lines().filter(it => {
      it.starts_with("r:505:") and it.contains("may still be worn")
    }) == ["r:505: warning: tag 20 may still be worn by animal 4 (line 5)"]
  })
}

test "the earliest retag line that could mean more stops either command" with scenarios {
  (lines, line, tag) = each(
    ("1992-03-03,retag,?,,,,,20", 505, "?"),
    ("1992-03-04,retag,?,,,,,21\n1992-03-03,retag,?,,,,,20", 506, "?"),
    (
      "1992-03-03,retag,?,F,,,,20\n1992-03-03,retag,?,M,,,,20\n1993-01-01,retag,20,,,,,21",
      507,
      "20",
    ),
  )
  with_program(() => {
    write_file("p.csv", "old")
    options = each("", "--out p.csv", "--facts missing")
    expect run_each_command(untagged_calves_and(lines), none, options) == CommandResult {
      exit_code: 1,
      stderr: "r:{line}: error: tag {tag} could mean 501 animals, and a retag line may mean at "
        + "most 500: put each calf's own tag on its birth line\n",
    }

    expect read_file("p.csv") == "old"
  })
}
