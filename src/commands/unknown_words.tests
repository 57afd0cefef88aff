// The five words for an unknown parent, and the animals that are entered under them.
import server/scenarios { CommandResult }
import ../main { rows_of, run_matings, run_pedigree, with_program }

const untagged_bull_calf = """
  1990-01-01,purchase,1,M
  1990-01-01,purchase,10,F
  1990-01-01,purchase,11,F
  1990-01-01,purchase,12,F
  1991-03-01,birth,unknown,M,1,10
  1993-03-01,birth,20,M,Unknown,11
  1993-03-02,birth,21,F,unknown,12
  """

test "a calf entered as unknown isn't the sire of those whose sire is unknown" with scenarios {
  with_program(() => {
    expect run_matings(untagged_bull_calf, "sire,dam\n20,21") == CommandResult {
      stdout: "sire,dam,sire_id,dam_id,inbreeding,percent,note\n20,21,6,7,0,0.00,\n",
    }
  })
}

test "a word for unknown is a bad line in the matings" with scenarios {
  with_program(() => {
    expect run_matings(untagged_bull_calf, "sire,dam\n1,10\nunknown,10")
      == CommandResult { exit_code: 1, stderr: "m:3: error: sire is missing\n" }
  })
}

test "an animal tagged 0 stays in the pedigree, and is a parent once it's retagged" with scenarios {
  with_program(() => {
    lines = """
      1990-01-01,purchase,00,M
      1990-01-01,purchase,10,F
      1991-03-01,birth,0,F,00,10
      1993-03-01,birth,20,M,00,0
      1993-03-02,birth,21,F,00,?
      1993-03-03,birth,22,F,-,na
      1993-06-01,retag,0,,,,,11
      1994-03-01,birth,23,F,0,11
      """
    run = run_pedigree(lines)
    expect run.stderr == "r:4: warning: tag 0 can't name a parent\n"
    expect rows_of(run) == [
      "1,0,0,M,00,00,purchase,1990-01-01,2,",
      "2,0,0,F,10,10,purchase,1990-01-01,3,",
      "3,1,2,F,0,11,birth,1991-03-01,4,",
      "4,1,0,M,20,20,birth,1993-03-01,5,",
      "5,1,0,F,21,21,birth,1993-03-02,6,",
      "6,0,0,F,22,22,birth,1993-03-03,7,",
      "7,0,3,F,23,23,birth,1994-03-01,9,",
    ]
  })
}
