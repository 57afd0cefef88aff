#!/bin/sh
# Tests the output and exit codes of the built program, $PROGRAM. It runs in an empty folder.
set -eu

# Runs a command, saves what it prints in the files out and err, and checks its exit code.
expect_exit() {
  expected_code=$1
  shift
  code=0
  "$@" > out 2> err || code=$?
  if [ "$code" != "$expected_code" ]; then
    echo "$*: expected exit code $expected_code, but got $code: $(cat err)"
    exit 1
  fi
}

expect_text() {
  grep -qF -- "$2" "$1" || { echo "expected '$2' in $1, but got: $(cat "$1")"; exit 1; }
}

cat > records.csv <<END
date,event,tag,sex,sire,dam,service,new_tag
1992-03-01,birth,3,F,1,2
1990-01-01,purchase,1,M
1990-01-01,purchase,2,F
END
cat > expected <<END
id,sire_id,dam_id,sex,first_tag,last_tag,origin,date,line,note
1,0,0,M,1,1,purchase,1990-01-01,3,
2,0,0,F,2,2,purchase,1990-01-01,4,
3,1,2,F,3,3,birth,1992-03-01,2,
END
expect_exit 0 "$PROGRAM" pedigree records.csv
diff expected out

expect_exit 0 "$PROGRAM" pedigree records.csv -o pedigree.csv
diff expected pedigree.csv

printf 'fact,tag,date,parent_tag,parent_date\ndam,3,1992-03-01,2,1990-01-01\n' > facts.csv
expect_exit 0 "$PROGRAM" pedigree records.csv --facts facts.csv
expect_text out '3,1,2,F,3,3,birth,1992-03-01,2,dam stated'

ln -s records.csv link.csv
expect_exit 2 "$PROGRAM" pedigree records.csv --out link.csv
expect_text err 'would overwrite the input'

expect_exit 2 "$PROGRAM" pedigree missing
expect_text err 'no such file or folder'

expect_exit 0 "$PROGRAM" --help
expect_text out usage
