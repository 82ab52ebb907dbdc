#!/bin/sh
# Tests the output and exit codes of the built program, $PROGRAM. It runs in an empty folder.
set -eu

# Runs a command, saves what it prints in the files out and err, and checks its exit code.
expect_exit() {
  expected_code=$1
  shift
  code=0
  "$@" > out 2> err || code=$?
  if [ "$code" != "$expected_code" ]; then
    echo "$*: expected exit code $expected_code, but got $code: $(cat err)"
    exit 1
  fi
}

expect_text() {
  grep -qF -- "$2" "$1" || { echo "expected '$2' in $1, but got: $(cat "$1")"; exit 1; }
}

printf 'seam,length_mm,pass,min_kj_mm,max_kj_mm\n7,200,1,0.8,1.2\n' > limits.csv
printf 'WELD\001DONE\000\000\000\000' > idle.wld

mkdir reports
expect_exit 1 "$PROGRAM" --limits limits.csv --out reports/ idle.wld
expect_text reports/seam-7.txt 'pass 1, 0.0 to 200.0 mm: gap'
diff out reports/summary.txt

expect_exit 3 "$PROGRAM" --limits limits.csv --out reports idle.wld
expect_text err 'new or empty folder'

expect_exit 2 "$PROGRAM" --limits limits.csv --out other missing.wld
expect_text err 'no such file or folder'
expect_exit 2 "$PROGRAM" --limits limits.csv --out other --stretch 0 idle.wld
expect_exit 2 "$PROGRAM" --limits limits.csv --out other
test ! -e other

expect_exit 0 "$PROGRAM" --help
expect_text out usage
