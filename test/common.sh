# What the scripts that screen large jobs share. Each runs in an empty folder, on the built program,
# $PROGRAM, and can set `time_limit` to the seconds that one run may take.
set -eu

tests=$(cd "$(dirname "$0")" && pwd)
time_limit=60

# generate PROGRAM [-v NAME=VALUE]... runs an awk program that can call common.awk's functions.
generate() {
  program=$1
  shift
  awk "$@" "$(cat "$tests/common.awk")
$program"
}

# screen [OPTION]... prints the report on the job in this folder.
screen() {
  timeout "$time_limit" "$PROGRAM" --tickets tickets.csv --cables cables.csv \
    --coverage coverage.csv "$@"
}

verdicts_in() { grep -E '^(CLEAR|LOCATE|REVIEW) ' "$1"; }

# expect_verdicts [OPTION]... screens the job, and compares its verdicts with the file `expected`.
expect_verdicts() {
  screen "$@" > report
  verdicts_in report | diff expected -
}
