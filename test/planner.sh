# How the shell scripts start the built program. This has no #! line, so it isn't run as a test.

# Runs the program, saves what it prints in the files out and err, and checks its exit code.
expect_exit() {
  expected_code=$1
  shift
  code=0
  "$PROGRAM" "$@" > out 2> err || code=$?
  if [ "$code" != "$expected_code" ]; then
    echo "$*: expected exit code $expected_code, but got $code: $(cat err)"
    exit 1
  fi
}

# expect_plan EXIT_CODE JOB SERIAL NETS GEOMETRY
expect_plan() {
  expect_exit "$1" plan "$2" --board "$3" --nets "$4" --geometry "$5" --clearance 200 --max-group 4
}
