# What the scripts here share. It has no #! line, so it isn't run as a test.

# expect_exit CODE COMMAND...: runs the command, and fails unless it exits with this code.
expect_exit() {
  expected_code=$1
  shift
  code=0
  "$@" || code=$?
  test "$code" = "$expected_code"
}
