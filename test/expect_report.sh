# For the scripts to include. Runs $PROGRAM, and compares its report with standard input.
expect_report() {
  "$PROGRAM" "$@" > report
  diff - report
}
