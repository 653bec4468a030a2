#!/bin/sh
# Tests the output and exit codes of the built program, on small inputs.
. "$(dirname "$0")/helpers.sh"

well_formed_net() {
  echo 'place shed holds batches' > factory.net
  expect_exit 0 "$PROGRAM" check factory.net
  expect_text out 'well formed'
}
run_case well_formed_net

missing_net() {
  expect_exit 2 "$PROGRAM" check missing
  expect_text err 'no such file or folder'
}
run_case missing_net

stopped_runs() {
  cat > factory.net <<'NET'
grades green
place shed holds batches
intake goes into shed
step discard lasts 1h
  take leaf from shed
conserve leaf = weight of everything
NET

  intake_of 1 06:00,50,green,2h > intake.csv
  expect_exit 1 "$PROGRAM" run factory.net intake.csv
  expect_text err 'would change the conserved total leaf from 50 kg to 0 kg'
  expect_exit 4 "$PROGRAM" run factory.net intake.csv --max-firings 0
  expect_text err 'at the limit of 0 firings'
}
run_case stopped_runs

full_disk() {
  [ -w /dev/full ] || return 0
  echo 'place shed holds batches' > factory.net
  expect_exit 3 sh -c '"$PROGRAM" check factory.net > /dev/full'
  expect_text err 'the output is incomplete'
}
run_case full_disk

usage() {
  expect_exit 0 "$PROGRAM" --help
  expect_text out usage
}
run_case usage
