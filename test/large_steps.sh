#!/bin/sh
# Tests that a step with hundreds of takes fires quickly.
. "$(dirname "$0")/helpers.sh"
. "$(dirname "$0")/shapes.sh"

# A dryer takes all 200 of its trays from one place, for each of 5,000 batches.
trays() {
  cat > factory.net <<NET
grades green
place shed holds batches
place dried holds batches
place trays holds 200 machines
intake goes into shed

step dry lasts 25m
  take leaf from shed
  take $(seq -f 't%g' -s , 200) from trays
  put leaf into dried
$(seq -f '  put t%g into trays' 200)
NET

  intake_of 5000 06:00,50,green,2h > intake.csv
  expect_exit 0 timeout 20 "$PROGRAM" run factory.net intake.csv
  expect_text out 'Finished at 01:20+87, after 5,000 firings.'
  expect_exit 0 timeout 20 "$PROGRAM" ready factory.net intake.csv --at 00:55+87
  expect_text out "takes B5000, $(seq -f 'trays#%g' -s ', ' 200)"
}
run_case trays

# One firing blends 1,000 sacks.
blend() {
  cat > factory.net <<NET
grades green
place shed holds batches
place blended holds batches
intake goes into shed

step blend lasts 1h
  take $(seq -f 's%g' -s , 1000) from shed
  put $(seq -f 's%g' -s ' + ' 1000) into blended as green
NET

  intake_of 1000 06:00,50,green,2h > intake.csv
  expect_exit 0 timeout 5 "$PROGRAM" run factory.net intake.csv
  expect_text out 'blended  50000 kg in 1 batch'
}
run_case blend

# Prints the sacks for three lots, a day apart. They go to one store, or to 400 if `$1` is 1.
full_lots() {
  awk -v shape="$shape" -v apart="$1" "$terms"' BEGIN {
    for (day = 0; day < 3; day++) for (i = 1; i <= 400; i++)
      print "S" day "-" i ",06:00+" day "," i "," grade(i) ",20h" i "m," place(i)
  }'
}

# Taking from one place is as quick as taking each sack from a place of its own.
lots_of_every_shape() {
  for shape in $shapes; do
    { echo "$grades"; lot 0 1; } > twin.net
    { echo "$grades"; lot 0 0; } > case.net
    { echo $heading; full_lots 1; } > twin.csv
    { echo $heading; full_lots 0; } > case.csv
    expect_as_quick "$shape, run" run
    grep -qF 'after 3 firings' case.out
    expect_as_quick "$shape, ready" ready --at 06:00+2
  done
}
run_case lots_of_every_shape
