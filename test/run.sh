#!/bin/sh
# Tests the output and exit codes of the built program, on small inputs.
. "$(dirname "$0")/helpers.sh"

well_formed_net() {
  echo 'place shed holds batches' > factory.net
  expect_exit 0 "$PROGRAM" check factory.net
  expect_text out 'well formed'
}
run_case well_formed_net

missing_net() {
  expect_exit 2 "$PROGRAM" check missing
  expect_text err 'no such file or folder'
}
run_case missing_net

full_disk() {
  [ -w /dev/full ] || return 0
  echo 'place shed holds batches' > factory.net
  expect_exit 3 sh -c '"$PROGRAM" check factory.net > /dev/full'
  expect_text err 'the output is incomplete'
}
run_case full_disk

usage() {
  expect_exit 0 "$PROGRAM" --help
  expect_text out usage
}
run_case usage

# A large step mustn't slow the others while it waits. This lot of 200 sacks is outranked by
# priority, or by older leaf, or else is short of sacks. Its last take may need one of the oldest.
sacks=$(seq -s , 199 | sed 's/[0-9][0-9]*/sack&/g')
echo batch,arrives,kg,grade,age > intake.csv
seq 10 | sed 's/.*/F&,06:00,50,fine,2h/' >> intake.csv
seq 1990 | sed 's/.*/C&,06:00,50,coarse,1h/' >> intake.csv
seq 2000 | sed 's/.*/S&,06:00,50,stalk,3h/' >> intake.csv

for priority in -1 0 2; do
  for last_grade in 'coarse or fine' fine; do
    cat > lots.net <<NET
grades coarse, fine, stalk
place dried holds batches
place packed holds batches
intake goes into dried

step lot lasts 1h, priority $priority
  take $sacks from packed
  take last from packed where grade is $last_grade

step pack lasts 0m, priority 1
  take tea from dried where grade is coarse or fine
  put tea into packed

step discard lasts 0m
  take refuse from dried where grade is stalk
NET

    # The first lot gets all ten fine sacks, which are the oldest.
    if [ "$last_grade" = fine ]; then firings=4,001; else firings=4,010; fi
    expect_exit 0 timeout 20 "$PROGRAM" run lots.net intake.csv
    expect_text out "Finished at 07:00, after $firings firings."
  done
done

# A dryer takes all 200 of its trays from one place, for each of 5,000 batches.
cat > trays.net <<NET
grades green
place shed holds batches
place dried holds batches
place trays holds 200 machines
intake goes into shed

step dry lasts 25m
  take leaf from shed
  take $(seq -f 't%g' -s , 200) from trays
  put leaf into dried
$(seq -f '  put t%g into trays' 200)
NET

{ echo batch,arrives,kg,grade,age; seq -f 'B%g,06:00,50,green,2h' 5000; } > intake.csv
expect_exit 0 timeout 20 "$PROGRAM" run trays.net intake.csv
expect_text out 'Finished at 01:20+87, after 5,000 firings.'
expect_exit 0 timeout 20 "$PROGRAM" ready trays.net intake.csv --at 00:55+87
expect_text out "takes B5000, $(seq -f 'trays#%g' -s ', ' 200)"

# One firing blends 1,000 sacks.
cat > blend.net <<NET
grades green
place shed holds batches
place blended holds batches
intake goes into shed

step blend lasts 1h
  take $(seq -f 's%g' -s , 1000) from shed
  put $(seq -f 's%g' -s ' + ' 1000) into blended as green
NET

head -n 1001 intake.csv > sacks.csv
expect_exit 0 timeout 5 "$PROGRAM" run blend.net sacks.csv
expect_text out 'blended  50000 kg in 1 batch'

# A lot of 400 has 399 sacks, while 20,000 batches are rolled four times each.
cat > short.net <<NET
grades withered, coarse, fine
place waiting holds batches
place rolled holds batches
place store holds batches
place rollers holds 1 machine
intake goes into waiting

step roll lasts 30m
  take leaf from waiting where weight >= 50 kg
  take roller from rollers
  put 70% of leaf into rolled as fine
  put rest of leaf into waiting as coarse
  put roller into rollers

step lot lasts 1h, priority 1
  take $(seq -f 's%g' -s , 400) from store
NET

{
  echo batch,arrives,kg,grade,age,place
  seq -f 'B%g,06:00,2000,withered,16h,' 20000
  seq -f 'S%g,06:00,50,fine,20h,store' 399
} > intake.csv
expect_exit 0 timeout 20 "$PROGRAM" run short.net intake.csv
expect_text out "lot   lacks s400 from store: the step already needs $(seq -f 'S%g' -s ', ' 399)"
expect_text out 'Finished at 22:00+1666, after 80,000 firings.'
expect_exit 0 timeout 20 "$PROGRAM" ready short.net intake.csv --at 21:30+1666
expect_text out 'At 21:30+1666, 1 step can fire.'

# The lot fills slowly from what's rolled, 200 times over. Its history would be over a gigabyte,
# since each sack's row names the other 399, so this stops just before the last lot.
sed 's/from store/from rolled/' short.net > filling.net
expect_exit 4 timeout 20 "$PROGRAM" ready filling.net intake.csv --at 23:00+1666 --max-firings 80199
expect_text out 'Stopped at 22:00+1666, at the limit of 80,199 firings.'
