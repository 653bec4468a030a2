#!/bin/sh
# Tests that a step with hundreds of takes doesn't slow the other steps while it waits.
. "$(dirname "$0")/helpers.sh"
. "$(dirname "$0")/shapes.sh"

# This lot of 200 sacks is outranked by priority, or by older leaf, or else is short of sacks. Its
# last take may need one of the oldest.
outranked_lot() {
  sacks=$(seq -s , 199 | sed 's/[0-9][0-9]*/sack&/g')
  echo batch,arrives,kg,grade,age > intake.csv
  seq 10 | sed 's/.*/F&,06:00,50,fine,2h/' >> intake.csv
  seq 1990 | sed 's/.*/C&,06:00,50,coarse,1h/' >> intake.csv
  seq 2000 | sed 's/.*/S&,06:00,50,stalk,3h/' >> intake.csv

  for priority in -1 0 2; do
    for last_grade in 'coarse or fine' fine; do
      cat > factory.net <<NET
grades coarse, fine, stalk
place dried holds batches
place packed holds batches
intake goes into dried

step lot lasts 1h, priority $priority
  take $sacks from packed
  take last from packed where grade is $last_grade

step pack lasts 0m, priority 1
  take tea from dried where grade is coarse or fine
  put tea into packed

step discard lasts 0m
  take refuse from dried where grade is stalk
NET

      # The first lot gets all ten fine sacks, which are the oldest.
      if [ "$last_grade" = fine ]; then firings=4,001; else firings=4,010; fi
      expect_exit 0 timeout 20 "$PROGRAM" run factory.net intake.csv
      expect_text out "Finished at 07:00, after $firings firings."
    done
  done
}
run_case outranked_lot

# Prints a rolling room, and a lot that takes 400 batches from the place `$1`.
room_with_lot_from() {
  cat <<NET
grades withered, coarse, fine
place waiting holds batches
place rolled holds batches
place store holds batches
place rollers holds 1 machine
intake goes into waiting

step roll lasts 30m
  take leaf from waiting where weight >= 50 kg
  take roller from rollers
  put 70% of leaf into rolled as fine
  put rest of leaf into waiting as coarse
  put roller into rollers

step lot lasts 1h, priority 1
  take $(seq -f 's%g' -s , 400) from $1
NET
}

batches_and_399_sacks() {
  echo batch,arrives,kg,grade,age,place
  seq -f 'B%g,06:00,2000,withered,16h,' 20000
  seq -f 'S%g,06:00,50,fine,20h,store' 399
}

# A lot of 400 has 399 sacks, while 20,000 batches are rolled four times each.
lot_a_sack_short() {
  room_with_lot_from store > factory.net
  batches_and_399_sacks > intake.csv
  expect_exit 0 timeout 20 "$PROGRAM" run factory.net intake.csv
  expect_text out "lot   lacks s400 from store: the step already needs $(seq -f 'S%g' -s ', ' 399)"
  expect_text out 'Finished at 22:00+1666, after 80,000 firings.'
  expect_exit 0 timeout 20 "$PROGRAM" ready factory.net intake.csv --at 21:30+1666
  expect_text out 'At 21:30+1666, 1 step can fire.'
}
run_case lot_a_sack_short

# A lot fills slowly from what's rolled, 200 times over. Its history would be over a gigabyte,
# since each sack's row names the other 399, so this stops just before the last lot.
slowly_filling_lot() {
  room_with_lot_from rolled > factory.net
  batches_and_399_sacks > intake.csv
  expect_exit 4 timeout 20 "$PROGRAM" ready factory.net intake.csv --at 23:00+1666 --max-firings 80199
  expect_text out 'Stopped at 22:00+1666, at the limit of 80,199 firings.'
}
run_case slowly_filling_lot

# Prints sacks for the place `$2`. A lot that `waits` never gets sack 300, and nor does one
# that's `swamped` with others. The rest get 5 lots, a sack every 4 hours. In one that `ripens`,
# they come 10 hours too young.
sacks() {
  awk -v shape="$shape" -v state="$1" -v into="$2" "$terms"' BEGIN {
    for (n = 0; n < (state == "waits" ? 400 : 2000); n++) {
      is_short = state == "waits" || state == "swamped"
      i = is_short && n >= 400 ? 1 : n % 400 + 1
      hour = is_short && n < 400 ? 0 : n * 4
      if (is_short && n == 299) continue
      age = state == "ripens" ? "10h" : "20h"
      print "S" n "," hour % 24 ":00+" int(hour / 24) "," i "," grade(i) "," age "," into
    }
  }'
}

room='place waiting holds batches
place yard holds batches
place rollers holds 1 machine
step roll lasts 30m
  take 100 kg to 100 kg of leaf from waiting
  take roller from rollers
  put roller into rollers'

# While a lot is short, 20,000 loads are rolled as quickly as they are with its store empty.
short_lots_of_every_shape() {
  for shape in $shapes; do
    for state in waits swamped fills ripens; do
      { echo $heading; echo Uva,00:00,2000000,coarse,16h,waiting; } > twin.csv
      { cat twin.csv; sacks $state store; } > case.csv
      sacks $state yard >> twin.csv
      for priority in -1 1; do
        { echo "$grades"; echo "$room"; lot $priority 0; } > case.net
        cp case.net twin.net
        expect_as_quick "$shape, $state, priority $priority" ready --at 00:00+415
      done
    done
  done
}
run_case short_lots_of_every_shape
