#!/bin/sh
# Tests the output and exit codes of the built program, $PROGRAM. It runs in an empty folder.
set -eu

# Runs a command, saves what it prints in the files out and err, and checks its exit code.
expect_exit() {
  expected_code=$1
  shift
  code=0
  "$@" > out 2> err || code=$?
  if [ "$code" != "$expected_code" ]; then
    echo "$*: expected exit code $expected_code, but got $code: $(cat err)"
    exit 1
  fi
}

expect_text() {
  grep -qF -- "$2" "$1" || { echo "expected '$2' in $1, but got: $(cat "$1")"; exit 1; }
}

echo 'place shed holds batches' > factory.net
expect_exit 0 "$PROGRAM" check factory.net
expect_text out 'well formed'

expect_exit 2 "$PROGRAM" check missing
expect_text err 'no such file or folder'

if [ -w /dev/full ]; then
  expect_exit 3 sh -c '"$PROGRAM" check factory.net > /dev/full'
  expect_text err 'the output is incomplete'
fi

expect_exit 0 "$PROGRAM" --help
expect_text out usage

# Each batch is rolled five times, at 320, 160, 80, 40 and 20 kg.
cat > factory.net <<'NET'
grades coarse, fine
place waiting holds batches
place rolled holds batches
place rollers holds 4 machines
intake goes into waiting

step roll lasts 30m
  take leaf from waiting where weight >= 20 kg
  take roller from rollers
  put 50% of leaf into rolled as fine
  put rest of leaf into waiting
  put roller into rollers

conserve rollers = count of rollers
conserve leaf = weight of everything
NET

echo batch,arrives,kg,grade,age > intake.csv
seq 20000 | sed 's/.*/B&,06:00,320,coarse,0m/' >> intake.csv

# This run is as long as the default limit allows.
expect_exit 0 "$PROGRAM" run factory.net intake.csv
expect_text out '6200000 kg in 100,000 batches'
expect_text out '200000 kg in 20,000 batches'
expect_text out 'Finished at 02:00+521, after 100,000 firings.'

expect_exit 0 "$PROGRAM" ready factory.net intake.csv --at 01:30+521
expect_text out 'At 01:30+521, 1 step can fire.'

echo last,06:00,20,coarse,0m >> intake.csv
expect_exit 4 "$PROGRAM" run factory.net intake.csv
expect_text err 'at the limit of 100,000 firings'
expect_exit 0 "$PROGRAM" run factory.net intake.csv --max-firings 100001

grep -v 'put roller' factory.net > leaky.net
expect_exit 1 "$PROGRAM" run leaky.net intake.csv
expect_text err 'would change the conserved total rollers from 4 to 3'

# Each batch becomes old enough at a different minute, for a step that has no roller.
sed -e 's/holds 4 machines/holds machines/' -e 's/weight >= 20 kg/age >= 20d/' factory.net > idle.net
echo batch,arrives,kg,grade,age > intake.csv
seq 20000 | sed 's/.*/B&,06:00,320,coarse,&m/' >> intake.csv
expect_exit 0 "$PROGRAM" run idle.net intake.csv --until 12:00
expect_text out 'Finished at 06:00, after 0 firings.'

# A large step mustn't slow the others while it waits. This lot of 200 sacks is outranked by
# priority, or by older leaf, or else is short of sacks. Its last take may need one of the oldest.
sacks=$(seq -s , 199 | sed 's/[0-9][0-9]*/sack&/g')
echo batch,arrives,kg,grade,age > intake.csv
seq 10 | sed 's/.*/F&,06:00,50,fine,2h/' >> intake.csv
seq 1990 | sed 's/.*/C&,06:00,50,coarse,1h/' >> intake.csv
seq 2000 | sed 's/.*/S&,06:00,50,stalk,3h/' >> intake.csv

for priority in -1 0 2; do
  for last_grade in 'coarse or fine' fine; do
    cat > lots.net <<NET
grades coarse, fine, stalk
place dried holds batches
place packed holds batches
intake goes into dried

step lot lasts 1h, priority $priority
  take $sacks from packed
  take last from packed where grade is $last_grade

step pack lasts 0m, priority 1
  take tea from dried where grade is coarse or fine
  put tea into packed

step discard lasts 0m
  take refuse from dried where grade is stalk
NET

    # The first lot gets all ten fine sacks, which are the oldest.
    if [ "$last_grade" = fine ]; then firings=4,001; else firings=4,010; fi
    expect_exit 0 timeout 20 "$PROGRAM" run lots.net intake.csv
    expect_text out "Finished at 07:00, after $firings firings."
  done
done

# The heaviest batch there can be is cut as often as the default limit allows.
cat > loads.net <<'NET'
grades coarse, fine
place waiting holds batches
place rolled holds batches
place rollers holds 4 machines
intake goes into waiting

step roll lasts 30m
  take 10000 kg to 10000 kg of leaf from waiting
  take roller from rollers
  put leaf into rolled as fine
  put roller into rollers

conserve leaf = weight of everything
NET

printf 'batch,arrives,kg,grade,age\nUva,06:00,1000000000,coarse,0m\n' > intake.csv
expect_exit 0 timeout 20 "$PROGRAM" run loads.net intake.csv
expect_text out '10000 kg into load.99999; 10000 kg stays'
expect_text out 'Finished at 02:00+521, after 100,000 firings.'

# A load mustn't slow the other steps while 100,000 batches pile up for it. It's short of a machine,
# or of leaf that's old enough, or of leaf that's young enough.
for takes in \
  '1 kg to 1000000000 kg of tea from rolled\n  take a, b, c, d, e from rollers' \
  '1000000000 kg to 1000000000 kg of tea from rolled where age > 100d, or less after 900d' \
  '900000000 kg to 900000000 kg of tea from rolled where age < 300d, or less after 300d'
do
  { cat loads.net; printf 'step ship lasts 1h, priority 1\n  take %b\n' "$takes"; } > ship.net
  expect_exit 0 timeout 20 "$PROGRAM" ready ship.net intake.csv --at 01:59+521
  expect_text out 'ship  lacks'
  expect_text out 'At 01:59+521, 0 steps can fire.'
done

# One load takes all of those batches, but for a gram.
{ cat loads.net; echo 'step ship lasts 1h'; } > ship.net
echo '  take 999999999 kg to 999999999.999 kg of tea from rolled' >> ship.net
expect_exit 1 timeout 20 "$PROGRAM" run ship.net intake.csv --max-firings 100001
expect_text err 'load.99999, 9999.999 kg of load.100000) would change'
expect_text err 'from 1000000000 kg to 0.001 kg'

# Once that load is put somewhere, its history counts most of its batches, and stays narrow.
echo '  put tea into waiting as fine' >> ship.net
sed 's/of leaf from waiting/& where grade is coarse/' ship.net > shipped.net
expect_exit 0 timeout 20 "$PROGRAM" run shipped.net intake.csv --max-firings 100001
expect_text out 'load.1, load.2, load.3, load.4, load.5 and 99,995 more  999999999.999 kg from rolled'
expect_text out '9999.999 kg into load.100001; 0.001 kg stays'

# The heaviest batch there can be is cut into as many loads again, and their shares are rounded.
sed 's/put leaf into .*/put 33.33% of leaf into rolled as fine\n  put 66.67% of leaf into rolled as coarse/' \
  loads.net > weighed.net
echo 'weigh to the nearest 7 kg' >> weighed.net
expect_exit 0 timeout 20 "$PROGRAM" run weighed.net intake.csv
expect_text out 'load.100000.1: 3332 kg fine in rolled; load.100000.2: 6668 kg coarse in rolled'
expect_text out '1000000000 kg in 200,000 batches'

# A dryer takes all 200 of its trays from one place, for each of 5,000 batches.
cat > trays.net <<NET
grades green
place shed holds batches
place dried holds batches
place trays holds 200 machines
intake goes into shed

step dry lasts 25m
  take leaf from shed
  take $(seq -f 't%g' -s , 200) from trays
  put leaf into dried
$(seq -f '  put t%g into trays' 200)
NET

{ echo batch,arrives,kg,grade,age; seq -f 'B%g,06:00,50,green,2h' 5000; } > intake.csv
expect_exit 0 timeout 20 "$PROGRAM" run trays.net intake.csv
expect_text out 'Finished at 01:20+87, after 5,000 firings.'
expect_exit 0 timeout 20 "$PROGRAM" ready trays.net intake.csv --at 00:55+87
expect_text out "takes B5000, $(seq -f 'trays#%g' -s ', ' 200)"

# One firing blends 1,000 sacks.
cat > blend.net <<NET
grades green
place shed holds batches
place blended holds batches
intake goes into shed

step blend lasts 1h
  take $(seq -f 's%g' -s , 1000) from shed
  put $(seq -f 's%g' -s ' + ' 1000) into blended as green
NET

head -n 1001 intake.csv > sacks.csv
expect_exit 0 timeout 5 "$PROGRAM" run blend.net sacks.csv
expect_text out 'blended  50000 kg in 1 batch'

# A lot of 400 has 399 sacks, while 20,000 batches are rolled four times each.
cat > short.net <<NET
grades withered, coarse, fine
place waiting holds batches
place rolled holds batches
place store holds batches
place rollers holds 1 machine
intake goes into waiting

step roll lasts 30m
  take leaf from waiting where weight >= 50 kg
  take roller from rollers
  put 70% of leaf into rolled as fine
  put rest of leaf into waiting as coarse
  put roller into rollers

step lot lasts 1h, priority 1
  take $(seq -f 's%g' -s , 400) from store
NET

{
  echo batch,arrives,kg,grade,age,place
  seq -f 'B%g,06:00,2000,withered,16h,' 20000
  seq -f 'S%g,06:00,50,fine,20h,store' 399
} > intake.csv
expect_exit 0 timeout 20 "$PROGRAM" run short.net intake.csv
expect_text out "lot   lacks s400 from store: the step already needs $(seq -f 'S%g' -s ', ' 399)"
expect_text out 'Finished at 22:00+1666, after 80,000 firings.'
expect_exit 0 timeout 20 "$PROGRAM" ready short.net intake.csv --at 21:30+1666
expect_text out 'At 21:30+1666, 1 step can fire.'

# The lot fills slowly from what's rolled, 200 times over. Its history would be over a gigabyte,
# since each sack's row names the other 399, so this stops just before the last lot.
sed 's/from store/from rolled/' short.net > filling.net
expect_exit 4 timeout 20 "$PROGRAM" ready filling.net intake.csv --at 23:00+1666 --max-firings 80199
expect_text out 'Stopped at 22:00+1666, at the limit of 80,199 firings.'
