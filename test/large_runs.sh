#!/bin/sh
# Tests runs with very many batches or firings, and the largest loads. No step here has many takes.
. "$(dirname "$0")/helpers.sh"

# Prints a room with four rollers. `$1` is what its step takes, and the others are what it puts.
rolling_room() {
  leaf=$1
  shift
  cat <<NET
grades coarse, fine
place waiting holds batches
place rolled holds batches
place rollers holds 4 machines
intake goes into waiting

step roll lasts 30m
  take $leaf
  take roller from rollers
$(printf '  put %s\n' "$@")
  put roller into rollers

conserve rollers = count of rollers
conserve leaf = weight of everything
NET
}

# Here a batch of 320 kg is rolled five times, at 320, 160, 80, 40 and 20 kg.
halving_room() {
  rolling_room 'leaf from waiting where weight >= 20 kg' \
    '50% of leaf into rolled as fine' 'rest of leaf into waiting'
}

# The heaviest batch there can be fills as many of these loads as the default limit allows.
ten_tonnes='10000 kg to 10000 kg of leaf from waiting'
heaviest_intake() { intake_of 1 06:00,1000000000,coarse,0m; }
loading_room() { rolling_room "$ten_tonnes" 'leaf into rolled as fine'; }

as_many_firings_as_the_limit() {
  halving_room > factory.net
  intake_of 20000 06:00,320,coarse,0m > intake.csv
  expect_exit 0 "$PROGRAM" run factory.net intake.csv
  expect_text out '6200000 kg in 100,000 batches'
  expect_text out '200000 kg in 20,000 batches'
  expect_text out 'Finished at 02:00+521, after 100,000 firings.'

  expect_exit 0 "$PROGRAM" ready factory.net intake.csv --at 01:30+521
  expect_text out 'At 01:30+521, 1 step can fire.'
}
run_case as_many_firings_as_the_limit

one_firing_over_the_limit() {
  halving_room > factory.net
  { intake_of 20000 06:00,320,coarse,0m; echo last,06:00,20,coarse,0m; } > intake.csv
  expect_exit 4 "$PROGRAM" run factory.net intake.csv
  expect_text err 'at the limit of 100,000 firings'
  expect_exit 0 "$PROGRAM" run factory.net intake.csv --max-firings 100001
}
run_case one_firing_over_the_limit

lost_roller() {
  halving_room | grep -v 'put roller' > factory.net
  { intake_of 20000 06:00,320,coarse,0m; echo last,06:00,20,coarse,0m; } > intake.csv
  expect_exit 1 "$PROGRAM" run factory.net intake.csv
  expect_text err 'would change the conserved total rollers from 4 to 3'
}
run_case lost_roller

# Each batch becomes old enough at a different minute, for a step that has no roller.
ripening_in_vain() {
  halving_room | sed -e 's/holds 4 machines/holds machines/' -e 's/weight >= 20 kg/age >= 20d/' \
    > factory.net
  intake_of 20000 '06:00,320,coarse,&m' > intake.csv
  expect_exit 0 "$PROGRAM" run factory.net intake.csv --until 12:00
  expect_text out 'Finished at 06:00, after 0 firings.'
}
run_case ripening_in_vain

many_loads_from_one_batch() {
  loading_room > factory.net
  heaviest_intake > intake.csv
  expect_exit 0 timeout 20 "$PROGRAM" run factory.net intake.csv
  expect_text out '10000 kg into load.99999; 10000 kg stays'
  expect_text out 'Finished at 02:00+521, after 100,000 firings.'
}
run_case many_loads_from_one_batch

many_loads_with_rounded_shares() {
  {
    rolling_room "$ten_tonnes" \
      '33.33% of leaf into rolled as fine' '66.67% of leaf into rolled as coarse'
    echo 'weigh to the nearest 7 kg'
  } > factory.net
  heaviest_intake > intake.csv
  expect_exit 0 timeout 20 "$PROGRAM" run factory.net intake.csv
  expect_text out 'load.100000.1: 3332 kg fine in rolled; load.100000.2: 6668 kg coarse in rolled'
  expect_text out '1000000000 kg in 200,000 batches'
}
run_case many_loads_with_rounded_shares

# A load mustn't slow the other steps while 100,000 batches pile up for it. It's short of a machine,
# or of leaf that's old enough, or of leaf that's young enough.
waiting_load() {
  heaviest_intake > intake.csv
  for takes in \
    '1 kg to 1000000000 kg of tea from rolled\n  take a, b, c, d, e from rollers' \
    '1000000000 kg to 1000000000 kg of tea from rolled where age > 100d, or less after 900d' \
    '900000000 kg to 900000000 kg of tea from rolled where age < 300d, or less after 300d'
  do
    { loading_room; printf 'step ship lasts 1h, priority 1\n  take %b\n' "$takes"; } > factory.net
    expect_exit 0 timeout 20 "$PROGRAM" ready factory.net intake.csv --at 01:59+521
    expect_text out 'ship  lacks'
    expect_text out 'At 01:59+521, 0 steps can fire.'
  done
}
run_case waiting_load

# Prints a step whose one load takes all 100,000 rolled batches, but for a gram, and puts nothing.
ship_step() {
  echo 'step ship lasts 1h'
  echo '  take 999999999 kg to 999999999.999 kg of tea from rolled'
}

huge_load_that_is_refused() {
  { loading_room; ship_step; } > factory.net
  heaviest_intake > intake.csv
  expect_exit 1 timeout 20 "$PROGRAM" run factory.net intake.csv --max-firings 100001
  expect_text err 'load.99999, 9999.999 kg of load.100000) would change'
  expect_text err 'from 1000000000 kg to 0.001 kg'
}
run_case huge_load_that_is_refused

# The load's history counts most of its batches, and stays narrow.
huge_load_that_is_put() {
  {
    rolling_room "$ten_tonnes where grade is coarse" 'leaf into rolled as fine'
    ship_step
    echo '  put tea into waiting as fine'
  } > factory.net
  heaviest_intake > intake.csv
  expect_exit 0 timeout 20 "$PROGRAM" run factory.net intake.csv --max-firings 100001
  expect_text out 'load.1, load.2, load.3, load.4, load.5 and 99,995 more  999999999.999 kg from rolled'
  expect_text out '9999.999 kg into load.100001; 0.001 kg stays'
}
run_case huge_load_that_is_put
