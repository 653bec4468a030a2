#!/bin/sh
# However a large step's takes are written, it has to be about as quick as a plain twin that does
# the same work. Each case is timed against its twin, so a slow machine doesn't matter.
set -eu

# Runs twin.net on twin.csv, and then case.net on case.csv, with the options that follow `$1`.
# The case may take three times as long and 5 s more, and has to end with the same line.
expect_as_quick() {
  title=$1
  command=$2
  shift 2
  start=$(date +%s%N)
  "$PROGRAM" "$command" twin.net twin.csv "$@" > twin.out
  limit=$((5 + ($(date +%s%N) - start) * 3 / 1000000000))
  if ! timeout "$limit" "$PROGRAM" "$command" case.net case.csv "$@" > case.out; then
    echo "$title: failed, or took over $limit s"
    exit 1
  fi

  if [ "$(tail -n 1 case.out)" != "$(tail -n 1 twin.out)" ]; then
    echo "$title: expected '$(tail -n 1 twin.out)', but got '$(tail -n 1 case.out)'"
    exit 1
  fi
}

# A lot has 400 takes, and sack i suits take i. The later sacks are the older ones, so the early
# takes would like the sacks that the choosy ones can't do without.
shapes='alike last_is_fine half_are_fine alternate overlapping all_different'
terms='
  function wish(i) {
    if (shape == "all_different") return " and weight >= " i " kg"
    if (shape == "overlapping" && i > 100) return " and grade is fine or " (i % 2 ? "tip" : "dust")
    return grade(i) == "fine" ? " and grade is fine" : ""
  }
  function grade(i) {
    if (shape == "last_is_fine" && i == 400) return "fine"
    if (shape == "half_are_fine" && i > 200) return "fine"
    if (shape == "alternate" && i % 2 == 0) return "fine"
    if (shape == "overlapping" && i > 100) return i % 4 == 0 ? "fine" : i % 2 ? "tip" : "dust"
    return "coarse"
  }
  function place(i) { return apart ? "store" i : "store" }'

# Prints a lot of priority `$1`, which takes from one store, or from 400 if `$2` is 1.
lot() {
  awk -v shape="$shape" -v priority="$1" -v apart="$2" "$terms"' BEGIN {
    for (i = 1; i <= (apart ? 400 : 1); i++) print "place " place(i) " holds batches"
    print "step lot lasts 1h, priority " priority
    for (i = 1; i <= 400; i++) print "take s" i " from " place(i) " where age >= 20h" wish(i)
  }'
}

# Prints the sacks for three lots, a day apart. They go to one store, or to 400 if `$1` is 1.
full_lots() {
  awk -v shape="$shape" -v apart="$1" "$terms"' BEGIN {
    for (day = 0; day < 3; day++) for (i = 1; i <= 400; i++)
      print "S" day "-" i ",06:00+" day "," i "," grade(i) ",20h" i "m," place(i)
  }'
}

heading=batch,arrives,kg,grade,age,place
grades='grades coarse, fine, tip, dust'

# Taking from one place is as quick as taking each sack from a place of its own.
for shape in $shapes; do
  { echo "$grades"; lot 0 1; } > twin.net
  { echo "$grades"; lot 0 0; } > case.net
  { echo $heading; full_lots 1; } > twin.csv
  { echo $heading; full_lots 0; } > case.csv
  expect_as_quick "$shape, run" run
  grep -qF 'after 3 firings' case.out
  expect_as_quick "$shape, ready" ready --at 06:00+2
done

# Prints sacks for the place `$2`. A lot that `waits` never gets sack 300, and nor does one
# that's `swamped` with others. The rest get 5 lots, a sack every 4 hours. In one that `ripens`,
# they come 10 hours too young.
sacks() {
  awk -v shape="$shape" -v state="$1" -v into="$2" "$terms"' BEGIN {
    for (n = 0; n < (state == "waits" ? 400 : 2000); n++) {
      is_short = state == "waits" || state == "swamped"
      i = is_short && n >= 400 ? 1 : n % 400 + 1
      hour = is_short && n < 400 ? 0 : n * 4
      if (is_short && n == 299) continue
      age = state == "ripens" ? "10h" : "20h"
      print "S" n "," hour % 24 ":00+" int(hour / 24) "," i "," grade(i) "," age "," into
    }
  }'
}

room='place waiting holds batches
place yard holds batches
place rollers holds 1 machine
step roll lasts 30m
  take 100 kg to 100 kg of leaf from waiting
  take roller from rollers
  put roller into rollers'

# While a lot is short, 20,000 loads are rolled as quickly as they are with its store empty.
for shape in $shapes; do
  for state in waits swamped fills ripens; do
    { echo $heading; echo Uva,00:00,2000000,coarse,16h,waiting; } > twin.csv
    { cat twin.csv; sacks $state store; } > case.csv
    sacks $state yard >> twin.csv
    for priority in -1 1; do
      { echo "$grades"; echo "$room"; lot $priority 0; } > case.net
      cp case.net twin.net
      expect_as_quick "$shape, $state, priority $priority" ready --at 00:00+415
    done
  done
done
