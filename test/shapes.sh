# However a large step's takes are written, it has to be about as quick as a plain twin that does
# the same work. These helpers write lots of several shapes, and time a case against its twin, so a
# slow machine doesn't matter.

# Runs twin.net on twin.csv, and then case.net on case.csv, with the options that follow `$1`.
# The case may take three times as long and 5 s more, and has to end with the same line.
expect_as_quick() {
  title=$1
  command=$2
  shift 2
  start=$(date +%s%N)
  "$PROGRAM" "$command" twin.net twin.csv "$@" > twin.out
  limit=$((5 + ($(date +%s%N) - start) * 3 / 1000000000))
  if ! timeout "$limit" "$PROGRAM" "$command" case.net case.csv "$@" > case.out; then
    echo "$title: failed, or took over $limit s"
    exit 1
  fi

  if [ "$(tail -n 1 case.out)" != "$(tail -n 1 twin.out)" ]; then
    echo "$title: expected '$(tail -n 1 twin.out)', but got '$(tail -n 1 case.out)'"
    exit 1
  fi
}

# A lot has 400 takes, and sack i suits take i. The later sacks are the older ones, so the early
# takes would like the sacks that the choosy ones can't do without.
shapes='alike last_is_fine half_are_fine alternate overlapping all_different'
terms='
  function wish(i) {
    if (shape == "all_different") return " and weight >= " i " kg"
    if (shape == "overlapping" && i > 100) return " and grade is fine or " (i % 2 ? "tip" : "dust")
    return grade(i) == "fine" ? " and grade is fine" : ""
  }
  function grade(i) {
    if (shape == "last_is_fine" && i == 400) return "fine"
    if (shape == "half_are_fine" && i > 200) return "fine"
    if (shape == "alternate" && i % 2 == 0) return "fine"
    if (shape == "overlapping" && i > 100) return i % 4 == 0 ? "fine" : i % 2 ? "tip" : "dust"
    return "coarse"
  }
  function place(i) { return apart ? "store" i : "store" }'

# Prints a lot of priority `$1`, which takes from one store, or from 400 if `$2` is 1.
lot() {
  awk -v shape="$shape" -v priority="$1" -v apart="$2" "$terms"' BEGIN {
    for (i = 1; i <= (apart ? 400 : 1); i++) print "place " place(i) " holds batches"
    print "step lot lasts 1h, priority " priority
    for (i = 1; i <= 400; i++) print "take s" i " from " place(i) " where age >= 20h" wish(i)
  }'
}

heading=batch,arrives,kg,grade,age,place
grades='grades coarse, fine, tip, dust'
