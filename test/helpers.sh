# What the scripts share. They run the built program, $PROGRAM, and a case belongs in:
# - large_steps.sh if it times the firing of a step with hundreds of takes,
# - waiting_steps.sh if it times other steps while such a step waits,
# - large_runs.sh if it's large in any other way,
# - run.sh if it's small.
set -eu

# Runs a case, which is a function, in an empty folder and a shell of its own. So it has to write
# every file that it reads.
run_case() {
  mkdir "$1"
  (cd "$1"; "$1")
  rm -r "$1"
}

# Runs a command, saves what it prints in the files out and err, and checks its exit code.
expect_exit() {
  expected_code=$1
  shift
  code=0
  "$@" > out 2> err || code=$?
  if [ "$code" != "$expected_code" ]; then
    echo "$*: expected exit code $expected_code, but got $code: $(cat err)"
    exit 1
  fi
}

expect_text() {
  grep -qF -- "$2" "$1" || { echo "expected '$2' in $1, but got: $(cat "$1")"; exit 1; }
}

# Prints an intake of `$1` batches, called B1, B2 and so on. `$2` is the rest of each row, in which
# & stands for the batch's number.
intake_of() {
  echo batch,arrives,kg,grade,age
  seq "$1" | sed "s/.*/B&,$2/"
}
