# Helpers for the scripts that compare two runs. They count processor time, which other work on the
# machine changes less than the time on the clock.

# Runs the program with its output in the file `out`, and sets $ms to the time that it took.
timed() {
  ("$PROGRAM" "$@" > out && times > times)
  ms=$(awk -F '[ms ]+' 'NR == 2 { print int(1000 * (60 * ($1 + $3) + $2 + $4)) }' times)
}

# Fails, and names the case $2, if the last run took much longer than $1 milliseconds.
expect_about() {
  test "$ms" -le $((3 * $1 + 500)) || { echo "$2 took $ms ms, against $1 ms"; exit 1; }
}
