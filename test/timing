# Helpers for the scripts that compare two runs. They count processor time, which other work on the
# machine changes less than the time on the clock.

# Runs the program with its output in the file `out`, and sets $ms to the time that it took.
timed() {
  ("$PROGRAM" "$@" > out && times > times)
  ms=$(awk -F '[ms ]+' 'NR == 2 { print int(1000 * (60 * ($1 + $3) + $2 + $4)) }' times)
}

is_about() { test "$1" -le $((3 * $2 + 500)); }

# Fails, and names the case $3, if $1 milliseconds is much longer than $2.
expect_about() {
  is_about "$1" "$2" || { echo "$3 took $1 ms, against $2 ms"; exit 1; }
}
