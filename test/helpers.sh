# What the scripts share. This has no #! line, so that it isn't run as a test itself.

# expect_exit CODE NAME COMMAND...
# Runs the command, saves what it prints in the files NAME and NAME.err, and checks its exit code.
expect_exit() {
  expected_code=$1
  output=$2
  shift 2
  code=0
  "$@" > "$output" 2> "$output.err" || code=$?
  if [ "$code" != "$expected_code" ]; then
    echo "$*: expected exit code $expected_code, but got $code (124 is a timeout)"
    cat "$output.err"
    exit 1
  fi
}

# expect_lines COUNT PATTERN
# Checks how many lines of the file `out` match.
expect_lines() {
  found=$(grep -c -- "$2" out || true)
  [ "$found" = "$1" ] || { echo "expected $1 lines like '$2', but got $found"; exit 1; }
}

# timed CODE NAME COMMAND...
# Does as expect_exit does, within 200 seconds, and saves the milliseconds that it took in NAME.ms.
# Run two side by side to compare them, so that whatever else the machine is doing slows both.
timed() {
  expected_code=$1
  output=$2
  shift 2
  start=$(date +%s%N)
  expect_exit "$expected_code" "$output" timeout 200 "$@"
  echo $((($(date +%s%N) - start) / 1000000)) > "$output.ms"
}

# The directions to turn a drawing in, since a sweep may be slow in just one.
directions='1,0 0,1 1,1'

# turned X,Y
# Copies a drawing from standard input, turned so that 1,0 goes to X,Y. It keeps six decimal places.
turned() {
  awk -v c="${1%,*}" -v s="${1#*,}" -v OFMT=%.6f '
    { print c * $1 - s * $2, s * $1 + c * $2, c * $3 - s * $4, s * $3 + c * $4 }'
}
