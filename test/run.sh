#!/bin/sh
# Runs the built program on large inputs, and with output that can't be written.
set -eu

# Runs the program, saves what it prints in the files out and err, and checks its exit code.
expect_exit() {
  expected=$1
  shift
  code=0
  "$PROGRAM" "$@" > out 2> err || code=$?
  [ "$code" = "$expected" ] || { echo "$*: exit code $code, not $expected: $(cat err)"; exit 1; }
}

expect_text() {
  grep -qF -- "$1" out || { echo "expected '$1' in: $(head -n 20 out)"; exit 1; }
}

# Checks that there are $1 layers, and that each has one gap for each pass, adding up to one turn.
expect_layers() {
  awk -v expected="$1" '
    $5 == "x" {
      gaps = 0; teeth = 0; layers++
      for (at = 4; at < NF; at += 6) {
        split($(at + 2), share, "/")
        gaps += $at; teeth += $at * share[1]
      }
      if (gaps != $1 + 1 || teeth != share[2]) { print "wrong gaps: " $0; exit 1 }
    }
    END { if (layers != expected) { print layers " layers, not " expected; exit 1 } }
  ' out
}

# The largest numbers, with a ratio that takes as long as it can to repeat.
expect_exit 1 --width 1000000 --line 0.001 --gears 1000000:999999 --sweeps 1000000
expect_text "Rejected: sweep 999999 lands exactly on the first pass."
expect_layers 999999

# Two Fibonacci numbers have a long continued fraction.
expect_exit 0 --width 1000000 --line 0.001 --teeth 514229,832040 --sweeps 514228
expect_text "The best choice is 832040:514229."
expect_layers 514228

# Millions of pairs.
expect_exit 0 --width 20 --line 0.2 --teeth 1-3000
expect_text "of 4,501,500 gear pairs"
expect_layers 10

# Trains that are just at the limit, given and found.
expect_exit 1 --width 1000000 --line 0.001 --gears 100:99,100:91,100:37 --sweeps 1000000
expect_text "Rejected: sweep 333333 lands exactly on the first pass."
expect_layers 333333
expect_exit 0 --width 1000000 --line 0.001 --teeth 1,999,1000 --stages 2 --turns 1000000-1000000 \
  --clearance 0
expect_text "The best choice is 1000:1,1000:1."

# A present train that's just at the limit, with half a million sweeps. It repeats before the last.
expect_exit 0 --width 1000000 --line 0.001 --teeth 514229,832040 --sweeps 514228 \
  --present 100:99,100:91,100:37
expect_text "Your gears 100:99,100:91,100:37 have an evenness of 0.0%, and the best choice has 33.3%."
expect_text "Change to 832040:514229."

# Millions of trains, with a range and without. The first has to take a few seconds at most.
started=$(date +%s)
expect_exit 1 --width 22 --line 0.28 --teeth 10-120 --stages 2 --turns 20-24
[ $(($(date +%s) - started)) -le 5 ] || { echo "two stages took more than 5 s"; exit 1; }
expect_text "Accepted 0 of 232,347 gear trains with 20 to 24 turns a sweep."
expect_exit 0 --width 22 --line 0.28 --teeth 10-120 --stages 2
expect_text "of 19,328,652 gear trains."
expect_layers 10

# Millions more with a fixed stage, where each pair is tried both ways round. The present train is at
# the limit, and has a stage that speeds the guide up.
expect_exit 1 --width 22 --line 0.28 --teeth 10-120 --stages 2 --fixed 40:1 --turns 20-24 \
  --present 1:999,1000:7,1000:143
expect_text "Accepted 0 of 3,882,882 gear trains with 20 to 24 turns a sweep."
expect_text "Yours make 1.000 turns a sweep and repeat at sweep 999999."
expect_text "Yours are outside 20 to 24 turns a sweep."

# A reader that goes away isn't worth a message, but a full disk is.
{
  code=0
  "$PROGRAM" --width 20 --line 0.2 --teeth 1-300 --top 99999 2> err || code=$?
  echo "$code" > code
} | head -n 1 > out
[ "$(cat code)" = 141 ] || { echo "a closed pipe gave exit code $(cat code)"; exit 1; }
[ ! -s err ] || { echo "a closed pipe was reported: $(cat err)"; exit 1; }

# Runs the program with an output that can't be written, and checks that it says so.
expect_lost_output() {
  code=0
  "$PROGRAM" "$@" 2> err || code=$?
  [ "$code" = 3 ] || { echo "$*: lost output gave exit code $code" >&2; exit 1; }
  grep -q "output was lost" err
}

# That holds for everything that the program prints, whatever its exit code would have been.
for request in "--gears 55:21" "--gears 50:20" "--teeth 21,55" "--teeth 20,50" \
  "--teeth 20,50 --turns 8-9" --help -h; do
  expect_lost_output --width 20 --line 0.2 $request >&-
  if [ -w /dev/full ]; then expect_lost_output --width 20 --line 0.2 $request > /dev/full; fi
done
