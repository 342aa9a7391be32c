#!/bin/sh
# Tests the output and exit codes of the built program, $PROGRAM. It runs in an empty folder.
set -eu

# Runs a command, saves what it prints in the files out and err, and checks its exit code.
expect_exit() {
  expected_code=$1
  shift
  code=0
  "$@" > out 2> err || code=$?
  if [ "$code" != "$expected_code" ]; then
    echo "$*: expected exit code $expected_code, but got $code: $(cat err)"
    exit 1
  fi
}

expect_text() {
  grep -qF -- "$2" "$1" || { echo "expected '$2' in $1, but got: $(cat "$1")"; exit 1; }
}

# The arguments have to give --length. Any other option among them replaces the one below.
run_with() {
  "$PROGRAM" --width 20 --sett 12 --repeat 8 --waste 24 \
    --warp-take-up 10% --warp-shrinkage 8% --weft-take-up 5% --weft-shrinkage 12% "$@"
}

# README.md's plain cloth of 20 by 60.
run_plain() { run_with --length 60 "$@"; }

expect_exit 0 run_plain
expect_text out '288 (36 repeats of 8)'
expect_text out '772 yd'

expect_exit 2 run_plain --sett 0
expect_text err 'has to be more than 0'

expect_exit 2 run_plain --length=4x28
expect_text err 'join the pieces with +'

run_to_full_disk() { run_plain > /dev/full; }
expect_exit 1 run_to_full_disk
expect_text err 'the output is incomplete'

expect_exit 0 "$PROGRAM" --help
expect_text out usage
expect_text out 'Four towels'
expect_text out 'A scarf of 70'
expect_text out '(one of inches, in, cm)'

# The program sets no limit on digits, so try arguments of nearly the longest that Linux passes.
# A width of 20.064 fits perfectly.
zeros=$(printf '%0100000d' 0)
expect_exit 0 run_plain --width "20.064$zeros" --sett "12.$zeros" --weft-take-up "5.$zeros%"
expect_text out '288 (36 repeats of 8)'
expect_exit 0 run_plain --width "20.064${zeros}1" --sett "12.$zeros" --weft-take-up "5.$zeros%"
expect_text out '296 (37 repeats of 8)'

# The proof that it never crashes leaves out the stack, so make all nine numbers that long. Each is
# a hair under a round one, which leaves the figures easy to check: 12 picks that fill a hair over 3,
# and 1 of waste.
nines=$(printf '%0131000d' 0 | tr 0 9)
run_longest() {
  run_with --width "8.$nines" --sett "1.$nines" --picks "3.$nines" --waste "0.$nines" \
    --warp-take-up "49.$nines%" --warp-shrinkage "49.$nines%" \
    --weft-take-up "49.$nines%" --weft-shrinkage "49.$nines%" "$@"
}
expect_exit 0 run_longest --length "0.74$nines"
expect_text out 'Warp ends         72 (9 repeats of 8)'
expect_text out 'Warp yarn         8.02 yd'
expect_text out 'Weft yarn         12.01 yd'
[ "$(grep '^Weft picks' out)" = "Weft picks        12 (3.$nines per in)" ] ||
  { echo "the picks per unit aren't shown in full"; exit 1; }

# The most pieces, each in a group of its own, with all twelve numbers as long as they can be. A piece
# takes 12 picks and 3.01, a hem 4 picks and 1.01, a fringe 1, and the sample 8 picks and 2.01.
pieces=0.74$(printf '%0120d' 0 | tr 0 9)
pieces=$(yes "$pieces" | head -n 1000 | paste -s -d + -)
run_largest() {
  run_longest --length "$pieces" --hem "0.24$nines" --fringe "0.49$nines" --sample "1.$nines" "$@"
}
expect_exit 0 run_largest
expect_text out 'Length of an end  7033.01 in'
expect_text out 'Weft picks        20008 (3.99'
expect_text out 'Piece 1000        3.01 in (12 picks), plus hems'
expect_exit 0 run_largest --fringe-in-waste
expect_text out 'Length of an end  7032.01 in'
expect_text out 'Each fringe       1 in (last from the waste; leaves nothing for tying on)'

expect_exit 2 run_with --length "1${zeros}x28"
expect_text err '--length'
