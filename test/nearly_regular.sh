#!/bin/sh
# The built program, $PROGRAM, folds a long bridge in about the time that it takes to draw all of it.
set -eu
. "$(dirname "$0")/helpers.sh"

# Checks that folded.svg has $1 pontoons, and that its frames and links have the counts in $2.
expect_folds() {
  pontoons=$(grep -c "class='pontoon'" folded.svg)
  counts=$(sed -n 's/.*>× \([0-9,]*\)<.*/\1/p' folded.svg | paste -sd " ")
  [ "$pontoons: $counts" = "$1: $2" ] \
    || { echo "expected $1: $2, but got $pontoons: $counts"; exit 1; }
}

# Prints the pontoons from $1 to $2, which have the mass $3 and float on $4.
pontoons() {
  printf 'repeat %s to %s\nmass p{i} %s\nspring float{i} p{i} %s 6e6\nend\n' "$@"
}

{
  sea; pontoons 1 100000 1.2e6 sea; deck_springs 100000
  echo 'spring mooring p25000 ground 2e6'
} | expect_quick 'one mooring'
expect_folds 5 '24,998 74,999 24,998 74,999'
grep -qF '300,000 independent' folded.svg

{
  sea; pontoons 1 50000 1.2e6 sea; deck_springs 50000
  printf 'mass tower 1e7\nrepeat 25001 to 50000\nspring stay{i} tower p{i} 1e5\nend\n'
} | expect_quick 'a stayed half'
expect_folds 25003 '24,999 24,999'
grep -qF '175,000 independent' folded.svg

{
  pontoons 1 100000 1.2e6 ground; deck_springs 100000
  seq 1000 1000 100000 | sed 's/.*/spring mooring& p& ground 2e6/'
} | expect_quick 'a mooring on every thousandth'
expect_folds 201 "998$(seq 99 | sed 's/.*/ 999/' | tr -d '\n')"

{
  pontoons 1 50000 1.2e6 ground; pontoons 50001 100000 '{i+1000000}' ground
  deck_springs 100000
} | expect_quick 'a graded half'
expect_folds 50002 '49,999'

# Prints a deck of 50,000 pontoons for the seed $1. It has up to three stretches, each of which is
# graded or has up to three kinds of pontoon in turn. A few odd components are added anywhere, and a
# few more at even spacings, which may be short or long.
drawn_bridge() {
  awk -v state="$1" '
    function below(limit) { state = (state * 48271 + 11) % 2147483647; return state % limit }
    function odd(at, kind) {
      if (kind == 0) print "spring odd" ++odds, "p" at, "ground"
      if (kind == 1) print "wave odd" ++odds, "p" at
      if (kind == 2) print "damper odd" ++odds, "p" at, "p" (at + 5) % count
    }
    BEGIN {
      count = 50000
      water = below(2) ? "sea" : "ground"
      if (water == "sea") print "joint sea\nmotion swell sea"
      for (at = 0; at < count; at++) {
        if (at == stretch_end) {
          kinds = below(5) ? 1 + below(3) : count
          stretch_end += 17000 + below(33000)
        }
        print "mass p" at, 1 + at % kinds
        print "spring float" at, "p" at, water
        if (at > 0) print "spring deck" at, "p" at - 1, "p" at
      }
      for (left = 1 + below(4); left > 0; left--) odd(below(count), below(3))
      for (left = below(3); left > 0; left--) {
        spacing = 2 + below(below(2) ? 200 : 10000)
        kind = below(3)
        for (at = below(count); at < count; at += spacing) odd(at, kind)
      }
    }'
}

for seed in $(seq 10); do drawn_bridge "$seed" | expect_quick "the bridge for seed $seed"; done
