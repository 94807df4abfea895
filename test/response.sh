#!/bin/sh
# Runs --response on large bridges through the built program, $PROGRAM.
set -eu
. "$(dirname "$0")/helpers.sh"

# Prints a bridge of $1 pontoons, each of which has the lines in $2, between two ramps.
bridge() {
  printf 'repeat 1 to %s\nmass p{i} 1.2e6\n%b\nend\n' "$1" "$2"
  deck_springs "$1"
  printf 'spring west ground p1 9e7\nspring east p%s ground 9e7\n' "$1"
}

# Checks that the model on standard input has $2 lines of response at $1, of which $3 is one.
expect_row() {
  timeout 60 "$PROGRAM" - --response "$1" > out
  [ "$(wc -l < out)" -eq "$2" ] && grep -qx -- "$3" out \
    || { echo "expected $2 lines with $3, but got $(wc -l < out): $(head -n 5 out)"; exit 1; }
}

afloat='spring float{i} p{i} ground 6e6\ndamper drag{i} p{i} ground 3e5\nwave w{i} p{i} 8e5'
at_sea='spring float{i} p{i} sea 6e6\ndamper drag{i} p{i} sea 3e5'
tower() { printf 'mass tower 5e6\nspring leg tower ground 1e9\n'; }

{ sea; bridge 20000 "$at_sea"; } | "$PROGRAM" - --response 4:9:4 > out
diff - out <<'CSV'
period_s,mass,travel_m,part,force_N,lost_W
4.000,p32,4.983e-1,west,5.560e6,4.446e8
8.000,p25,5.808e-1,west,8.462e6,9.530e6
CSV

# Far from the ramps, a pontoon moves as it would by itself.
bridge 100000 "$afloat" | expect_row 8 500002 'p50000,mass,1.519e-1,1.125e5,0'
{ sea; bridge 100000 "$at_sea"; } | expect_row 8 400003 'p50000,mass,5.808e-1,4.299e5,0'
bridge 100 "$afloat" | expect_row 1:10.99:0.01 1001 '8.000,p[0-9]*,1.519e-1,.*'

# The largest model that's allowed. In the middle, each pontoon has a bob that's in tune and holds
# it still, so the bob's spring has the whole of the wave's force.
bob='mass bob{i} 1e5\nspring tuner{i} bob{i} p{i} 986960.4401089358'
{ tower; bridge 124999 "$afloat\nspring stay{i} tower p{i} 2e6\n$bob"; } \
  | expect_row 2 999996 'tuner50000,spring,8.106e-1,8.000e5,0'

# Each pontoon is in tune while its neighbors are held. They push the tower all the same.
in_tune='spring float{i} p{i} ground 107496404.50091568\nwave w{i} p{i} 8e5'
{ tower; bridge 100000 "$in_tune\nspring stay{i} tower p{i} 2e6"; } \
  | expect_row 0.5 500004 'leg,spring,9.746e-3,9.746e6,0'

# The floats are a millionth off resonance, and nothing damps them, so the deck has still points.
bridge 100000 'spring float{i} p{i} ground 11843513.437781949\nwave w{i} p{i} 8e5' \
  | expect_row 2 400002 'p50000,mass,2.076e5,2.458e12,0'

# Dampers of 0 cost next to nothing, even where they'd make a raft of the deck.
{ bridge 100000 "$afloat"
  for span in 300 317; do
    printf 'repeat 1 to 99000\ndamper off%s_{i} p{i} p{i+%s} 0\nend\n' "$span" "$span"
  done; } | expect_row 8 698002 'p50000,mass,1.519e-1,1.125e5,0'
