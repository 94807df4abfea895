#!/bin/sh
# Runs bridges far larger than a real one through the built program, $PROGRAM.
set -eu

cat > long.bridge <<'MODEL'
mass p0
repeat 1 to 100000
  mass p{i}
  spring k{i} p{i-1} p{i}
end
MODEL
"$PROGRAM" long.bridge > long.svg
grep -qF '200,001 independent energy stores' long.svg
grep -qF '× 99,999' long.svg
"$PROGRAM" long.bridge --text > long.txt
[ "$(grep -c 'shares one' long.txt)" = 200001 ]

# Draws 100,000 pontoons in stretches of $1 like ones, and checks that looking for the folds takes
# little longer than drawing them all does.
expect_quick_search() {
  awk -v size="$1" 'BEGIN { for (i = 0; i < 100000; i++) print "mass p" i, int(i / size) + 1 }' > row
  began=$(date +%s)
  "$PROGRAM" row --unfolded > /dev/null
  allowed=$((4 * ($(date +%s) - began) + 5))
  timeout "$allowed" "$PROGRAM" row > row.svg || { echo "stretches of $1 were too slow"; exit 1; }
  [ "$(grep -c "class='pontoon'" row.svg)" = $((100000 / $1)) ]
}

expect_quick_search 1
expect_quick_search 100

# All of these joints simplify into one junction.
printf 'mass j0\nrepeat 1 to 20000\njoint j{i}\nspring k{i} j{i-1} j{i}\nend\n' > series.bridge
"$PROGRAM" series.bridge --text > series.txt
[ "$(grep -c 'shares one force' series.txt)" = 1 ]

# Unfolded, every pontoon has a cable to one sea, and they all need lanes of their own.
cat > sea.bridge <<'MODEL'
joint sea
motion swell sea
repeat 1 to 20000
  mass p{i}
  spring float{i} p{i} sea
end
MODEL
"$PROGRAM" sea.bridge --unfolded > sea.svg
[ "$(grep -c "class='link'" sea.svg)" = 80002 ]  # One of them is in the legend.
"$PROGRAM" sea.bridge > sea.svg
[ "$(grep -c '>× 20,000<' sea.svg)" = 2 ]

# The largest model that's allowed, with a sea for each pair and a tide under them all.
cat > pairs.bridge <<'MODEL'
joint tide
motion flood tide
repeat 1 to 124999
  joint sea{i}
  motion swell{i} sea{i}
  mass port{i}
  mass star{i}
  spring left{i} port{i} sea{i}
  spring right{i} star{i} sea{i}
  spring beam{i} port{i} star{i}
  damper drag{i} port{i} tide
end
MODEL
"$PROGRAM" pairs.bridge > pairs.svg
[ "$(grep -c "class='pontoon'" pairs.svg)" = 2 ]
[ "$(grep -c '>× 124,999<' pairs.svg)" = 2 ]
