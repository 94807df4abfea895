#!/bin/sh
# Runs bridges far larger than a real one through the built program, $PROGRAM.
set -eu
. "$(dirname "$0")/helpers.sh"

cat > long.bridge <<'MODEL'
mass p0
repeat 1 to 100000
  mass p{i}
  spring k{i} p{i-1} p{i}
end
MODEL
"$PROGRAM" long.bridge > long.svg
grep -qF '200,001 independent energy stores' long.svg
grep -qF '× 99,999' long.svg
"$PROGRAM" long.bridge --text > long.txt
[ "$(grep -c 'shares one' long.txt)" = 200001 ]

# These are 100,000 pontoons, in stretches of like ones.
for size in 1 100; do
  awk -v size="$size" 'BEGIN { for (i = 0; i < 100000; i++) print "mass p" i, int(i / size) + 1 }' \
    | expect_quick "stretches of $size"
  [ "$(grep -c "class='pontoon'" folded.svg)" = $((100000 / size)) ]
done

# All of these joints simplify into one junction.
printf 'mass j0\nrepeat 1 to 20000\njoint j{i}\nspring k{i} j{i-1} j{i}\nend\n' > series.bridge
"$PROGRAM" series.bridge --text > series.txt
[ "$(grep -c 'shares one force' series.txt)" = 1 ]

# Unfolded, every pontoon has a cable to one sea, and they all need lanes of their own.
cat > sea.bridge <<'MODEL'
joint sea
motion swell sea
repeat 1 to 20000
  mass p{i}
  spring float{i} p{i} sea
end
MODEL
"$PROGRAM" sea.bridge --unfolded > sea.svg
[ "$(grep -c "class='link'" sea.svg)" = 80002 ]  # One of them is in the legend.
"$PROGRAM" sea.bridge > sea.svg
[ "$(grep -c '>× 20,000<' sea.svg)" = 2 ]

# The largest model that's allowed, with a sea for each pair and a tide under them all.
cat > pairs.bridge <<'MODEL'
joint tide
motion flood tide
repeat 1 to 124999
  joint sea{i}
  motion swell{i} sea{i}
  mass port{i}
  mass star{i}
  spring left{i} port{i} sea{i}
  spring right{i} star{i} sea{i}
  spring beam{i} port{i} star{i}
  damper drag{i} port{i} tide
end
MODEL
"$PROGRAM" pairs.bridge > pairs.svg
[ "$(grep -c "class='pontoon'" pairs.svg)" = 2 ]
[ "$(grep -c '>× 124,999<' pairs.svg)" = 2 ]
