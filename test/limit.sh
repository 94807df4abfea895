#!/bin/sh
# Runs models that are at the limit on size, or over it, through the built program, $PROGRAM.
set -eu
. "$(dirname "$0")/helpers.sh"

# Checks that the model on standard input is refused at line $1, and soon.
expect_too_large() {
  expect_exit 1 timeout 10 "$PROGRAM" - -o saved
  if [ -s out ] || [ -e saved ] || ! grep -q "line $1: .*1,000,000" err; then
    echo "expected a refusal at line $1 and no output, but got: $(cat err)"
    exit 1
  fi
}

cat > full.bridge <<'MODEL'
# Just at the limit

repeat 1 to 999998
# a comment
anchor a{i}
end
mass p
spring k p a999998
MODEL
"$PROGRAM" full.bridge --text > full.txt
diff - full.txt <<'LISTING'
Floating bridge
2 independent energy stores, 0 dependent, 0 conflicts

1 p shares one speed
  I p  sets the speed  independent store
  C k  sets the force  independent store
LISTING

{ cat full.bridge; echo 'damper d p ground'; } | expect_too_large 9
printf 'title A slip\nrepeat 1 to 10000000000\nmass p{i}\nend\n' | expect_too_large 2

# The numbers can be of any size.
nines=$(head -c 100000 /dev/zero | tr '\0' 9)
for range in '0 to 1000000' '0 to 72057594037927936' '1 to 9223372036854775807' \
  '100000000000000000000 to 200000000000000000000' "1 to $nines"; do
  printf 'repeat %s\nmass p{i}\nend\n' "$range" | expect_too_large 1
done

# The first repeat is within the limit, but it would take 100 GB to write it out.
printf 'repeat 1 to 1000000\nmass p%s_{i}\nend\nmass last\n' "$nines" | expect_too_large 4

# Input that never ends is refused too, in a repeat or out of one, however its lines end.
yes 'mass p' | expect_too_large 1000001
yes 'mass p' | tr '\n' '\r' | expect_too_large 1000001
{ echo 'repeat 1 to 2'; yes 'mass p{i}'; } | expect_too_large 1
yes "$(printf 'repeat 1 to 1000\nmass p{i}\nend')" | expect_too_large 3001
