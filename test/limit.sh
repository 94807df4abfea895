#!/bin/sh
# Runs models that are at the limit on size, or over it, through the built program, $PROGRAM.
set -eu

# Checks that the model on standard input is refused at line $1, and soon.
expect_too_large() {
  code=0
  timeout 10 "$PROGRAM" - -o saved > out 2> err || code=$?
  if [ "$code" != 1 ] || [ -s out ] || [ -e saved ] || ! grep -q "line $1: .*1,000,000" err; then
    echo "expected a refusal at line $1, but got exit code $code: $(cat err)"
    exit 1
  fi
}

cat > full.bridge <<'MODEL'
# Just at the limit

repeat 1 to 999998
# a comment
anchor a{i}
end
mass p
spring k p a999998
MODEL
"$PROGRAM" full.bridge --text > full.txt
diff - full.txt <<'LISTING'
Floating bridge
2 independent energy stores, 0 dependent, 0 conflicts

1 p shares one speed
  I p  sets the speed  independent store
  C k  sets the force  independent store
LISTING

{ cat full.bridge; echo 'damper d p ground'; } | expect_too_large 9
printf 'title A slip\nrepeat 1 to 10000000000\nmass p{i}\nend\n' | expect_too_large 2
