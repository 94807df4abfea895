# What the scripts share. Each runs in an empty folder, with the built program in $PROGRAM.

# Runs a command, saves what it prints in the files out and err, and checks for the exit code $1.
expect_exit() {
  expected_code=$1
  shift
  code=0
  "$@" > out 2> err || code=$?
  if [ "$code" != "$expected_code" ]; then
    echo "$*: expected exit code $expected_code, but got $code: $(cat err)"
    exit 1
  fi
}

# Checks that the file $1 has the text $2 in it.
expect_text() {
  grep -qF -- "$2" "$1" || { echo "expected '$2' in $1, but got: $(head -c 500 "$1")"; exit 1; }
}

# Draws the model on standard input, which $1 describes, as folded.svg. Looking for the folds has to
# take little longer than drawing every section does.
expect_quick() {
  cat > model
  began=$(date +%s)
  "$PROGRAM" model --unfolded > /dev/null
  allowed=$((3 * ($(date +%s) - began) + 5))
  timeout "$allowed" "$PROGRAM" model > folded.svg \
    || { echo "$1: it wasn't drawn in $allowed s"; exit 1; }
}

# Prints the springs that join each of the pontoons p1 to p$1 to the next.
deck_springs() { printf 'repeat 2 to %s\nspring deck{i} p{i-1} p{i} 4e7\nend\n' "$1"; }

# Prints a joint named sea, and its motion.
sea() { printf 'joint sea\nmotion swell sea 0.4\n'; }
