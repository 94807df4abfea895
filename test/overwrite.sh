#!/bin/sh
# However the model reaches the built program, $PROGRAM, and however --out names it, it's kept.
set -eu

printf 'mass a\n' > model
cp model original
ln -s model symlink
ln model hardlink
names="model ./model $PWD/model symlink hardlink"

# Runs the program on the model $1, with --out $2, and checks for the exit code $3.
expect_kept() {
  code=0
  "$PROGRAM" "$1" --out "$2" 2> err || code=$?
  if [ "$code" != "$3" ] || ! cmp -s model original; then
    echo "$1 --out $2: exit code $code, and the model begins: $(head -c 20 model)"
    exit 1
  fi
}

for source in $names; do
  for operand in "$source" /dev/stdin -; do
    for out in $names; do
      expect_kept "$operand" "$out" 2 < "$source"
      grep -qF 'would overwrite the model' err
    done

    # Any other file is saved, whether it's new or has the same bytes as the model.
    rm -f new
    cp original twin
    for out in new twin; do
      expect_kept "$operand" "$out" 0 < "$source"
      grep -qF '<svg' "$out"
    done
  done
done
