#!/bin/sh
# However the model reaches the built program, $PROGRAM, and however --out names it, it's kept.
# So is any file whose name ends in .bridge.
set -eu
. "$(dirname "$0")/helpers.sh"

printf 'mass a\n' > model
cp model original
ln -s model symlink
ln model hardlink
names="model ./model $PWD/model symlink hardlink"

# Runs the program on the model $1, with --out $2. It has to exit with $3, and keep the model.
expect_kept() {
  expect_exit "$3" "$PROGRAM" "$1" --out "$2"
  cmp -s model original || { echo "$1 --out $2: the model begins: $(head -c 20 model)"; exit 1; }
}

for source in $names; do
  for operand in "$source" /dev/stdin -; do
    for out in $names; do
      expect_kept "$operand" "$out" 2 < "$source"
      expect_text err 'would overwrite the model'
    done

    # Any other file is saved, whether it's new or has the same bytes as the model.
    rm -f new
    cp original twin
    for out in new twin; do
      expect_kept "$operand" "$out" 0 < "$source"
      expect_text "$out" '<svg'
    done
  done
done

# However odd the rest of its name, an --out that ends in .bridge changes no file and makes none.
mkdir kept
for name in a .bridge 'a b' a.svg "$(printf 'a\nb')" "$(printf 'a\377')" ''; do
  cp original "kept/$name.bridge"
  ls -il kept > before
  for out in "kept/$name" "$PWD/kept/$name" "kept/new$name" "missing/$name" "model/$name"; do
    for operand in model -; do
      cat model | expect_kept "$operand" "$out.bridge" 2
      expect_text err "--out can't end in .bridge"
      ls -il kept | cmp - before
    done
  done
done

# A name that only has .bridge in it is saved.
mkdir folder.bridge
for out in a.bridge.svg a.bridges bridge folder.bridge/a; do
  expect_kept model "$out" 0
  expect_text "$out" '<svg'
done
