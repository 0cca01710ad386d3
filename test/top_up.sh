#!/bin/sh
# Gets lost pages of the largest puzzle back, with the built program, $PROGRAM.
set -eu

options="--seed 1 --plates 8 --shards 16 --finds 4"

# Expects a run on out/ to exit with 1 and say these words. Any other arguments are more options.
refused() {
  words=$1 status=0
  shift
  "$PROGRAM" out $options "$@" 2> refusal || status=$?
  [ "$status" = 1 ]
  grep -q -e "$words" refusal
}

# Expects a top-up to list just these pages.
tops_up() {
  "$PROGRAM" out $options --top-up > printed
  printf '%s\n' "Made with $options --paper a4" "$@" | diff - printed
}

"$PROGRAM" whole $options > /dev/null
mkdir out
"$PROGRAM" out $options --top-up > /dev/null
diff -r whole out

rm out/sheet-2.svg out/finds-8.svg out/key-1.svg
sed 's/Be a pottery restorer/Restaure les assiettes/' whole/mat.svg > out/mat.svg
cp out/mat.svg whole/mat.svg

# Letter sheets don't go with these.
refused "--paper a4" --paper letter --top-up

tops_up sheet-2.svg finds-8.svg key-1.svg
diff -r whole out
grep -q Restaure out/mat.svg

# An XML tool renames the elements, and writes each dot by its number.
for page in out/*.svg; do
  python3 -c 'import sys, xml.etree.ElementTree as x; x.parse(sys.argv[1]).write(sys.argv[1])' "$page"
done
mv out/key-1.svg out/key-2027.svg
for way in --top-up --replace; do
  refused "key-2027.svg in out has the heading of key-1.svg" $way
done
rm out/key-2027.svg
tops_up key-1.svg

# Reading a named pipe would wait forever.
rm out/key-2.svg
mkfifo out/key-2.svg
refused "key-2.svg in out isn't from a puzzle" --top-up
