#!/bin/sh
# Gets lost pages of the largest puzzle back, with the built program, $PROGRAM.
set -eu

options="--seed 1 --plates 8 --shards 16 --finds 4"
"$PROGRAM" whole $options > /dev/null
mkdir out
"$PROGRAM" out $options --top-up > /dev/null
diff -r whole out

rm out/sheet-2.svg out/finds-8.svg out/key-1.svg
sed 's/Be a pottery restorer/Restaure les assiettes/' whole/mat.svg > out/mat.svg
cp out/mat.svg whole/mat.svg

# Letter sheets don't go with these.
status=0
"$PROGRAM" out $options --paper letter --top-up 2> refusal || status=$?
[ "$status" = 1 ]
grep -q -e "--paper a4" refusal

"$PROGRAM" out $options --top-up > printed
printf '%s\n' "Made with $options --paper a4" sheet-2.svg finds-8.svg key-1.svg | diff - printed
diff -r whole out
grep -q Restaure out/mat.svg

# Reading a named pipe would wait forever.
rm out/key-2.svg
mkfifo out/key-2.svg
status=0
"$PROGRAM" out $options --top-up 2> refusal || status=$?
[ "$status" = 1 ]
grep -q "key-2.svg in out isn't from a puzzle" refusal
