#!/bin/sh
# Tries the built program, $PROGRAM, in an empty folder.
set -eu

"$PROGRAM" --help | grep -q usage
"$PROGRAM" --help | grep -q -e --top-up

"$PROGRAM" first --seed 7 > /dev/null
"$PROGRAM" again --seed 7 > /dev/null
"$PROGRAM" other --seed 8 > /dev/null
diff -r first again
if cmp -s first/sheet-1.svg other/sheet-1.svg; then
  echo "two seeds made the same sheet"
  exit 1
fi

# The largest puzzle, with every option.
options="--seed -5 --plates 8 --shards 16 --finds 4 --one-glaze --paper a4"
"$PROGRAM" largest $options > printed
{
  echo "Made with $options"
  seq -f 'sheet-%g.svg' 8
  seq -f 'finds-%g.svg' 8
  echo mat.svg
  seq -f 'key-%g.svg' 8
} | diff - printed
