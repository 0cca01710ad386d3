#!/bin/sh
# Checks that these options make the same pages, byte for byte. A folder can only be topped up while
# its seed makes the puzzle that's in it, so if a sum differs, mend the program and not the sum.
set -eu

# Takes the sum of all the pages, the options, and then the seeds.
check() {
  sum=$1 options=$2
  shift 2
  for seed in "$@"; do
    "$PROGRAM" "$sum/$seed" --seed "$seed" $options > /dev/null
  done
  found=$(for seed in "$@"; do cat "$sum/$seed"/*.svg; done | cksum | cut -d ' ' -f 1)
  if [ "$found" != "$sum" ]; then
    echo "$options now makes other pages, whose sum is $found"
    exit 1
  fi
}

export LC_ALL=C

# Seeds 1108 and 350 withhold over 49.9% of the middle, or have a find that would.
check 2901309403 "--plates 2 --shards 3" $(seq 6 16) 1108
check 2498799115 "--plates 3 --shards 9 --finds 3" $(seq 1 10) 350
check 3253244229 "--plates 2 --shards 3 --finds 4" $(seq 1 100)
check 2045904359 "--plates 3 --shards 9 --one-glaze --paper letter" $(seq 1 10)
check 352158369 "--plates 8 --shards 16 --finds 4" 1
