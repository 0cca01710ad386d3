# Sort the Broken Plates

Makes a paper puzzle for a museum's family room. It paints several plates, cracks them, mixes the shards and keeps one back. Children cut out the shards, rebuild the plates and find which is incomplete.

Build it with `stet build`, which writes tmp/main. Then:

    tmp/main puzzle                                        # three plates, nine shards of each
    tmp/main easy --plates 2 --shards 4 --paper letter
    tmp/main hard --plates 5 --shards 16 --one-glaze       # every plate in the same colors
    tmp/main puzzle --seed 7 --replace                     # the same puzzle every time

It takes 2 to 8 plates, and prints 3 to 16 shards of each. The folder gets these pages. Open them in a browser, and print them at actual size, on card if you have it.

| Page | What it's for |
|-|-|
| sheet-1.svg, … | The turned and numbered shards, to cut out. There's about one sheet for each plate. |
| mat.svg | The children's instructions, and a ring to rebuild a plate in. |
| key-1.svg, … | Each plate assembled, with its shards numbered and the missing one in red. |

Each page's footer has the options that make its puzzle again. The exit code is 2 for a wrong option, and 1 if the puzzle couldn't be made or saved. NOTES.md has the measurements that were chosen.

## How sure it is
**Proved**
- Cracking, merging and redrawing lose no part of a plate and double none: at every point of a 0.01 mm grid, the shards' outlines together wind around it as often as the rim does. That means "covered exactly once" as long as no outline crosses itself or is inside out, which is checked at each change.
- The list of shards to print has every shard once, apart from exactly one that's withheld. Each has its own number. Drawing that list on the pages is only tested.
- Without `--replace`, no file is removed.

**Checked on every run,** before anything is saved: no shard is a sliver, and no two cracks match. The measuring behind these checks is only tested. Matching is a search, which can miss a pair that's just inside 1.5 mm, and the tests look for any pair left within 1 mm.

**Only tested**
- test/restore.py reads the saved SVG files with geometry of its own. It checks the cover, slivers, matching cracks, the margins, that shards are 3 mm apart, and that the sheets agree with the key.
- Counting a plate's shards tells nothing, and no two plates are painted alike.
- A folder's puzzle is only replaced with `--replace`, other files are left alone, and two runs at once don't mix their pages.
- The search for cracks succeeds. It did for each of 400 seeds of the largest puzzle, which takes about a second.
