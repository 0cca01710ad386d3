# Reviews

## 2027-01-09, at 469fefc
One small bug, which loses nothing, and five gaps for the owner to decide.

### Bug: a page that an XML tool has saved again is no longer known as a page
    tmp/main p --seed 1
    python3 -c "import xml.etree.ElementTree as E; E.parse('p/mat.svg').write('p/mat.svg')"
    rm p/key-1.svg
    tmp/main p --seed 1 --plates 3 --shards 9 --paper a4 --top-up

The second line is how a script that translates the mat would save it. It writes the footer's `·` as `&#183;`, which is the same text in SVG, and Chromium draws the same pixels as before. `sed -i 's/·/\&#183;/g' p/mat.svg` has the same effect.

- **The right answer:** it saves key-1.svg and exits with 0. NOTES.md says that a page that was edited but still has the footer counts as a page, and README.md only asks staff to leave the footer as it is, which they did.
- **What it did:** it exited with 1, saved nothing, and said `mat.svg in p isn't from a puzzle, so move it or choose another folder`. `--replace` refuses the folder in the same way.

### For the owner to decide
README.md or NOTES.md names each of these gaps, so none is counted as a bug.

1. **A top-up can succeed with a sheet still lost.** In the folder for `--seed 1`, delete sheet-2.svg, rename sheet-3.svg to sheet-2.svg, and top up. It saves sheet-3.svg and exits with 0. The folder then has "sheet 3 of 3" twice and no "sheet 2 of 3", so 10 of the 27 shards are absent, against rule 13. A sheet that was saved over another passes too, and so does a page that was cut short after its footer. Should it notice a page that's under another's name?
2. **A crack can still fit along another at the rim, if the plate is turned a little.** With `--seed 33`, the 27 mm crack between shards 1 and 18 lies within 1.21 mm of the 49 mm one between 7 and 14, on the same plate. The rims and bands line up, but the cracks leave the rim 0.74 mm apart and not at the same place, so it isn't a match as NOTES.md defines one. A child would see no difference. Of the default puzzles with seeds 1 to 100, 25 have a crack at the rim that fits part of another within 1.5 mm, on one plate that's turned about its center. Counting inner cracks too, 43 do. Should the rim's check allow that much play?
3. **A later version's top-up could mix two layouts of the sheets.** In a scratch copy whose packer tries 31 turns and not 32, the code for `--seed 1` stayed the same. Topping up today's folder with its sheet-2.svg succeeded, and left shards 6, 13 and 25 printed twice and another not at all. Today's program does give the same sheets as 0d8a965, from when codes were added, for seeds 1 to 3. Should the footer also tell layouts apart?
4. **A page under another name outlives its puzzle.** `--replace` leaves a copy such as mat-fr.svg, with the old code, beside the new puzzle, and doesn't mention it. Is that allowed by rule 7?
5. **`--replace` removes any file that has a page's name and the footer's opening words.** It removed a backup named key-2027.svg, and a drawing of that name whose only link to a puzzle was "Sort the Broken Plates · Print at actual size" in a comment. Should it ask for a whole footer, or list what it removed?

### What else was tried, with no fault found
- 15,744 puzzles with random seeds, sizes, papers and finds. None failed, and the slowest took 5.1 seconds on a busy machine.
- 190 more were measured with test/restore.py and test/finds.py. No crack's ends were under 14 mm apart.
- Ten pages were looked at in Chromium, and four were printed to PDF, each as one page of the right size.
- Negative and extreme seeds, repeated options, and folders that are nested, linked or oddly named, or hold names that aren't UTF-8.
- Pages that are empty, cut short, from another puzzle or on the other paper. Folders and links with a page's name, including links that dangle, loop or lead out.
- A save that fails and is then topped up, output that can't be written or goes into the folder, and two top-ups racing two replacements, 15 times.

## 2027-01-09, at c3847aa
No new bug, and four more gaps for the owner to decide. The code is as it was for the review above, so its bug and gaps still stand. This one looked at whether a child can finish a puzzle that keeps every rule, and at a disk that fails.

### For the owner to decide
1. **The missing shard can cut a plate in two, so that it can't be rebuilt by fitting shards together.** With `--seed 295`, shard 13's only neighbor is the withheld one (see key-2.svg). It fits no printed shard, and its place on the rim is a guess. So the mat's "Trace around it, and draw the missing shard" has no one answer. The same goes for shard 18 with `--seed 705 --finds 3`, and shard 4 with `--seed 297 --plates 2 --shards 4`. With `--seed 187 --finds 3`, shards 20 and 25 are cut off together. It happened in 4 of the default puzzles with seeds 1 to 1,000, and in 27 of 8,000 with eight sets of options. No rule forbids it, and a child can still tell which plate is incomplete, but staff get no warning. Should a plate's printed shards always hang together?
2. **A `--replace` that can't save loses the old puzzle, and leaves nothing.** After `tmp/main p --seed 1`, run `(ulimit -f 10; tmp/main p --replace)`. It exits with 1 and says that sheet-1.svg is too large, and p is empty. A full disk does the same. The message doesn't say that the old pages are gone, along with their edits and the footers that had their seed. NOTES.md names this gap. Should the new pages be written before the old ones go?
3. **A whole side of a shard can match another crack, if that side has two neighbors.** With `--seed 72`, shard 9's 54 mm side along shards 10 and 18 can be laid within 1.5 mm of the whole crack between 5 and 15, on the same plate. NOTES.md counts that side as two cracks, but a loose shard doesn't show where the junction was. Of the default puzzles with seeds 1 to 200, 10 have such a match on one plate, 31 to 54 mm long. Only outlines were compared, so the bands may still give it away. Should such a side be compared as one crack?
4. **The picture that names the incomplete plate can be on the missing shard.** With `--seed 642 --plates 2 --shards 3 --one-glaze`, the answer is "the yellow fish plate". But both plates are yellow, and all of the fish but the tips of its tail is withheld, so a child can't fill in the mat in the key's words. In 2 of 1,000 puzzles of that size, over 90% of the picture's area is withheld, and in 4, over half of the plate. Should the missing shard's size be limited without finds too?

### What else was tried, with no fault found
- 45,500 more puzzles, 35,000 of them with four finds and just 3 or 4 shards, where room is scarcest, and 500 of the largest. None failed, and the slowest took 3.5 seconds. Each letter was right about a quarter of the time, and codes were shared no more often than by chance.
- The false finds of 300 puzzles, laid in the gap. Where the gap was under 9 cm², they were slid and turned too, and the best fit found was still 2.6 mm off. Four lie wholly inside the gap, such as C with `--seed 104 --finds 4`, but leave a hole.
- A release build saves the same bytes as `stet build`'s, for 100 puzzles of mixed sizes.
- Failures put into locking, listing, removing, writing, syncing and renaming, and a lock that another program holds. No folder was left with two puzzles' pages. A top-up that's killed leaves a hidden temporary file, and the next one clears it and finishes.
- Pages with a 100 MB picture added, with a byte order mark and CRLF, read-only, or hard-linked to a backup. Options before the folder, joined by `=`, with typographic dashes, or pasted with too much of the footer, and a folder named like an option's value.
- Pages pasted as text into one HTML file, to print at once. The sheets are fine, but finds after them get the wrong decoration, since they reuse the shards' ids. That isn't counted, as README.md says to open the pages themselves, and a finds page in an `<img>` is fine.
