# Notes

## Rules that must always hold
1. The printed shards and the one withheld cover every plate exactly once, with no gap and no overlap.
2. Exactly one shard is missing, and only rebuilding the plates, or the key, tells which. The finds pages don't tell which letter is right either: over many seeds, any one letter, or rank by length of outline or by area, is right about one time in N.
3. Every shard and every find can be cut out with scissors: none is a sliver.
4. No two cracks in a puzzle match closely enough to be confused. The cracks of false finds count too, but not their copies on the other finds pages.
5. On a sheet or a finds page, no shard or find touches another or runs into the margin.
6. The key tells the truth. A number there marks the same shard, with the same decoration, as on the sheets. With finds, it names the only one that completes the incomplete plate, in both outline and decoration.
7. Every plate's printed shards join into one piece by shared cracks, and not just at a point. The missing shard covers at most half of the circle, 70 mm across, at its plate's center. Both would be so whichever find was the right one.
8. One puzzle's pages all have the same code, and pages with the same code belong to the same puzzle, but for rare chance.
9. A folder never holds pages of two different puzzles.
10. `--top-up` never changes or removes a file, and when it succeeds, the folder has every page of the puzzle.
11. A page that still has its heading never passes for another page, and is never removed under another's name.

## Other rules

### Plates and shards
- A plate is 170 mm across, and the key shows it at that size. The incomplete one is broken into one more shard than the others.
- Numbers follow the mixed order, and the withheld shard has the last.
- A printed shard or find is turned by at least 20°, and its number or letter is upright and underlined.
- A shard is a sliver if a 14 mm circle doesn't fit in it, if it has a neck or an inlet under 6 mm wide, or if it has a point or a notch sharper than 30°. Two places that are less than 24 mm apart along its outline only need a quarter of that distance between them.
- A sliver is merged into the smallest neighbor with which it can be cut out. If there's none, the crack that made it is dropped.

### Cracks
- A crack runs from one junction, or the rim, to the next, and its ends are at least 14 mm apart.
- Two cracks match if one can be turned and laid on the other so that they're never more than 1.5 mm apart. Mirror images never count, since the paper is printed on one side.
- Two cracks that reach the rim also match if the whole of either is within 1.5 mm of the other, when their plates are laid center on center and turned until they leave the rim at the same place. That goes for two cracks of one plate too, and for the withheld shard's. A crack with both ends on the rim is tried from each.
- A crack that only just escapes matching may be redrawn too. If one has no room for a new shape, its plate is broken afresh.

### Finds
- A false find has the missing shard's rim and junctions, and a new course for every one of its cracks. It would leave no neighbor a sliver. Touching the rim at just a corner isn't reaching it.
- Of any two finds laid in the gap, each has a place on its outline that's at least 4 mm from the other's outline.
- The finds pages are numbered as in the key. All have the same outlines, letters, turns and places, on either paper, and each shows what its own plate has where the gap would be.
- With finds, the mat's last step sends children to ask for them. Only the key gives the letter.

### Footers and headings
- A footer is "Sort the Broken Plates · Print at actual size · Made with", all of some puzzle's options in their usual order, and then ` · Puzzle ` and the code. It's one line, in smaller type if it would reach the margin. One with no code still makes a file a page, and anything less is ignored.
- The code is six characters from 0 to 9 and A to F. Any change to the cracks, the decoration, the numbering, the withheld shard, or the finds' outlines or letters changes it. The folder, the paper and the places of shards and finds on their pages don't.
- A heading is all of the words of a title, or of a text or one of its spans, however they're spaced, and may be from any puzzle. Words in a comment, or in a longer line, aren't one. It fits just the name that the program gives that page, so key-01.svg with the heading of key-1.svg is misnamed.
- In a footer or a heading, a character that's written by its decimal or hexadecimal number counts as that character.

### Folders and output
- A run with neither `--replace` nor `--top-up` also names a file that has a page's name and no footer, but takes a misnamed page for an earlier puzzle's.
- `--top-up` checks every footer on every page, even if no page is lacking. If any sheet is on the other paper, they all have to be, and no sheet of either paper may be lacking.
- A link that has a page's name and leads out of the folder stops the run.
- What the command prints gives neither the answer nor the code. The options' usual order is `--seed`, `--plates`, `--shards`, `--finds`, `--one-glaze` and `--paper`, and the finds pages are listed between the sheets and the mat.
