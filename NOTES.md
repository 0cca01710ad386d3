# Notes

## Open questions
None.

## Rules that must always hold
1. The printed shards and the one withheld cover every plate exactly once, with no gap and no overlap.
2. Exactly one shard is missing, and only rebuilding the plates, or the key, tells which.
3. Every shard can be cut out with scissors: none is a sliver.
4. No two cracks in a puzzle match closely enough to be confused. With the rims in line, no crack that reaches the rim fits along another for its whole length. The cracks of false finds count too, but not their copies on the other finds pages.
5. On a sheet or a finds page, no shard or find touches another or runs into the margin.
6. The key tells the truth: a number there marks the same shard, with the same decoration, as on the sheets.
7. A folder never holds pages of two different puzzles.
8. Pages with the same code belong to the same puzzle, but for rare chance, and one puzzle's pages never differ in their codes.
9. With finds, exactly one find completes the incomplete plate, in both outline and decoration, and it's the one that the key names.
10. The finds pages don't tell which plate is incomplete, or which letter is right. Over many seeds, any one letter, or any one rank by length of outline or by area, is right about one time in N.
11. Every find can be cut out with scissors: none is a sliver.
12. `--top-up` never changes or removes a file.
13. When `--top-up` succeeds, the folder has every page of the puzzle.
14. Every plate's printed shards join into one piece, by shared cracks. Meeting at a point doesn't count. That would be so whichever find was the right one.
15. The missing shard covers at most half of the circle, 70 mm across, at its plate's center. So does every false find.
16. Options whose puzzle kept rules 14 and 15 before those were added still make the same pages, byte for byte, with the same code.
17. A page that still has its heading never passes for another page, and is never removed under another's name.

## Other rules
- A plate is 170 mm across, and the key shows it at that size.
- Every plate has the same number of printed shards. The incomplete one is broken into one more.
- Numbers follow the mixed order, and the withheld shard has the last.
- A printed shard is turned by at least 20°, and its number is upright on the sheet.
- On a sheet, shards are at least 3 mm apart, and at least 1 mm inside the margins.
- A crack's ends are at least 14 mm apart.
- A crack runs from one junction, or the rim, to the next. Two cracks match if one can be turned and laid on the other so that they're never more than 1.5 mm apart. Mirror images never count, since the paper is printed on one side.
- Two different cracks that reach the rim also match if the whole of either is within 1.5 mm of the other, when one plate is laid on the other, center on center, and turned until they leave the rim at the same place. That goes for two cracks of one plate too, and for the withheld shard's. A crack with both ends on the rim is tried from each.
- A crack that only just escapes matching another may be redrawn too.
- A shard is a sliver if a 14 mm circle doesn't fit in it, if it has a neck under 6 mm wide, or if it has a point sharper than 30°.
- Two places that are less than 24 mm apart along a shard's outline need a quarter of that distance between them, and not the full 6 mm. Otherwise the tip of every point would be a neck.
- A notch or an inlet that's too narrow makes a sliver, just as a point or a neck does.
- A sliver is merged into the smallest neighbor with which it can be cut out. If there's none, the crack that made it is dropped.
- If a matching crack has no room for a new shape, its plate is broken afresh.
- There are at most 8 plates because each has its own picture, and at most 16 printed shards of each because shorter cracks run out of distinct shapes.
- With finds, the missing shard reaches the rim, and covers at most a quarter of its plate. Touching the rim at just a corner isn't reaching it.
- A false find has the missing shard's rim and junctions, and a new course for every one of its cracks. It lies within the plate. So that it gives nothing away, it also covers at most a quarter, and would leave no neighbor a sliver.
- Of any two finds laid in the gap, with their rims and junctions in place, each has a place on its outline that's at least 4 mm from the other's outline.
- Each plate has one finds page, numbered and named as in the key. All have the same outlines, letters, turns and places, on either paper, and each shows what its own plate has where the gap would be.
- Finds are turned, spaced and kept from the margins as shards are. Each has its letter, upright and underlined, and no number.
- With finds, the mat's last step sends children to ask for them, and the mat has a blank for the letter. Every key page gives the letter, and no other page does.
- `--finds N` follows `--shards N` in the footers and the output, which lists the finds pages between the sheets and the mat.
- Every footer ends with ` · Puzzle ` and the code, which is six characters from 0 to 9 and A to F. Any change to the cracks, the decoration, the numbering, the withheld shard, or the finds' outlines or letters changes it. The folder, the paper and the places of shards and finds on their pages don't.
- A footer is one line inside the margins. With a very long seed or many options, its type is a little smaller.
- A folder that has mat.svg, sheet-N.svg, finds-N.svg or key-N.svg is refused, whether or not the run has `--finds`, unless it has `--replace` or `--top-up`. `--replace` removes those files first, so a run that's cut short can leave a puzzle with pages missing. No file is ever saved over.
- If something has one of those names but not a puzzle's footer, the folder is refused even with `--replace` or `--top-up`, and nothing is removed or saved. A page that was edited but still has the footer counts as a page, and so does an earlier one whose footer has no code.
- A footer is the opening words, " · Made with" and all of some puzzle's options, in their usual order. It may be anywhere in the file, even in a comment. Anything less isn't a footer, and `--top-up` ignores it on a page that also has a whole one.
- In a footer or a heading, a character that's written by its decimal or hexadecimal number counts as that character.
- A file with a page's name is misnamed if it has another page's whole heading, and none that fits its own name. `--top-up` and `--replace` refuse a folder that has one, and nothing is removed or saved. A file with no known heading is taken at its name.
- A heading is all of the words of a title, or of a text or one of its spans, however they're spaced. It may be from any puzzle. Words in a comment, or in a longer line, aren't one. It fits just the name that the program gives that page, so key-01.svg with the heading of key-1.svg is misnamed.
- `--top-up` saves the pages that the folder lacks, exactly as the same options would in an empty folder, and lists just those. It needs `--seed`, can't be given with `--replace`, and isn't in the footers or the "Made with" line.
- To keep rule 7, `--top-up` refuses a folder unless every footer on every page has the run's options and code, on either paper. It does so even if no page is lacking. A footer with no code is refused, since it may be another puzzle's.
- Each paper shares out the shards among its sheets differently. So to keep rules 1 and 13, if any sheet is on the other paper, `--top-up` refuses the folder unless they all are, and no sheet of either paper is lacking. The mat, the key and the finds may be on either.
- A link that has one of those names and leads out of the folder stops the run.
- What the command prints doesn't give the answer, and has no code.
