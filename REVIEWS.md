# Reviews

## 2027-01-09, at 469fefc
One small bug, which loses nothing, and five gaps for the owner to decide.

### Bug: a page that an XML tool has saved again is no longer known as a page
    tmp/main p --seed 1
    python3 -c "import xml.etree.ElementTree as E; E.parse('p/mat.svg').write('p/mat.svg')"
    rm p/key-1.svg
    tmp/main p --seed 1 --plates 3 --shards 9 --paper a4 --top-up

The second line is how a script that translates the mat would save it. It writes the footer's `·` as `&#183;`, which is the same text in SVG, and Chromium draws the same pixels as before. `sed -i 's/·/\&#183;/g' p/mat.svg` has the same effect.

- **The right answer:** it saves key-1.svg and exits with 0. NOTES.md says that a page that was edited but still has the footer counts as a page, and README.md only asks staff to leave the footer as it is, which they did.
- **What it did:** it exited with 1, saved nothing, and said `mat.svg in p isn't from a puzzle, so move it or choose another folder`. `--replace` refuses the folder in the same way.

### For the owner to decide
README.md or NOTES.md names each of these gaps, so none is counted as a bug.

1. **A top-up can succeed with a sheet still lost.** In the folder for `--seed 1`, delete sheet-2.svg, rename sheet-3.svg to sheet-2.svg, and top up. It saves sheet-3.svg and exits with 0. The folder then has "sheet 3 of 3" twice and no "sheet 2 of 3", so 10 of the 27 shards are absent, against rule 13. A sheet that was saved over another passes too, and so does a page that was cut short after its footer. Should it notice a page that's under another's name?
2. **A crack can still fit along another at the rim, if the plate is turned a little.** With `--seed 33`, the 27 mm crack between shards 1 and 18 lies within 1.21 mm of the 49 mm one between 7 and 14, on the same plate. The rims and bands line up, but the cracks leave the rim 0.74 mm apart and not at the same place, so it isn't a match as NOTES.md defines one. A child would see no difference. Of the default puzzles with seeds 1 to 100, 25 have a crack at the rim that fits part of another within 1.5 mm, on one plate that's turned about its center. Counting inner cracks too, 43 do. Should the rim's check allow that much play?
3. **A later version's top-up could mix two layouts of the sheets.** In a scratch copy whose packer tries 31 turns and not 32, the code for `--seed 1` stayed the same. Topping up today's folder with its sheet-2.svg succeeded, and left shards 6, 13 and 25 printed twice and another not at all. Today's program does give the same sheets as 0d8a965, from when codes were added, for seeds 1 to 3. Should the footer also tell layouts apart?
4. **A page under another name outlives its puzzle.** `--replace` leaves a copy such as mat-fr.svg, with the old code, beside the new puzzle, and doesn't mention it. Is that allowed by rule 7?
5. **`--replace` removes any file that has a page's name and the footer's opening words.** It removed a backup named key-2027.svg, and a drawing of that name whose only link to a puzzle was "Sort the Broken Plates · Print at actual size" in a comment. Should it ask for a whole footer, or list what it removed?

### What else was tried, with no fault found
- 15,744 puzzles with random seeds, sizes, papers and finds. None failed, and the slowest took 5.1 seconds on a busy machine.
- 190 more were measured with test/restore.py and test/finds.py. No crack's ends were under 14 mm apart.
- Ten pages were looked at in Chromium, and four were printed to PDF, each as one page of the right size.
- Negative and extreme seeds, repeated options, and folders that are nested, linked or oddly named, or hold names that aren't UTF-8.
- Pages that are empty, cut short, from another puzzle or on the other paper. Folders and links with a page's name, including links that dangle, loop or lead out.
- A save that fails and is then topped up, output that can't be written or goes into the folder, and two top-ups racing two replacements, 15 times.
