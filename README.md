# Sort the Broken Plates

Makes a paper puzzle for a museum's family room. It paints several plates, cracks them, mixes the shards and keeps one back. Children cut out the shards, rebuild the plates and find which is incomplete.

Build it with `stet build`, which writes tmp/main. Then:

    tmp/main puzzle                                        # three plates, nine shards of each
    tmp/main easy --plates 2 --shards 4 --paper letter
    tmp/main hard --plates 5 --shards 16 --one-glaze       # every plate in the same colors
    tmp/main tray --finds 3                                # with finds, to pick the missing shard from
    tmp/main puzzle --seed 7 --replace                     # the same puzzle every time
    tmp/main puzzle --seed 7 --top-up                      # just the pages that the folder has lost

It takes 2 to 8 plates, and prints 3 to 16 shards of each. The folder gets these pages. Open them in a browser, and print them at actual size, on card if you have it.

| Page | What it's for |
|-|-|
| sheet-1.svg, … | The turned and numbered shards, to cut out. There's about one sheet for each plate. |
| finds-1.svg, … | Only with `--finds`. One page for each plate, of lettered finds to cut out. |
| mat.svg | The children's instructions, and a ring to rebuild a plate in. |
| key-1.svg, … | Each plate assembled, with its shards numbered and the missing one in red. |

Each page's footer has the options that make its puzzle again, and ends with the puzzle's code, as in `--paper a4 · Puzzle 3FA9C2`. **If you make a lost page again, compare its code with the one on the pages that you have.** Another version of the program may make a different puzzle from the same options, and then the codes differ and the pages don't go together. Two different puzzles may share a code by rare chance, about one in 16 million. Pages from before there were codes can't be checked this way.

A plate's printed shards always join into one piece, which has at least half of the plate's middle. Earlier versions made a few puzzles that broke those rules, or had a false find that would: about 1 in 70 of the usual size, and 1 in 8 with three shards. Their seeds now make other puzzles, so those folders can't be topped up. Every other seed makes the same pages as before.

A puzzle has the same code on either paper, so its key and its mat suit both. But the shards are laid out differently, so take all of the sheets from one size.

The exit code is 2 for a wrong option, and 1 if the puzzle couldn't be made or saved. NOTES.md has the measurements that were chosen.

## Getting a lost page back
1. Look at the footer of a page that you still have, a sheet if there is one, and copy the options between "Made with" and "· Puzzle".
2. Give them with the folder and `--top-up`:

       tmp/main puzzle --seed 7 --plates 3 --shards 9 --paper a4 --top-up

3. It saves just the pages that the folder lacks, and lists them. The others stay as they are, even if you've edited them. A lost page comes back as it was first made, without your edits.

`--top-up` needs `--seed`, and can't be given with `--replace`. It compares the footers in the folder for you, so leave a page's footer as it is when you edit or translate it. If the folder has no pages left, it gets them all, and you have to compare their code with your printed ones.

It saves nothing, and names the file, if:
- **A page has other options or another code.** Check what you typed. If it's right, the page is from another puzzle or another version of the program, and the new ones wouldn't go with it.
- **A page is from before there were codes,** so it can't be checked. Make the whole puzzle again in a new folder.
- **A sheet is on the other paper,** and the folder would be left with a mixed or incomplete set. Give the `--paper` that's on the sheets. If they're already mixed, move one paper's out first.
- **A file is named like a page, but has no puzzle's footer.** Move it out of the folder.
- **A page is under another's name,** going by the heading on the page or in its title. Give it the name in the message, or move it out if it's a copy.

`--replace` refuses a folder for those last two reasons as well, and then removes nothing.

## Limits
- A file with no known heading, such as a translated one, is taken at its name. So is one that has a heading that fits its name as well as another's. A heading only counts if it's whole, and has no other words in its line. If such a file has a footer, `--top-up` can take it for a page that's lost, and `--replace` removes it.
- A footer has to have its opening words, " · Made with" and all of the options, but counts anywhere in a file, even in a comment.
- In footers and headings, a character may be written by its number, as in `&#183;` or `&#xb7;`. A page that was rewritten in other ways, such as in another encoding, may be refused.
- `--replace` removes the old pages first. If it then can't save, as on a full disk, they're still gone.
- `--replace` leaves other names alone, so a copy such as mat-fr.svg outlives its puzzle.
- Footers don't tell layouts apart. If another version laid out the same puzzle's sheets differently, `--top-up` wouldn't notice.
- Cracks are compared from one junction, or the rim, to the next. A shard's side that has two neighbors may still match another crack, and a short crack may fit part of a long one, as described below.

## Using the finds
With `--finds 2`, `3` or `4`, children can finish the incomplete plate, by picking its missing shard from that many loose finds.

1. Print the finds pages at actual size, like the sheets, and keep them at the desk. Each has its plate's name at the top, as in the key. If you cut them out beforehand, keep each page's finds in an envelope with that name.
2. When a child names the plate with the gap, hand over that plate's page, even if it's the wrong plate. Every plate has one, and they don't show which plate is incomplete or which letter is right.
3. The child cuts out the finds, tries each in the gap, and writes the letter on the mat. Just one fits. On another plate's page that letter has the right outline, but its decoration doesn't carry on across the cracks.
4. Every page of the key has the answer, as in "The green butterfly plate is missing shard 28, which is find C".

The same seed makes a different puzzle with finds, or with another number of them, so you can't add finds to a puzzle that's already printed. The finds are laid out alike on either paper.

## How sure it is
The rules are numbered as in NOTES.md. The proofs don't promise that a run finds a puzzle, only what's true of one that it does find.

**Proved**
- **Cover (1).** A plate's shards cover it exactly once, to 0.01 mm, however it's cracked, merged or redrawn. This rests on a check at each change that no outline crosses itself or is inside out. That the plate is a 170 mm circle is only tested.
- **One missing shard (2).** Exactly one shard is withheld. Every other is listed for printing once, with its own number. Each plate has as many listed as was asked for, so counting them tells nothing.
- **Finds (9).** There are as many as were asked for, and each is made within the plate's rim. The one that's looked up for the key has exactly the missing shard's outline, and no other has. This rests on a check below.
- **Pictures.** No two plates are given the same picture. That they look different is only tested.
- **Packing (5), in part.** The space that's set aside for a shard is inside the sheet's printing area, and clear of the spaces on record for others. It isn't proved that this record is complete, or that a shard stays in its space, so the sheets are measured on every run as well.
- **Saving (7).** No file is ever saved over, and without `--replace` none is removed. `--replace` only removes files in the named folder that have a page's name, and passed the checks for a footer and for another page's heading (17). Those checks themselves are only tested. It removes all of the old pages that it found before it saves a new one. If saving succeeds, every new page was written.
- **Topping up (7, 12, 13, 17).** `--top-up` changes and removes no file. It only saves or succeeds if every page that it found passed the footer and heading checks, and it only saves a sheet if every sheet that it found passed for the same paper. If it succeeds, it has saved each of the puzzle's pages, or found a file with that name. Those checks themselves are only tested. So are what it prints, that it accepts the folders that it should, and that it refuses an incomplete set of the other paper's sheets.

These proofs leave three things to the tests:
- that the pages show the puzzle as it was made, with its shards, finds, numbers, letters and decoration, and that none of them is left out of those to save
- that a sheet's printing area is the paper less its margins
- which file names count as pages or sheets, and that the folder is locked so that two runs take turns

**Checked on every run,** before anything is saved. The measuring behind these checks is only tested.
- No shard or find is a sliver (3, 11).
- Exactly one find has the missing shard's outline (9). All have the same rim and junctions, reach the rim, and cover at most a quarter of the plate. Of any two, each has a corner that's at least 4 mm from the other.
- The incomplete plate's printed shards join into one piece, whichever find is right (14). This one check is proved to be exact. That a complete plate's shards join is only tested.
- Neither the missing shard nor any find covers over half of the plate's middle (15).
- Each plate is broken by cracks that fork at least once.
- No two cracks match, whether real or false (4). It's proved that every pair in the list of cracks is compared, and only tested that the list is complete. Whole cracks are compared in every way of laying one on the other. Two that reach the rim are also compared with their rims in line, where it's enough for one to lie along part of the other. Both comparisons err toward calling them a match. **No other fit to part of a crack counts,** so a short crack may still fit part of a long one away from the rim, or even at the rim, if it has to be slid a little way along.
- The shards on a sheet, and the finds on their page, are at least 3 mm apart, and 1 mm inside the margins (5).

**Only tested**
- The limits of 14 mm, 6 mm, 30°, 1.5 mm, 4 mm, 70 mm, a half and a quarter are each tried from just inside and just outside. Tabs and inlets of many shapes are compared with a slow model, and so are cracks at the rim.
- test/restore.py reads eleven puzzles' SVG files with geometry of its own. It checks the cover, that each plate's printed shards join, the middle, forks, slivers, matching cracks to the full 1.5 mm (whole and at the rim), the margins, that shards are 3 mm apart, and that the sheets agree with the key (6).
- test/look.py has Chromium draw two puzzles, and looks at the pixels. **It's skipped if Chromium isn't installed.** It checks that:
  - each shard has a line to cut along, a number, and the same decoration as in the key (6)
  - the key is at actual size and not mirrored, and just the withheld shard is red
  - the footer stays inside the margins, which is also tried with the longest options and a wide font, on each paper
  - each plate has three bands, and the mat's ring is a plate's size
  - the key's name for each plate fits its color, and its picture as sketched in test/sketches.txt. If you redraw a picture, the failure prints a new sketch to put there.
- test/finds.py does what restore.py does for five puzzles with finds, and measures the finds too. It checks that their pages differ only in the plate, and that just the key gives the letter.
- test/look_at_finds.py does what look.py does for a puzzle with finds, and is skipped in the same way. It also checks that the plates' finds look different even in one glaze (9), and that the longest words stay inside the margins.
- The finds pages give nothing away (10). All of the outlines are made first, and the right one is then drawn by lot. Tests check that the pages are the same whichever plate and find are right, apart from the code, and that no letter or rank by length or area is favored.
- A puzzle has one code, on every page and on either paper, and a change to a crack, the decoration, the numbering, the withheld shard, or a find's outline or letter changes it (8).
- Any plate can be the incomplete one, and the shards are mixed (2).
- Neither two runs at once nor a run that's cut short leaves pages of two puzzles (7).
- Whichever pages are lost, `--top-up` brings them back byte for byte. That's also tried when it's cut short and run again, and test/top_up.sh tries the largest puzzle. It goes by names, headings and footers alone, so it can't tell an edited page from one that's damaged.
- Every kind of page is known by its heading, however an editor has wrapped it, and whichever characters are written by number (17). test/top_up.sh tries pages that a real XML tool saved again.
- Puzzles that kept rules 14 and 15 have the pages that they had before (16). test/same_puzzles.sh checks 134 of them. Of 7,084 that were compared once with the earlier version, the 304 that broke a rule changed, and no other did.
- The search for cracks succeeds. It did for all of those 7,084, which had every size and number of finds, and 200 of the largest. Those usually take under 2 seconds, and took 4.5 at worst on a busy machine.
