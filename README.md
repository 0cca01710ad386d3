# Sort the Broken Plates

This program makes a paper puzzle for a museum's family room. It paints several plates, cracks them, mixes the shards and keeps one back. Children cut out the shards, rebuild the plates and find which is incomplete.

## Making and printing a puzzle
Build the program, and give it a folder for the pages:

    stet build
    tmp/main puzzle --seed 7

It prints the options that make this puzzle again, and the pages that it saved:

    Made with --seed 7 --plates 3 --shards 9 --paper a4
    sheet-1.svg
    sheet-2.svg
    sheet-3.svg
    mat.svg
    key-1.svg
    key-2.svg
    key-3.svg

Open the pages in a browser, and print them at actual size, on card if you have it. The **sheets** have the turned and numbered shards to cut out. The **mat** has the children's instructions, and a ring to rebuild a plate in. The **key** shows each plate assembled, with its shards numbered and the missing one in red.

| Option | What it does |
|-|-|
| `--seed N` | It makes the same puzzle every time. Without it, you get a new one. |
| `--plates N` | It sets the number of plates, from 2 to 8. The default is 3. |
| `--shards N` | It sets how many shards are printed of each plate, from 3 to 16. The default is 9. |
| `--finds N` | It adds 2 to 4 finds, to pick the missing shard from. |
| `--one-glaze` | It paints every plate in the same colors, which is harder. |
| `--paper letter` | It draws the pages for letter paper, and not A4. |

The exit code is 2 for a wrong option, and 1 if the puzzle couldn't be made or saved.

## Using the finds
With finds, children can finish the incomplete plate, by picking its missing shard from a few lettered pieces.

    tmp/main tray --finds 3

1. Print the finds pages like the sheets, and keep them at the desk. There's one for each plate, with the plate's name at the top, as in the key. If you cut them out beforehand, keep each page's finds in an envelope with that name.
2. When a child names the plate with the gap, hand over that plate's page, even if it's the wrong plate. The pages don't show which plate is incomplete, or which letter is right.
3. The child cuts out the finds, tries each in the gap, and writes the letter on the mat. Just one fits. On another plate's page that letter has the right outline, but its decoration doesn't carry on across the cracks.
4. Every page of the key has the answer, as in "The green butterfly plate is missing shard 28, which is find C".

The same seed makes a different puzzle with finds, or with another number of them, so you can't add finds to a puzzle that's already printed.

## Replacing a puzzle
A folder that already has a page of any puzzle is refused. Add `--replace` to remove the old pages and save new ones:

    tmp/main tray --finds 4 --replace

It looks for pages under the names mat.svg, sheet-N.svg, finds-N.svg and key-N.svg. It removes nothing, and names the file, in two cases:
- **A file is named like a page, but has no puzzle's footer.** Move it out of the folder.
- **A page is under another's name,** going by the heading on it or in its title. Give it the name in the message, or move it out if it's a copy.

## Getting a lost page back
Each page's footer has its puzzle's options, and ends with the puzzle's code. Copy the options between "Made with" and "· Puzzle" from a page that you still have, a sheet if there is one, and add `--top-up`:

    tmp/main puzzle --seed 7 --plates 3 --shards 9 --paper a4 --top-up

This saves and lists just the pages that the folder lacks, as they were first made. The others stay as they are, so you can edit or translate a page, if you leave its footer alone. `--top-up` needs `--seed`, and can't be given with `--replace`.

It saves nothing, and names the file, in the two cases above and in these:
- **A page has other options, another code or no code.** Check what you typed. If it's right, the page is from another puzzle or another version of the program, so make the whole puzzle again in a new folder.
- **A sheet is on the other paper,** and the folder would be left with a mixed or incomplete set. Give the `--paper` that's on the sheets, and if they're already mixed, move one paper's out first. The mat, the key and the finds suit either paper.

If the folder has no pages left, it gets them all. **Then compare their code with the one on your printed pages,** since another version may make a different puzzle from the same options.

## Limits
- `--replace` removes the old pages first. If it then can't save, as on a full disk, they're still gone.
- `--replace` leaves other names alone, so a copy such as mat-fr.svg outlives its puzzle.
- A file with no known heading, such as a translated one, is taken at its name, and so is one with two headings if either fits. A footer counts anywhere in a file, even in a comment. So a misnamed file can still be taken for a lost page, or removed.
- `--top-up` can't tell an edited page from a damaged one. It may refuse a page that was saved again in another encoding.
- Two puzzles share a code about one time in 16 million. Nor does the code show whether another version laid out the same puzzle's sheets differently.
- A short crack may fit part of a long one, away from the rim or slid a little way along it. A shard's side that has two neighbors may also match another crack.

## What is proved, and what is only tested
The proofs say what's true of a puzzle that the program finds. That it finds one is only tested.

**These are proved.**
- A plate's shards cover it exactly once, to 0.01 mm. This rests on a check at each change that no outline crosses itself or is inside out.
- Exactly one shard is withheld, and every other is listed for printing once, with its own number. Each plate has as many listed as you asked for, so counting them tells nothing.
- There are as many finds as you asked for, and each is made within the plate's rim. The one that's looked up for the key has exactly the missing shard's outline, and no other has. This rests on a check below.
- No two plates are given the same picture.
- The space that's set aside for a shard is inside the sheet's printing area, and clear of the spaces on record for others. It isn't proved that this record is complete, or that a shard stays in its space.
- No file is ever saved over, and without `--replace` none is removed. `--replace` only removes files in the named folder that passed the checks of their names, footers and headings. It removes all of the old pages that it found before it saves a new one, and if it succeeds, every new page was written.
- `--top-up` only saves or succeeds if every page that it found passed the footer and heading checks. It only saves a sheet if every sheet that it found passed for the same paper. If it succeeds, it has saved each of the puzzle's pages, or found a file with that name.

**These are checked on every run,** before anything is saved. The measuring behind the checks is only tested, unless it says otherwise.
- No shard or find is too narrow for scissors. On a page they're at least 3 mm apart, and 1 mm inside the margins.
- Each plate's cracks fork at least once.
- No two cracks match, even those of false finds, when one is laid on the other or their rims are put in line. It's proved that every pair in the list of cracks is compared, and only tested that the list is complete.
- The incomplete plate's printed shards join into one piece, whichever find is right. This check is proved to be exact.
- Neither the missing shard nor any find covers over half of the plate's middle, where its picture is.
- Exactly one find has the missing shard's outline. All of them sit in the gap alike, reach the rim and cover at most a quarter of the plate, and any two plainly differ.

**These are only tested.**
- The pages show the whole puzzle as it was made, at actual size and inside the margins, and the key agrees with the sheets. Plates are round and look different, and a complete plate's shards join. The tests that look at drawn pages are skipped if Chromium isn't installed.
- Any plate can be the incomplete one, the shards are mixed, and the finds pages give nothing away.
- A puzzle has one code, on every page and on either paper, and a change to the puzzle changes it.
- Names, footers and headings are read rightly, so a folder is refused or accepted as described above.
- Neither two runs at once nor a run that's cut short leaves pages of two puzzles.
- A seed keeps making the same pages, and lost ones come back byte for byte.

To run the proofs and the tests, use `stet prove --thorough` and `stet test --thorough --scripts`. NOTES.md has the exact rules and measurements.
