import ./bands { Pattern }
import ./finds { FindCount }
import ./glazes { Glaze }
import ./pictures { Picture }
import ./puzzles { Change }

// Every test's pages have these options in their footers, whichever puzzle they show.
pub fn recipe_for(paper: Paper) -> Recipe {
  Recipe { seed: 0, plates: 2, shards: 4, finds: none, one_glaze: false, paper }
}

fn edition(edit rng: Rng, paper: Paper, find_count: FindCount? = none) -> Edition {
  puzzle = puzzles.make(edit rng, 2, 4, find_count)
  Edition(puzzle, paintings.choose(edit rng, 2, false), recipe_for(paper))
}

fn times_in(all: [Page], text: Str) -> Int { all.sum(page => page.svg.count(text)) }

test "the sheets have each shard but one, and the key has them all" (
  seed: u32,
  paper: Paper,
  find_count: FindCount?,
) {
  var rng = random.new(seed)
  made = edition(edit rng, paper, find_count)
  (sheets, key) = (made.sheets(edit rng), made.key())
  for number in 1..=9 {
    expect times_in(sheets, ">{number}</text>") == if number == 9 { 0 } else { 1 }
    expect times_in(key, ">{number}</text>") == 1
  }

  expect times_in(sheets, points(made.puzzle.outline(made.puzzle.withheld))) == 0
  expect made.puzzle.finds.all(find => times_in(sheets, points(find.outline())) == 0)
}

test "every page of the key gives the answer, and no other page does" (seed: u32) {
  var rng = random.new(seed)
  made = edition(edit rng, :a4)
  incomplete = made.puzzle.withheld.plate
  name = made.paintings[incomplete].name()
  for plate, page in made.key() {
    expect page.svg.contains("The {name} plate is missing shard 9")
    expect page.svg.contains("Complete.") == (plate != incomplete)
  }

  expect times_in(made.sheets(edit rng) + [made.mat()], name) == 0
}

test "either paper has the room that finds are packed in" {
  room = room_on(each(Paper.all))
  expect finds.room.width <= room.width and finds.room.height <= room.height
}

test "the key names the find with the gap's outline, and no other page does" (
  seed: u32,
  count: FindCount,
) {
  var rng = random.new(seed)
  made = edition(edit rng, :a4, count)
  gap = points(made.puzzle.outline(made.puzzle.withheld))
  letters = ["A", "B", "C", "D"][..count]
  [right] = letters.filter(letter => {
    made.finds().all(page => page.svg.split_text("class='shard'")
      .any(shard => { shard.contains(gap) and shard.contains(">{letter}</text>") }))
  }) else panic("there isn't just one find with the gap's outline")

  expect made.key().all(page => page.svg.contains("is missing shard 9, which is find {right}"))
  others = made.sheets(edit rng) + made.finds() + [made.mat()]
  expect times_in(others, "is find") == 0
  expect letters.all(letter => times_in(others, ">{letter}</text>") == 2)
}

test "finds are only drawn or spoken of if there are some" {
  var rng = random.new(1)
  plain = edition(edit rng, :a4)
  expect plain.finds().is_empty() and times_in(plain.key() + [plain.mat()], "find") == 0

  mat = edition(edit rng, :a4, 2).mat().svg
  expect mat.contains("3. Ask for the finds") and mat.contains("has the letter")
  expect not mat.contains("Trace")
}

fn finds_without_code(puzzle: Puzzle, painted: [Painting]) -> List<Text> {
  made = Edition(puzzle, copy painted, recipe_for(:a4))
  made.finds().map(page => copy page.svg.cut_text(" · Puzzle ").0)
}

test "the finds pages are the same whichever plate is incomplete and whichever find is right" (
  seed: u32,
) {
  var rng = random.new(seed)
  puzzle = puzzles.make(edit rng, 2, 3, 3)
  painted = paintings.choose(edit rng, 2, false)
  before = finds_without_code(puzzle, painted)
  for find in puzzle.finds {
    expect finds_without_code(puzzles.with_other_answer(edit rng, puzzle, find), painted) == before
  }
}

// The code in the footer

fn footer(page: Page) -> Text {
  [only] = labels.footers(page.svg) else panic("a page has one footer")
  only
}

fn key_footer(puzzle: Puzzle, painted: [Painting]) -> Text {
  footer(Edition(puzzle, copy painted, recipe_for(:a4)).key()[0])
}

// The two stand for what two versions of the program make from the same options.
test "another puzzle's key has another footer, even if the options were the same" {
  var rng = random.new(1)
  (earlier, later) = (edition(edit rng, :a4), edition(edit rng, :a4))
  expect footer(earlier.sheets(edit rng)[0]) != footer(later.key()[0])
}

fn next_after<T: Equal + Copy>(all: [T], item: T) -> T {
  all[((all.find(item) else panic("it's one of them")) + 1) % all.size]
}

type Repaint = glaze | picture | pattern | band_width | dark_band

fn repainted(edit rng: Rng, painted: [Painting], repaint: Repaint) -> List<Painting> {
  var changed = copy painted
  (plate, band) = (rng.below(painted.size), rng.below(3))
  edit painting = changed[plate]
  match repaint {
    :glaze => painting.glaze = next_after(Glaze.all, painting.glaze)
    :picture => painting.picture = next_after(Picture.all, painting.picture)
    :pattern => painting.bands[band].pattern = next_after(Pattern.all, painting.bands[band].pattern)
    :band_width => painting.bands[band].inner += 1.0
    :dark_band => painting.bands[band].is_dark = not painting.bands[band].is_dark
  }

  changed
}

// Two codes agree by chance once in 16 million tries.
test "any one change to a puzzle changes its footer" (seed: u32) {
  var rng = random.new(seed)
  puzzle = puzzles.make(edit rng, 2, 3)
  painted = paintings.choose(edit rng, 2, false)
  before = key_footer(puzzle, painted)
  for change in Change.all {
    expect key_footer(puzzles.with_change(edit rng, puzzle, change), painted) != before
  }

  for repaint in Repaint.all {
    expect key_footer(puzzle, repainted(edit rng, painted, repaint)) != before
  }
}

test "a change to a false find's outline, or to the letters, changes the footer" (seed: u32) {
  var rng = random.new(seed)
  puzzle = puzzles.make(edit rng, 2, 3, 3)
  painted = paintings.choose(edit rng, 2, false)
  wrong = [0, 1, 2].filter(at => puzzle.right_find() != at)
  to_nudge = wrong[rng.below(2)]

  before = key_footer(puzzle, painted)
  expect key_footer(puzzles.with_letters_swapped(puzzle, wrong[0], wrong[1]), painted) != before
  expect key_footer(puzzles.with_find_nudged(edit rng, puzzle, to_nudge), painted) != before
}
