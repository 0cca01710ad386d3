import ./finds { FindCount }

// Every test's pages have these options in their footers, whichever puzzle they show.
pub fn recipe_for(paper: Paper) -> Recipe {
  Recipe { seed: 0, plates: 2, shards: 4, finds: none, one_glaze: false, paper }
}

fn edition(edit rng: Rng, paper: Paper, find_count: FindCount? = none) -> Edition {
  puzzle = puzzles.make(edit rng, 2, 4, find_count)
  Edition(puzzle, paintings.choose(edit rng, 2, false), recipe_for(paper))
}

fn times_in(all: [Page], text: Str) -> Int { all.sum(page => page.svg.count(text)) }

test "the sheets have each shard but one, and the key has them all" (
  seed: u32,
  paper: Paper,
  find_count: FindCount?,
) {
  var rng = random.new(seed)
  made = edition(edit rng, paper, find_count)
  (sheets, key) = (made.sheets(edit rng), made.key())
  for number in 1..=9 {
    expect times_in(sheets, ">{number}</text>") == if number == 9 { 0 } else { 1 }
    expect times_in(key, ">{number}</text>") == 1
  }

  expect times_in(sheets, points(made.puzzle.outline(made.puzzle.withheld))) == 0
  expect made.puzzle.finds.all(find => times_in(sheets, points(find.outline())) == 0)
}

test "every page of the key gives the answer, and no other page does" (seed: u32) {
  var rng = random.new(seed)
  made = edition(edit rng, :a4)
  incomplete = made.puzzle.withheld.plate
  name = made.paintings[incomplete].name()
  for plate, page in made.key() {
    expect page.svg.contains("The {name} plate is missing shard 9")
    expect page.svg.contains("Complete.") == (plate != incomplete)
  }

  expect times_in(made.sheets(edit rng) + [made.mat()], name) == 0
}

fn footer(page: Page) -> Str {
  (page.svg.cut_text("Made with").1 else panic("no footer")).cut('<').0
}

// The two stand for what two versions of the program make from the same options.
test "another puzzle's key has another footer, even if the options were the same" {
  var rng = random.new(1)
  (earlier, later) = (edition(edit rng, :a4), edition(edit rng, :a4))
  expect footer(earlier.sheets(edit rng)[0]) != footer(later.key()[0])
}

test "either paper has the room that finds are packed in" {
  room = room_on(each(Paper.all))
  expect finds.room.width <= room.width and finds.room.height <= room.height
}

test "the key names the find with the gap's outline, and no other page does" (
  seed: u32,
  count: FindCount,
) {
  var rng = random.new(seed)
  made = edition(edit rng, :a4, count)
  gap = points(made.puzzle.outline(made.puzzle.withheld))
  letters = ["A", "B", "C", "D"][..count]
  [right] = letters.filter(letter => {
    made.finds().all(page => page.svg.split_text("class='shard'")
      .any(shard => { shard.contains(gap) and shard.contains(">{letter}</text>") }))
  }) else panic("there isn't just one find with the gap's outline")

  expect made.key().all(page => page.svg.contains("is missing shard 9, which is find {right}"))
  others = made.sheets(edit rng) + made.finds() + [made.mat()]
  expect times_in(others, "is find") == 0
  expect letters.all(letter => times_in(others, ">{letter}</text>") == 2)
}

test "finds are only drawn or spoken of if there are some" {
  var rng = random.new(1)
  plain = edition(edit rng, :a4)
  expect plain.finds().is_empty() and times_in(plain.key() + [plain.mat()], "find") == 0

  mat = edition(edit rng, :a4, 2).mat().svg
  expect mat.contains("3. Ask for the finds") and mat.contains("has the letter")
  expect not mat.contains("Trace")
}
