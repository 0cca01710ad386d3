fn edition(edit rng: Rng, paper: Paper) -> Edition {
  puzzle = puzzles.make(edit rng, 2, 4)
  Edition(puzzle, paintings.choose(edit rng, 2, false), paper, "")
}

fn times_in(all: [Page], text: Str) -> Int { all.sum(page => page.svg.count(text)) }

test "the sheets have each shard but one, and the key has them all" (seed: u32, paper: Paper) {
  var rng = random.new(seed)
  made = edition(edit rng, paper)
  (sheets, key) = (made.sheets(edit rng), made.key())
  for number in 1..=9 {
    expect times_in(sheets, ">{number}</text>") == if number == 9 { 0 } else { 1 }
    expect times_in(key, ">{number}</text>") == 1
  }

  expect times_in(sheets, points(made.puzzle.outline(made.puzzle.withheld))) == 0
}

test "every page of the key gives the answer, and no other page does" (seed: u32) {
  var rng = random.new(seed)
  made = edition(edit rng, :a4)
  incomplete = made.puzzle.withheld.plate
  name = made.paintings[incomplete].name()
  for plate, page in made.key() {
    expect page.svg.contains("The {name} plate is missing shard 9")
    expect page.svg.contains("Complete.") == (plate != incomplete)
  }

  expect times_in(made.sheets(edit rng) + [made.mat()], name) == 0
}

fn footer(page: Page) -> Str {
  (page.svg.cut_text(signature).1 else panic("no footer")).cut('<').0
}

// The two stand for what two versions of the program make from the same options.
test "another puzzle's key has another footer, even if the options were the same" {
  var rng = random.new(1)
  (earlier, later) = (edition(edit rng, :a4), edition(edit rng, :a4))
  expect footer(earlier.sheets(edit rng)[0]) != footer(later.key()[0])
}
