import ./shapes

type FewPlates = Int where 2 <= it <= 3
type FewShards = Int where 3 <= it <= 7

// The even-odd rule, for places off the grid, which can't lie on a level or upright crack.
fn is_on(outline: [Edge], x: F64, y: F64) -> Bool {
  crossings = outline.count(edge => {
    (a, b) = (edge.from.mm(), edge.to.mm())
    (a.y > y) != (b.y > y) and x < a.x + (y - a.y) / (b.y - a.y) * (b.x - a.x)
  })

  crossings % 2 == 1
}

test "the printed shards and the withheld one cover each plate once" (
  seed: u32,
  plate_count: FewPlates,
  printed_each: FewShards,
) {
  var rng = random.new(seed)
  puzzle = make(edit rng, plate_count, printed_each)
  pieces = puzzle.printed + [puzzle.withheld]
  for _ in 0..300 {
    (plate, x, y) = (rng.below(plate_count), rng.float() * 180.0 - 90.0, rng.float() * 180.0 - 90.0)
    layers = pieces.count(piece => piece.plate == plate and is_on(puzzle.outline(piece), x, y))
    if x.hypot(y) < 84.9 { expect layers == 1 }
    if x.hypot(y) > 85.1 { expect layers == 0 }
  }
}

test "counting a plate's shards, or reading their numbers, tells nothing" (
  seed: u32,
  plate_count: FewPlates,
  printed_each: FewShards,
) {
  var rng = random.new(seed)
  puzzle = make(edit rng, plate_count, printed_each)
  for plate in 0..plate_count {
    expect puzzle.printed.count(piece => piece.plate == plate) == printed_each
  }

  for at, piece in puzzle.printed + [puzzle.withheld] { expect puzzle.number(piece) == at + 1 }
}

test "any plate can be the incomplete one, and the shards are mixed" {
  var incomplete = Set<Int>()
  for seed in 0..12 {
    var rng = random.new(seed)
    puzzle = make(edit rng, 3, 4)
    incomplete.add(puzzle.withheld.plate)
    expect not puzzle.printed.map(piece => piece.plate).is_sorted()
  }

  expect incomplete.size == 3
}

test "the last check refuses a sliver, and a plate that's broken like another" {
  var rng = random.new(1)
  plate = next_plate(edit rng, 4, [])
  strip = Plate.unbroken(shapes.box(80, 5)) else panic("a box is one piece")
  expect is_fair([plate])
  expect not is_fair([plate, strip]) and not is_fair([plate, plate])
}
