import math
import ./shapes

type FewPlates = Int where 2 <= it <= 3
type FewShards = Int where 3 <= it <= 7

// The even-odd rule, for places off the grid, which can't lie on a level or upright crack.
fn is_on(outline: [Edge], x: F64, y: F64) -> Bool {
  crossings = outline.count(edge => {
    (a, b) = (edge.from.mm(), edge.to.mm())
    (a.y > y) != (b.y > y) and x < a.x + (y - a.y) / (b.y - a.y) * (b.x - a.x)
  })

  crossings % 2 == 1
}

test "the printed shards and the withheld one cover each plate once" (
  seed: u32,
  plate_count: FewPlates,
  printed_each: FewShards,
  find_count: FindCount?,
) {
  var rng = random.new(seed)
  puzzle = make(edit rng, plate_count, printed_each, find_count)
  pieces = puzzle.printed + [puzzle.withheld]
  for _ in 0..300 {
    (plate, x, y) = (rng.below(plate_count), rng.float() * 180.0 - 90.0, rng.float() * 180.0 - 90.0)
    layers = pieces.count(piece => piece.plate == plate and is_on(puzzle.outline(piece), x, y))
    if x.hypot(y) < 84.9 { expect layers == 1 }
    if x.hypot(y) > 85.1 { expect layers == 0 }
  }
}

test "counting a plate's shards, or reading their numbers, tells nothing" (
  seed: u32,
  plate_count: FewPlates,
  printed_each: FewShards,
  find_count: FindCount?,
) {
  var rng = random.new(seed)
  puzzle = make(edit rng, plate_count, printed_each, find_count)
  for plate in 0..plate_count {
    expect puzzle.printed.count(piece => piece.plate == plate) == printed_each
  }

  for at, piece in puzzle.printed + [puzzle.withheld] { expect puzzle.number(piece) == at + 1 }
}

test "any plate can be the incomplete one, and the shards are mixed" {
  var incomplete = Set<Int>()
  for seed in 0..12 {
    var rng = random.new(seed)
    puzzle = make(edit rng, 3, 4)
    incomplete.add(puzzle.withheld.plate)
    expect not puzzle.printed.map(piece => piece.plate).is_sorted()
  }

  expect incomplete.size == 3
}

test "the last check refuses a sliver, and a plate that's broken like another" {
  var rng = random.new(1)
  plate = next_plate(edit rng, 4, [])
  strip = Plate.unbroken(shapes.box(80, 5)) else panic("a box is one piece")
  expect has_no_slivers([plate]) and not has_no_slivers([plate, strip])
  expect cracks_all_differ([plate], []) and not cracks_all_differ([plate, plate], [])
}

test "the last check refuses a false find with a real crack, and finds with no answer or two" {
  var rng = random.new(1)
  puzzle = make(edit rng, 2, 4, 3)
  gap = puzzle.outline(puzzle.withheld)
  wrong = false_finds(puzzle.finds, gap)
  expect wrong.size == 2 and has_no_slivers(puzzle.plates) and has_one_answer(puzzle.finds, gap)
  expect cracks_all_differ(puzzle.plates, wrong)
  expect not cracks_all_differ(puzzle.plates, puzzle.finds)
  expect not has_one_answer(wrong, gap) and not has_one_answer(puzzle.finds + puzzle.finds, gap)
}

// Each count is expected to be 30, and is allowed three and a half standard deviations.
test "no letter, and no rank by length or area, is right more often than another" {
  set_time_limit(120s)
  count = each(2, 3, 4)
  var by_letter = List.filled(count, 0), by_length = copy by_letter, by_area = copy by_letter
  for seed in 0..30 * count {
    var rng = random.new(seed)
    puzzle = make(edit rng, 2, 4, count)
    gap = puzzle.outline(puzzle.withheld)
    outlines = puzzle.finds.map(find => copy find.outline())
    by_letter[puzzle.right_find() else panic("there are finds")] += 1
    by_length[outlines.count(other => geometry.length(other) < geometry.length(gap))] += 1
    by_area[outlines.count(other => geometry.area(other) < geometry.area(gap))] += 1
  }

  leeway = 3.5 * (30.0 * (1.0 - 1.0 / F64(count))).sqrt()
  for times in by_letter + by_length + by_area { expect F64(times).is_near(30.0, leeway) }
}

// How many pieces a plate's printed shards make, once all that share an edge are glued together.
fn count_when_glued(puzzle: Puzzle, plate: Size) -> Int {
  var glued = List<List<Edge>>()
  for piece in puzzle.printed.filter(each => each.plate == plate) {
    outline = puzzle.outline(piece)
    touching = glued.filter(edges => outline.any(edge => edges.has(edge.flipped())))
    glued.retain(edges => not touching.has(edges))
    glued.push(touching.flat_map(edges => copy edges) + outline)
  }

  glued.size
}

// Each of these once had shards that touched only the missing one, or each other.
test "a plate's printed shards join into one piece" {
  (seed, plate_count, printed_each, find_count) =
    each((295, 3, 9, none), (187, 3, 9, some(3)), (705, 3, 9, some(3)), (297, 2, 4, none))
  var rng = random.new(seed)
  puzzle = make(edit rng, plate_count, printed_each, find_count)
  for plate in 0..plate_count { expect count_when_glued(puzzle, plate) == 1 }
}

// The share of the middle 70 mm of a plate that an outline covers, by a point in each square mm.
fn share_of_middle(outline: [Edge]) -> F64 {
  var inside = 0, covered = 0
  for column in -35..35 {
    for row in -35..35 {
      (x, y) = (F64(column) + 0.501, F64(row) + 0.501)
      if x.hypot(y) > 35.0 { continue }
      inside += 1
      if is_on(outline, x, y) { covered += 1 }
    }
  }

  F64(covered) / F64(inside)
}

test "no missing shard, and no find, covers over half of the middle" (
  seed: u32,
  find_count: FindCount?,
) {
  var rng = random.new(seed)
  puzzle = make(edit rng, 2, 3, find_count)
  for outline in puzzle.finds.map(find => find.outline()) + [puzzle.outline(puzzle.withheld)] {
    measured = geometry.area_within(outline, 35.0) / (math.pi * 35.0 * 35.0)
    expect measured <= 0.5 and measured.is_near(share_of_middle(outline), 0.01)
  }
}

// All of its fish but the tips of the tail was once withheld.
test "the missing shard leaves half of its plate's middle" {
  var rng = random.new(642)
  puzzle = make(edit rng, 2, 3)
  expect share_of_middle(puzzle.outline(puzzle.withheld)) <= 0.5
}

// The rest is for pages.tests, which needs puzzles that differ in one thing, and can't edit one.

pub type Change = crack | numbering | withheld

pub fn with_change(edit rng: Rng, puzzle: Puzzle, change: Change) -> Puzzle {
  var changed = copy puzzle
  (plate, at) = (rng.below(puzzle.plates.size), rng.below(puzzle.printed.size - 1))
  match change {
    :crack => nudge_a_crack(edit rng, edit changed.plates[plate], puzzle.plates[plate].cracks())
    :numbering => changed.printed.swap(at, at + 1)
    :withheld => swap(edit changed.withheld, edit changed.printed[at])
  }

  changed
}

pub fn with_find_nudged(edit rng: Rng, puzzle: Puzzle, at: Size) -> Puzzle {
  var changed = copy puzzle
  cracks = puzzle.finds[at].plate.cracks_around(puzzle.finds[at].shard)
  nudge_a_crack(edit rng, edit changed.finds[at].plate, cracks)
  changed
}

pub fn with_letters_swapped(puzzle: Puzzle, a: Size, b: Size) -> Puzzle {
  var changed = copy puzzle
  changed.finds.swap(a, b)
  changed
}

// The other of two plates becomes the incomplete one, and this find completes it.
pub fn with_other_answer(edit rng: Rng, puzzle: Puzzle, find: Find) -> Puzzle {
  var all = copy puzzle.plates
  all[puzzle.withheld.plate] = find.plate
  all.swap(0, 1)
  check_and_mix(
    edit rng,
    all,
    Piece { plate: 1 - puzzle.withheld.plate, shard: find.shard },
    puzzle.finds,
  )
}

// Moves one corner of one of these cracks by 0.01 mm.
fn nudge_a_crack(edit rng: Rng, edit plate: Plate, cracks: [plates.Crack]) {
  crack = rng.choice(cracks.filter(each => each.path.size > 1)) else panic("a crack has a corner")
  var path = copy crack.path
  at = rng.below(path.size - 1)
  path[at].to.x += 1
  path[at + 1].from.x += 1
  expect plate.redraw(crack, path)
}
