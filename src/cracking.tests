import ./shapes { path, polygon }

type Count = Int where 3 <= it <= 12

test "a plate breaks into the shards asked for, along cracks that branch" (
  seed: u32,
  count: Count,
) {
  var rng = random.new(seed)
  plate = break_plate(edit rng, count) else panic("there's room for a dozen shards")
  expect plate.shards.size == count
  expect plate.shards.sum(shard => geometry.area(shard)).is_near(geometry.area(plate.rim), 1e-6)

  var meeting = Map<Point, Int>()
  for crack in plate.cracks() {
    expect crack.ends().length() >= 14.0
    meeting.increment(crack.ends().from)
    meeting.increment(crack.ends().to)
  }

  expect meeting.any((point, cracks) => cracks >= 3 and point.mm().length() < 84.0)
}

// Seed 10 once gave two cracks that each ran from rim to rim.
test "even a plate in three shards has a crack that branches" {
  var rng = random.new(10)
  plate = break_plate(edit rng, 3) else panic("there's room for three shards")
  expect plate.cracks().any(crack => crack.ends().from.mm().length() < 84.0)
}

// Seed 249 once got stuck, trying again and again from an impact that was beside a junction.
test "a plate doesn't get stuck while it has room" {
  var rng = random.new(each(240..260))
  for _ in 0..2 { expect break_plate(edit rng, 9) is not none }
}

test "a jagged path joins its ends in strokes that always advance" (seed: u32, x: i8, y: i8) {
  ends = Edge { from: shapes.at(150, 0), to: shapes.at(x, y) }
  var rng = random.new(seed)
  strokes = jagged(edit rng, ends)
  expect strokes[0].from == ends.from and strokes[strokes.size - 1].to == ends.to
  expect strokes.all(stroke => stroke.span().dot(ends.span()) > 0.0)
}

// Three upright strips, which are 20, 5 and 55 mm wide.
fn strips() -> Plate {
  rim = polygon([(0, 0), (20, 0), (25, 0), (80, 0), (80, 40), (25, 40), (20, 40), (0, 40)])
  var plate = Plate.unbroken(rim) else panic("a box is one piece")
  expect plate.split(0, path([(20, 40), (20, 0)]))
  expect plate.split(1, path([(25, 40), (25, 0)]))
  plate
}

test "a sliver is merged into its smaller neighbor" {
  var plate = strips()
  expect merge_slivers(edit plate)
  expect plate.shards.map(shard => geometry.area(shard)) == [1000.0, 2200.0]
}

test "a sliver with no neighbor can't be merged" {
  var plate = Plate.unbroken(shapes.box(80, 5)) else panic("a box is one piece")
  expect not merge_slivers(edit plate)
}
