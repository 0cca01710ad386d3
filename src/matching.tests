import vectors { vec2 }
import ./geometry { Point }
import ./puzzles
import ./shapes { at, fine_path, path, polygon }

fn on_plate(crack: [Edge]) -> Profile { Profile.of(Plate.round(), crack) }
fn confusable(a: [Edge], b: [Edge]) -> Bool { look_alike(on_plate(a), on_plate(b)) }

fn zigzag() -> List<Edge> { path([(0, 0), (8, 5), (16, -2), (30, 0)]) }

test "a crack matches itself from either end, but not its mirror image" {
  expect confusable(zigzag(), zigzag())
  expect confusable(zigzag(), geometry.backward(zigzag()))
  expect not confusable(zigzag(), path([(0, 0), (8, -5), (16, 2), (30, 0)]))
}

test "the same shape matches however many corners draw it" {
  expect confusable(path([(0, 0), (40, 0)]), path([(0, 0), (0, 3), (0, 10), (0, 40)]))
}

// A straight crack is laid halfway up the bump, or with half of the extra length at each end.
test "a bump or an extra length tells cracks apart once it leaves a gap over 1.5 mm" {
  extra = each(200, 299, 304, 400)
  straight = path([(0, 0), (40, 0)])
  other = each(
    fine_path([(0, 0), (1700, 0), (2000, extra), (2300, 0), (4000, 0)]),
    fine_path([(0, 0), (4000 + extra, 0)]),
  )
  expect confusable(straight, other) == (extra < 300)
  expect confusable(other, straight) == (extra < 300)
}

test "a crack that only just escapes matching is redrawn too" {
  straight = on_plate(path([(0, 0), (40, 0)]))
  expect is_taken(on_plate(fine_path([(0, 0), (4301, 0)])), [straight])
  expect not is_taken(on_plate(fine_path([(0, 0), (4305, 0)])), [straight])
}

// These two were once printed in one puzzle.
test "cracks match if their best fit is 1.43 mm" {
  a = fine_path([
    (70, 1257),
    (833, 1748),
    (1522, 2207),
    (2076, 2361),
    (2559, 2985),
    (2999, 3142),
    (3328, 3782),
    (3838, 4142),
  ])
  b = fine_path([
    (3685, 1847),
    (3419, 1168),
    (2947, 531),
    (2830, -20),
    (2288, -509),
    (2233, -1261),
    (2255, -2123),
    (1932, -2516),
  ])
  expect confusable(a, b) and confusable(b, a)
}

test "cracks match even if an end of one lies beside the middle of the other" {
  hooked = path([(0, 0), (40, 0), (40, 1), (34, 1)])
  expect confusable(hooked, path([(0, 0), (40, 0)]))
}

test "cracks match even if it takes some jiggling to see it" {
  a = fine_path([(1283, -201), (1376, -1260), (826, -1666), (153, -1869)])
  b = fine_path([(-1310, 1552), (-1000, 1677), (-455, 2346), (192, 2279), (822, 2034)])
  expect confusable(a, b) and confusable(b, a)

  c = fine_path([(-4499, 1870), (-4209, 1953), (-4112, 2842), (-3226, 2457)])
  d = fine_path([(1426, 696), (1012, 530), (1408, -263), (511, -409)])
  expect confusable(c, d) and confusable(d, c)
}

type Length = Int where 14 <= it <= 170

// At 1.49 mm, every corner slips as far as it may, less what rounding to the grid can add.
test "a roughly cut copy matches wherever it lies" (seed: u32, length: Length, degrees: u16) {
  var rng = random.new(seed)
  crack = cracking.jagged(edit rng, Edge { from: at(0, 0), to: at(length, 0) }, rng.float())
  turn = geometry.direction(F64(degrees).to_radians())
  stray = each(0.5, 1.49)
  var corners = List<Point>()
  for corner in [crack[0].from] + crack.map(edge => edge.to) {
    slip = geometry.direction(7.0 * rng.float()) * stray
    corners.push(Point.nearest((corner.mm() + slip).rotate(turn) + vec2(30.0, -12.0)))
  }

  expect confusable(crack, geometry.path_through(corners))
  expect confusable(geometry.path_through(corners), crack)
}

test "of two plates broken the same way, one has every crack redrawn" (seed: u32) {
  var rng = random.new(seed)
  original = cracking.break_plate(edit rng, 6) else panic("there's room for six shards")
  expect has_look_alikes([original, original])

  var twin = copy original
  expect make_distinct(edit rng, edit twin, [original])
  expect twin.cracks().size == original.cracks().size
  expect twin.cracks().all(crack => original.cracks().all(other => crack.path != other.path))
  expect twin.shards.all(shard => not is_sliver(shard))
}

test "of two matching cracks on one plate, just one is redrawn" {
  rim = polygon([(0, 0), (40, 0), (80, 0), (120, 0), (120, 50), (80, 50), (40, 50), (0, 50)])
  var plate = Plate.unbroken(rim) else panic("a box is one piece"), rng = random.new(1)
  expect plate.split(0, path([(40, 50), (40, 0)])) and plate.split(1, path([(80, 50), (80, 0)]))
  expect has_look_alikes([plate])
  expect make_distinct(edit rng, edit plate, [])
  expect not has_look_alikes([plate])
  expect plate.cracks().count(crack => crack.path.size == 1) == 1
}

// Its plate has a hooked crack, which leaves the rim and comes back 17 mm away.
test "a hooked crack is redrawn without flattening its shard" {
  var rng = random.new(1122854697)
  original = cracking.break_plate(edit rng, 6) else panic("there's room for six shards")
  expect original.cracks().any(crack => geometry.length(crack.path) > 3.0 * crack.ends().length())

  var twin = copy original
  expect make_distinct(edit rng, edit twin, [original])
}

// A round plate on which this crack runs from the rim to a fork. The other two cracks there go
// straight to the rim's corners at these positions.
fn forked(crack: [Edge], second: Size, third: Size) -> Plate {
  var plate = Plate.round()
  fork = crack[crack.size - 1].to
  expect plate.split(0, crack + [Edge { from: fork, to: plate.rim[second].from }])
  last = [Edge { from: fork, to: plate.rim[third].from }]
  expect plate.split(0, last) or plate.split(1, last)
  plate
}

// `--seed 1` once made these two, which are 46 and 83 mm long.
test "a crack matches the start of a longer one when their rims are in line" {
  short = fine_path([
    (-8500, 0),
    (-7737, 463),
    (-7289, 616),
    (-6465, 454),
    (-5868, 678),
    (-5024, 661),
    (-4702, 947),
    (-4054, 1093),
  ])
  long = fine_path([
    (6877, 4996),
    (6671, 4442),
    (6284, 3843),
    (5650, 3388),
    (5410, 3082),
    (4776, 2707),
    (4244, 2021),
    (3973, 1525),
    (3808, 838),
    (3297, 270),
    (2835, -145),
    (2164, -725),
    (2038, -1705),
  ])
  (a, b) = (forked(short, 30, 100), forked(long, 50, 100))
  expect not has_look_alikes([a]) and not has_look_alikes([b])
  expect has_look_alikes([a, b]) and has_look_alikes([b, a])
}

// `--seed 34` once made these two.
test "a crack that matches at the rim of another plate is redrawn" {
  short = fine_path([
    (1330, 8395),
    (1094, 8024),
    (1036, 7343),
    (781, 6881),
    (262, 6102),
    (-369, 5411),
    (-613, 5025),
  ])
  long = fine_path([
    (-6877, 4996),
    (-6456, 4402),
    (-5914, 4118),
    (-5558, 3516),
    (-5318, 2827),
    (-4960, 2113),
    (-4710, 1308),
    (-4330, 720),
    (-3821, 316),
    (-3215, 136),
  ])
  (a, b) = (forked(short, 60, 110), forked(long, 85, 10))
  (first, second) = each((a, b), (b, a))
  var later = copy second, rng = random.new(1)
  expect make_distinct(edit rng, edit later, [first])
  expect later.cracks().count(crack => not second.cracks().has(crack)) == 1
  expect not has_look_alikes([first, later])
}

// The long crack is a quarter turn away. One or the other has the gap, at its end or partway.
test "cracks at the rim are told apart once the shorter strays over 1.5 mm from the longer" {
  gap = each(0, 149, 152, 400)
  straight = (path([(85, 0), (45, 0)]), path([(0, 85), (0, 5)]))
  (short, long) = each(
    (fine_path([(8500, 0), (4500, gap)]), straight.1),
    (fine_path([(8500, 0), (7000, gap), (4500, 0)]), straight.1),
    (straight.0, fine_path([(0, 8500), (0, 8000), (gap, 8000), (gap, 6000), (0, 6000), (0, 500)])),
  )
  (a, b) = (each(short, geometry.backward(short)), each(long, geometry.backward(long)))
  expect confusable(a, b) == (gap < 150) and confusable(b, a) == (gap < 150)
}

test "a crack that only just escapes matching at the rim is redrawn too" {
  long = on_plate(path([(0, 85), (0, 5)]))
  expect is_taken(on_plate(fine_path([(8500, 0), (4500, 151)])), [long])
  expect not is_taken(on_plate(fine_path([(8500, 0), (4500, 153)])), [long])
}

test "a crack from rim to rim is tried from each end, but not against itself" {
  across = path([(85, 0), (60, 10), (0, 0), (-60, -10), (-85, 0)])
  bent = path([(85, 0), (60, 10), (0, 0), (-60, 0), (-85, 0)])
  expect confusable(bent, path([(0, 85), (-10, 60)])) and confusable(bent, path([(0, 85), (0, 60)]))

  var plate = Plate.round()
  expect plate.split(0, across) and not has_look_alikes([plate])
}

test "no other fit to part of a crack counts" {
  long = path([(85, 0), (70, 8), (55, 0), (40, 8), (5, 0)])
  expect confusable(long, path([(85, 0), (70, 8), (55, 0)]))

  mirrored = path([(85, 0), (70, -8), (55, 0)])
  at_another_angle = path([(85, 0), (68, 0), (59, -14)])
  away_from_rim = path([(70, 8), (55, 0), (40, 8)])
  forking_off = path([(85, 0), (70, 8), (55, 0), (55, -9)])
  expect not confusable(long, each(mirrored, at_another_angle, away_from_rim, forking_off))
}

// A slow model. It turns one plate until two paths start at the same place, and then tries places
// along the first that are at most 0.02 mm apart.
fn stays_within(limit: F64, way: [Edge], other: [Edge]) -> Bool {
  (start, goal) = (way[0].from.mm(), other[0].from.mm())
  turn = geometry.direction(goal.y.atan2(goal.x) - start.y.atan2(start.x))
  for edge in reverse way {
    steps = (edge.length() / 0.02).ceil().to_int() else panic("an edge has a length")
    for step in 0..=steps {
      place = edge.to.mm().mix(edge.from.mm(), F64(step) / F64(steps))
      if geometry.distance_to(other, place.rotate(turn)) > limit { return false }
    }
  }

  true
}

fn ways_from_rim(crack: [Edge]) -> List<List<Edge>> {
  both: List<List<Edge>> = [copy crack, geometry.backward(crack)]
  both.filter(way => way[0].from.mm().length() > 84.99)
}

// Puzzles with fewer shards seldom have a pair to redraw.
type SomeShards = Int where 8 <= it <= 11

test "with the rims in line, no crack of a puzzle lies along another" (
  seed: u32,
  count: SomeShards,
) {
  var rng = random.new(seed)
  cracks = puzzles.make(edit rng, 4, count).plates.flat_map(plate => plate.cracks())
  for i, crack in cracks {
    for j, other in cracks {
      if i == j { continue }
      for way in ways_from_rim(crack.path) {
        for rival in ways_from_rim(other.path) { expect not stays_within(1.5, way, rival) }
      }
    }
  }
}

// The copy is of the first few strokes, at any corner of the rim, and may be cut too roughly to
// fit.
test "a rough copy of a crack's start matches just when the slow model says so" (seed: u32) {
  var rng = random.new(seed)
  rim = Plate.round().rim
  (start, goal) = (rim[rng.below(rim.size)].from, rim[rng.below(rim.size)].from)
  long = cracking.jagged(edit rng, Edge { from: start, to: at(10, 0) }, rng.float())
  turn = geometry.direction(goal.mm().y.atan2(goal.mm().x) - start.mm().y.atan2(start.mm().x))
  var corners: List<Point> = [goal]
  for edge in long[..rng.between(2, long.size / 2)] {
    slip = geometry.direction(7.0 * rng.float()) * 2.2 * rng.float()
    corners.push(Point.nearest((edge.to.mm() + slip).rotate(turn)))
  }

  short = geometry.path_through(corners)
  if stays_within(1.49, short, long) { expect confusable(short, long) and confusable(long, short) }
  if not stays_within(1.51, short, long) {
    expect not confusable(short, long) and not confusable(long, short)
  }
}

test "redrawing around a shard gives new courses to its cracks alone" (seed: u32) {
  var rng = random.new(seed)
  original = copy puzzles.make(edit rng, 2, 5).plates[0]
  shard = rng.below(original.shards.size)
  var redrawn = copy original
  expect redraw_around(edit rng, edit redrawn, shard, [original])

  around = redrawn.cracks_around(shard)
  expect Set.of(redrawn.cracks().filter(crack => not original.cracks().has(crack)))
    == Set.of(around)
  expect Set.of(around.map(crack => crack.ends()))
    == Set.of(original.cracks_around(shard).map(crack => crack.ends()))
  expect not has_look_alikes([original], profiles_around(redrawn, shard))
}

test "a false crack may match neither a real one nor another false one" {
  long = path([(85, 0), (70, 8), (55, 0), (40, 8), (5, 0)])
  plate = forked(long, 30, 70)
  expect not has_look_alikes([plate], [on_plate(zigzag())])
  expect has_look_alikes([plate], [on_plate(zigzag()), on_plate(zigzag())])
  expect has_look_alikes([plate], [on_plate(each(long, path([(85, 0), (70, 8), (55, 0)])))])
}
