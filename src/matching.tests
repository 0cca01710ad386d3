import ./geometry { Point }
import ./shapes { at, path, polygon }

fn zigzag() -> List<Edge> { path([(0, 0), (8, 5), (16, -2), (30, 0)]) }

test "a crack matches itself from either end, but not its mirror image" {
  expect look_alike(zigzag(), zigzag())
  expect look_alike(zigzag(), geometry.backward(zigzag()))
  expect not look_alike(zigzag(), path([(0, 0), (8, -5), (16, 2), (30, 0)]))
}

test "the same shape matches however many corners draw it" {
  expect look_alike(path([(0, 0), (40, 0)]), path([(0, 0), (0, 3), (0, 10), (0, 40)]))
}

test "a bump or an extra length that a child would see tells cracks apart" {
  straight = path([(0, 0), (40, 0)])
  bumped = path([(0, 0), (17, 0), (20, 3), (23, 0), (40, 0)])
  expect not look_alike(straight, bumped) and not look_alike(bumped, straight)
  expect look_alike(straight, path([(0, 0), (42, 0)]))
  expect not look_alike(straight, path([(0, 0), (44, 0)]))
}

// The coordinates are in hundredths of a millimeter.
fn fine_path(places: [(Int, Int)]) -> List<Edge> {
  geometry.path_through(places.map(((x, y)) => Point { x, y }))
}

test "cracks match even if it takes some jiggling to see it" {
  a = fine_path([(1283, -201), (1376, -1260), (826, -1666), (153, -1869)])
  b = fine_path([(-1310, 1552), (-1000, 1677), (-455, 2346), (192, 2279), (822, 2034)])
  expect look_alike(a, b) and look_alike(b, a)

  c = fine_path([(-4499, 1870), (-4209, 1953), (-4112, 2842), (-3226, 2457)])
  d = fine_path([(1426, 696), (1012, 530), (1408, -263), (511, -409)])
  expect look_alike(c, d) and look_alike(d, c)
}

type Length = Int where 14 <= it <= 170

test "a roughly cut copy matches wherever it lies" (seed: u32, length: Length, degrees: u16) {
  var rng = random.new(seed)
  crack = cracking.jagged(edit rng, Edge { from: at(0, 0), to: at(length, 0) }, rng.float())
  turn = geometry.direction(F64(degrees).to_radians())
  var corners = List<Point>()
  for corner in [crack[0].from] + crack.map(edge => edge.to) {
    slip = geometry.direction(7.0 * rng.float()) * 0.5
    corners.push(Point.nearest((corner.mm() + slip).rotate(turn) + vec2(30.0, -12.0)))
  }

  expect look_alike(crack, geometry.path_through(corners))
}

test "of two plates broken the same way, one has every crack redrawn" (seed: u32) {
  var rng = random.new(seed)
  original = cracking.break_plate(edit rng, 6) else panic("there's room for six shards")
  expect has_look_alikes([original, original])

  var twin = copy original
  expect make_distinct(edit rng, edit twin, [original])
  expect twin.cracks().size == original.cracks().size
  expect twin.cracks().all(crack => original.cracks().all(other => crack.path != other.path))
  expect twin.shards.all(shard => not is_sliver(shard))
}

test "of two matching cracks on one plate, just one is redrawn" {
  rim = polygon([(0, 0), (40, 0), (80, 0), (120, 0), (120, 50), (80, 50), (40, 50), (0, 50)])
  var plate = Plate.unbroken(rim) else panic("a box is one piece"), rng = random.new(1)
  expect plate.split(0, path([(40, 50), (40, 0)])) and plate.split(1, path([(80, 50), (80, 0)]))
  expect has_look_alikes([plate])
  expect make_distinct(edit rng, edit plate, [])
  expect not has_look_alikes([plate])
  expect plate.cracks().count(crack => crack.path.size == 1) == 1
}

// Its plate has a hooked crack, which leaves the rim and comes back 17 mm away.
test "a hooked crack is redrawn without flattening its shard" {
  var rng = random.new(1122854697)
  original = cracking.break_plate(edit rng, 6) else panic("there's room for six shards")
  expect original.cracks().any(crack => geometry.length(crack.path) > 3.0 * crack.ends().length())

  var twin = copy original
  expect make_distinct(edit rng, edit twin, [original])
}
