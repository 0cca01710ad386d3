import random
import ./shapes { box, fine_path, fine_polygon, polygon }

test "a strip is a sliver below 14 mm, however long it is" {
  length = each(20, 160)
  expect is_sliver(box(length, 13))
  expect is_sliver(fine_polygon([(0, 0), (100 * length, 0), (100 * length, 1399), (0, 1399)]))
  expect not is_sliver(box(length, 14))
}

test "a point is too sharp below 30 degrees" {
  height = each(5700, 5773, 5774, 5800)  // The tangent of 30 degrees is 0.57735.
  expect is_sliver(fine_polygon([(0, 0), (10000, 0), (10000, height)])) == (height <= 5773)
}

fn hourglass(waist: Int) -> List<Edge> {
  fine_polygon([(0, 0), (6000, 0), (3000 + waist, 4000), (6000, 8000), (0, 8000), (3000, 4000)])
}

test "two roomy halves make a sliver if their neck is under 6 mm" {
  waist = each(500, 599, 600, 700)
  expect is_sliver(hourglass(waist)) == (waist < 600)
}

test "a thin tail or a thin inlet spoils a roomy shard" {
  expect is_sliver(polygon([(0, 0), (70, 0), (70, 4), (40, 4), (40, 40), (0, 40)]))
  expect is_sliver(polygon([
    (0, 0),
    (30, 0),
    (30, 20),
    (33, 20),
    (33, 0),
    (60, 0),
    (60, 60),
    (0, 60),
  ]))
}

test "a tail is too thin even if no corner is at the place where it shows" {
  // Its blunt tip is 2 mm wide, and 11 mm back it's still only 5 mm.
  expect is_sliver(polygon([(0, 0), (100, 14), (100, 16), (0, 30)]))
  expect not is_sliver(polygon([(0, 0), (100, 24), (100, 26), (0, 50)]))
}

test "the roomiest spot of a hollow shape is on the paper, not in the hollow" {
  hook = polygon([(0, 0), (90, 0), (90, 20), (20, 20), (20, 70), (90, 70), (90, 90), (0, 90)])
  spot = roomiest_spot(hook)
  expect geometry.contains(hook, Point.nearest(spot.center))
  expect 10.0 <= spot.radius <= 11.8
}

// This is the end of a shard that was once printed. Its tab hangs by 0.25 mm of paper.
test "a small tab on a thin neck spoils a roomy shard" {
  expect is_sliver(fine_polygon([
    (-1444, 7023),
    (-1746, 6930),
    (-1853, 6332),
    (-2461, 6423),
    (-4000, 3000),
    (0, 3000),
    (-1103, 5984),
    (-1816, 6400),
  ]))
}

// The least room that any two places on a path leave between them, as a share of what scissors
// need: 6 mm, or a quarter of the way along the path if that's less. It tries pairs one by one.
fn tightest(path: [Edge]) -> F64 {
  var places = List<(Vector, F64)>(), walked = 0.0, least = F64.infinity()
  for edge in path {
    steps = (edge.length() / 0.1).ceil().to_int() else panic("an edge is finite")

    // However short an edge is, the places at its ends show a point.
    beside = 0.001 / edge.length()
    between = List.filled_by(steps - 1, i => F64(i + 1) / F64(steps))
    for share in [0.0, beside] + between + [1.0 - beside] {
      places.push((edge.from.mm() + edge.span() * share, walked + edge.length() * share))
    }

    walked += edge.length()
  }

  for i, (place, far) in places {
    for (other, near) in places[..i] {
      least = min(least, (place - other).length() / min(6.0, (far - near) / 4.0))
    }
  }

  least
}

// A roomy box has a tab or an inlet in one side, whose corners fan out from the middle of its
// mouth.
test "however small a tab or an inlet is, it spoils a shard just when it's too narrow" (seed: u32) {
  var rng = random.new(seed)
  for _ in 0..10 {
    (mouth, reach) = (rng.between(5, 300), rng.between(200, 1200))
    way = if rng.chance(0.5) { 1 } else { -1 }
    bends = List.filled_by(rng.between(1, 4), _ => {
      (rng.between(-reach / 2, reach / 2), rng.between(reach / 2, reach))
    })

    fan = bends.sorted_by(((x, y)) => F64(x) / F64(y)).map(((x, y)) => (x, way * y))
    side = [(-1500, 0), (-mouth, 0)] + fan + [(mouth, 0), (1500, 0)]
    outline = fine_polygon(side + [(1500, 3400), (-1500, 3400)])
    if not geometry.is_one_piece(outline) { continue }

    shard = geometry.starting_at(outline, rng.below(outline.size))
    room = tightest(fine_path(side))
    if room < 0.998 { expect is_sliver(shard) }
    if room > 1.05 { expect not is_sliver(shard) }  // A point of 30 degrees has 1.035.
  }
}
