import ./cracking
import ./geometry { Point }
import ./plates { Plate }
import ./shapes { box }

const room = Room { width: 190, height: 250 }

fn as_placed(shard: [Edge], placement: Placement) -> List<Edge> {
  geometry.outline_through(shard.map(edge => Point.nearest(placement.apply(edge.from.mm()))))
}

fn stays_clear_of(a: [Edge], b: [Edge]) -> Bool {
  a.all(
    edge => not geometry.contains(b, edge.from) and geometry.distance_to(b, edge.from.mm()) >= 3.0
  )
}

type Count = Int where 3 <= it <= 9

test "shards are turned, inside the room and 3 mm apart" (seed: u32, count: Count) {
  var rng = random.new(seed), shards = List<List<Edge>>()
  for _ in 0..2 {
    shards += (cracking.break_plate(edit rng, count) else panic("there's room")).shards
  }

  placements = pack(edit rng, shards, room)
  placed = List.filled_by(shards.size, at => as_placed(shards[at], placements[at]))
  for at, placement in placements {
    expect 20 <= placement.degrees <= 340
    expect placed[at].all(edge => 0.0 < edge.from.mm().x < 190.0 and 0.0 < edge.from.mm().y < 250.0)
    for other in 0..shards.size {
      if other != at and placements[other].sheet == placement.sheet {
        expect stays_clear_of(placed[at], placed[other])
      }
    }
  }
}

test "a whole plate fits on a sheet, and a small shard goes back to fill a gap" {
  var rng = random.new(1)
  whole = Plate.round().rim
  expect pack(edit rng, [whole, whole, box(20, 20)], room).map(each => each.sheet) == [0, 1, 0]
}

test "two plates in ten shards each take no more than two sheets" {
  var rng = random.new(each(0..5)), shards = List<List<Edge>>()
  for _ in 0..2 {
    shards += (cracking.break_plate(edit rng, 10) else panic("there's room")).shards
  }

  expect pack(edit rng, shards, room).all(placement => placement.sheet < 2)
}

// Half a turn leaves a box's first corner at its bottom right.
fn with_corner_at(x: F64, y: F64, sheet: Size = 0) -> Placement {
  Placement { sheet, degrees: 180, center: vec2(x, y) }
}

test "the last check refuses a shard within 1 mm of any margin" {
  inset = each(-5.0, 0.99, 1.0)
  placement = each(
    with_corner_at(20.0 + inset, 100.0),
    with_corner_at(190.0 - inset, 100.0),
    with_corner_at(100.0, 20.0 + inset),
    with_corner_at(100.0, 250.0 - inset),
  )
  expect is_clear([box(20, 20)], [placement], room) == (inset == 1.0)
}

test "the last check refuses two shards within 3 mm, if they're on one sheet" {
  (gap, sheet) = (each(-20.0, -5.0, 0.0, 2.99, 3.0), each(0, 1))
  placements = [
    with_corner_at(50.0, 50.0),
    with_corner_at(150.0, 150.0),
    with_corner_at(70.0 + gap, 50.0, sheet),
  ]
  expect is_clear(List.filled(3, box(20, 20)), placements, room) == (gap == 3.0 or sheet == 1)
}

test "the last check refuses a shard that has no place" {
  expect not is_clear([box(20, 20), box(20, 20)], [with_corner_at(50.0, 50.0)], room)
}
