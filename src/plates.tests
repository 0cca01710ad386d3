import ./shapes { path, polygon }

// A square with a corner in the middle of each side.
fn tile() -> Plate {
  rim = polygon([(0, 0), (40, 0), (80, 0), (80, 40), (80, 80), (40, 80), (0, 80), (0, 40)])
  Plate.unbroken(rim) else panic("a square is one piece")
}

// The right half is in two quarters, and the left half is whole.
fn tile_in_three() -> Plate {
  var plate = tile()
  expect plate.split(0, path([(40, 0), (40, 20), (40, 40), (40, 80)]))
  expect plate.split(0, path([(80, 40), (40, 40)]))
  plate
}

fn areas(plate: Plate) -> List<F64> { plate.shards.map(shard => geometry.area(shard)) }

test "a round plate starts as one shard with no cracks" {
  plate = Plate.round()
  expect plate.shards == [plate.rim] and plate.cracks().is_empty()
  expect geometry.area(plate.rim).is_near(22_690.0, 10.0)
}

test "a crack that meets another divides it at the junction" {
  plate = tile_in_three()
  expect areas(plate) == [1600.0, 3200.0, 1600.0]
  expect plate.cracks() == [
    Crack { path: path([(40, 80), (40, 40)]), shard: 0, neighbor: 1 },
    Crack { path: path([(40, 40), (80, 40)]), shard: 0, neighbor: 2 },
    Crack { path: path([(40, 0), (40, 20), (40, 40)]), shard: 1, neighbor: 2 },
  ]
}

test "a path that strays outside, crosses itself or misses a corner splits nothing" {
  var plate = tile()
  expect not plate.split(0, path([(40, 0), (90, 20), (40, 80)]))
  expect not plate.split(0, path([(40, 0), (40, 50), (50, 30), (30, 30), (40, 80)]))
  expect not plate.split(0, path([(41, 0), (40, 80)]))
  expect not plate.split(0, path([(40, 0), (40, 40)]))
  expect not plate.split(0, path([(0, 0), (40, 0)]))
  expect plate.shards == tile().shards
}

test "merging removes a crack, and makes one of the two that it divided" {
  var plate = tile_in_three()
  between_quarters = plate.cracks().first_where(crack => crack.shard == 0 and crack.neighbor == 2)
  expect plate.merge(copy (between_quarters else panic("the quarters touch")))
  expect areas(plate) == [3200.0, 3200.0]
  expect plate.cracks().map(crack => geometry.length(crack.path)) == [80.0]
}

test "two shards that surround a third aren't merged" {
  var plate = tile()
  expect plate.split(0, path([(40, 0), (40, 20), (50, 40), (40, 60), (40, 80)]))
  expect plate.split(1, path([(40, 20), (30, 40), (40, 60)]))
  around = plate.cracks().filter(crack => geometry.length(crack.path) == 20.0)
  expect around.size == 2
  expect not plate.merge(around[0])
}

test "redrawing moves paper from one side to the other, but not off the plate" {
  var plate = tile()
  expect plate.split(0, path([(40, 80), (40, 0)]))
  crack = copy plate.cracks()[0]
  expect not plate.redraw(crack, path([(40, 0), (90, 40), (40, 80)]))
  expect not plate.redraw(crack, path([(40, 0), (50, 40), (41, 80)]))
  expect plate.redraw(crack, path([(40, 0), (50, 40), (40, 80)]))
  expect areas(plate) == [3600.0, 2800.0]
}
