import vectors { vec2 }
import ./puzzles
import ./shapes { box, fine_path, fine_polygon, path, polygon }

// A square plate, 80 mm wide, whose top left corner is broken off along this crack.
fn corner_find(crack: [Edge]) -> Find {
  rim = polygon([(0, 0), (30, 0), (40, 0), (80, 0), (80, 80), (0, 80), (0, 40), (0, 4)])
  var plate = Plate.unbroken(rim) else panic("a square is one piece")
  expect plate.split(0, crack)
  Find { plate, shard: 1, placement: Placement { sheet: 0, degrees: 90, center: vec2(0.0, 0.0) } }
}

// Its crack bends at this place on the diagonal, in hundredths. At 4000, it's a quarter of the
// plate.
fn bent_at(bend: Int) -> Find { corner_find(fine_path([(4000, 0), (bend, bend), (0, 4000)])) }

test "a find covers at most a quarter of its plate" {
  bend = each(2000, 4000, 4001)
  expect are_cuttable_rim_shards([bent_at(bend)]) == (bend <= 4000)
}

test "a shard that only touches the rim at a corner can't be missing" {
  var plate = bent_at(2000).plate
  expect plate.split(0, path([(40, 0), (45, 25), (20, 20)]))
  expect gaps.is_small_and_at_rim(plate, 1)
  triangle = plate.shards.find_where(shard => shard.size == 3) else panic("it was just cut")
  expect not gaps.is_small_and_at_rim(plate, triangle)
}

test "two outlines plainly differ once each strays 4 mm from the other" {
  (out, back) = (each(0, 399, 400), each(0, 399, 400))
  with_tab = fine_polygon([(0, 0), (4000, 0), (4000 + out, 2000), (4000, 4000), (0, 4000)])
  with_other_tab = fine_polygon([(0, 0), (4000, 0), (4000, 4000), (0, 4000), (-back, 2000)])
  expect plainly_differ(with_tab, with_other_tab) == (out == 400 and back == 400)
  expect not plainly_differ(box(40, 40), with_tab)
}

test "the last check refuses a sliver, two finds that are alike, and one that's out of place" {
  good = [bent_at(2000), bent_at(3000), bent_at(4000)]
  expect are_cuttable_rim_shards(good) and differ_only_in_cracks(good)
  expect not differ_only_in_cracks([bent_at(2000), bent_at(3000), bent_at(2200)])
  expect not are_cuttable_rim_shards([corner_find(path([(40, 0), (0, 4)]))])

  with_another_junction = corner_find(path([(30, 0), (30, 30), (0, 40)]))
  expect are_cuttable_rim_shards([with_another_junction])
  expect differ_only_in_cracks([with_another_junction])
  expect not differ_only_in_cracks([bent_at(2000), with_another_junction])
}

test "finds are fair, are on one page, and have cracks of their own" {
  var rng = random.new(each(0..3))
  count = each(2, 3, 4)
  all = puzzles.make(edit rng, 2, 9).plates
  made = make(edit rng, all, 1, count) else panic("one of nine shards has room")
  expect made.size == count and are_cuttable_rim_shards(made) and differ_only_in_cracks(made)
  expect made.all(find => find.placement.sheet == 0)
  expect not matching.has_look_alikes(
    all,
    made.flat_map(find => matching.profiles_around(find.plate, find.shard)),
  )
}

test "there are no finds if every shard is too large" {
  var rng = random.new(1), plate = Plate.round()
  expect plate.split(0, path([(85, 0), (-85, 0)]))
  expect make(edit rng, [plate], 0, 2) is none
}
