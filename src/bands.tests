fn band(pattern: Pattern) -> Band { Band { pattern, inner: 60.0, outer: 72.0, is_dark: false } }

test "a pattern stays between its band's edges" {
  for mark in tile(each(Pattern.all)) {
    match mark {
      :patch(_, places) | :line(_, places) => expect places.all(place => 0.0 <= place.1 <= 1.0)
      :dot(_, place, size) => expect size <= place.1 <= 1.0 - size
    }
  }
}

test "the tiles go exactly once around" {
  ring = band(each(Pattern.all))
  expect (ring.bend((F64(ring.tile_count()), 0.5)) - ring.bend((0.0, 0.5))).length() < 1e-9
  expect ring.draw(:blue, 7).text().count("<use href='#tile-7'") == ring.tile_count() - 1
}

test "a dark band's pattern is pale" {
  expect Band { ..band(:teeth), is_dark: true }.color(:strong, :blue) == Glaze.blue.ground
  expect band(:teeth).color(:strong, :blue) == Glaze.blue.main
}

// With one glaze, the patterns are all that tell two plates' outer shards apart.
test "no two patterns are drawn alike" {
  drawn = Pattern.all.map(pattern => "{tile(pattern)}")
  expect Set.of(drawn).size == Pattern.all.size
}
