test "no two plates are painted alike" (seed: u32, count: PlateCount, one_glaze: Bool) {
  var rng = random.new(seed)
  chosen = choose(edit rng, count, one_glaze)
  expect chosen.size == count
  for at, painting in chosen {
    for other in chosen[..at] {
      expect (painting.glaze == other.glaze) == one_glaze
      expect painting.picture != other.picture
      for band in 0..3 {
        expect painting.bands[band].pattern != other.bands[band].pattern
      }
    }
  }
}

test "a plate's bands differ, and lie one inside another" (seed: u32) {
  var rng = random.new(seed)
  for painting in choose(edit rng, 8, false) {
    [outer, middle, inner] = painting.bands else panic("a plate has three bands")
    expect 30.0 < inner.inner < inner.outer < middle.inner < middle.outer < outer.inner
    expect outer.inner < outer.outer < 85.0
    expect Set.of([outer.pattern, middle.pattern, inner.pattern]).size == 3
  }
}
