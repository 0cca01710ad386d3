// Which shard may go missing. In every puzzle it has to leave its plate solvable, and with finds it
// also has to be small and at the rim.
import math { pi }
import ./geometry { Edge }
import ./plates { Plate }

// In millimeters. A plate's middle has the picture that it's named for.
const middle_radius = 35.0

// Finds are only made for such a shard, since it has some of the outer band, whose pattern is
// different on every plate. It covers at most a quarter of the plate.
pub fn is_small_and_at_rim(plate: Plate, shard: Size) -> Bool {
  outline = plate.shards[shard]
  outline.any(edge => plate.rim.has(edge))
    and 4.0 * geometry.area(outline) <= geometry.area(plate.rim)
}

// Whether children can still rebuild the plate without this shard, and name it.
pub fn leaves_plate_solvable(plate: Plate, missing: Size) -> Bool {
  leaves_one_piece(plate.shards, missing) and leaves_half_the_middle(plate.shards[missing])
}

pub fn leaves_half_the_middle(missing: [Edge]) -> Bool {
  geometry.area_within(missing, middle_radius) <= pi * middle_radius.powi(2) / 2.0
}

// Whether the other shards join into one piece. Two that only meet at a point aren't joined.
fn leaves_one_piece(shards: [List<Edge>], missing: Size) -> Bool {
  claim result == hang_together(shards, missing)

  printed = List.filled_by(shards.size, shard => shard).filter(shard => shard != missing)
  first = printed.first() else return true
  var joined = Set<Int>()
  joined.add(first)
  loop {
    invariant joined.has(first) and every shard in joined { printed.has(shard) }
    invariant every heap: Set<Int> {
      if no_crack_leaves(heap, shards, missing) {
        every shard in joined { heap.has(shard) == heap.has(first) }
      }
    }

    next = printed.first_where(loose => {
      not joined.has(loose) and joined.any(shard => share_a_crack(shards[shard], shards[loose]))
    }) else break

    joined.add(next)
  }

  prove every outline in shards {
    every other in shards {
      share_a_crack(outline, other) == share_a_crack(other, outline)
    }
  }

  prove no_crack_leaves(joined, shards, missing)
  printed.all(shard => joined.has(shard))
}

fn share_a_crack(a: [Edge], b: [Edge]) -> Bool { a.any(edge => b.has(edge.flipped())) }

// However the other shards are sorted into two heaps, a crack joins one heap to the other.
pub spec fn hang_together(shards: [List<Edge>], missing: Size) -> Bool {
  every heap: Set<Int> {
    if no_crack_leaves(heap, shards, missing) {
      every a in 0..shards.size {
        every b in 0..shards.size {
          if a != missing and b != missing { heap.has(a) == heap.has(b) }
        }
      }
    }
  }
}

spec fn no_crack_leaves(heap: Set<Int>, shards: [List<Edge>], missing: Size) -> Bool {
  every a, outline in shards {
    every b, other in shards {
      if a != missing and b != missing and any edge in outline { other.has(edge.flipped()) } {
        heap.has(a) == heap.has(b)
      }
    }
  }
}
