// What the missing shard has to leave of its plate, for children to rebuild it.
import ./geometry { Edge }

// However the other shards are sorted into two heaps, a crack joins one heap to the other.
pub spec fn hang_together(shards: [List<Edge>], missing: Size) -> Bool {
  every heap: Set<Int> {
    if no_crack_leaves(heap, shards, missing) {
      every a in 0..shards.size {
        every b in 0..shards.size {
          if a != missing and b != missing { heap.has(a) == heap.has(b) }
        }
      }
    }
  }
}

spec fn no_crack_leaves(heap: Set<Int>, shards: [List<Edge>], missing: Size) -> Bool {
  every a, outline in shards {
    every b, other in shards {
      if a != missing and b != missing and any edge in outline { other.has(edge.flipped()) } {
        heap.has(a) == heap.has(b)
      }
    }
  }
}
