// A plate and the shards that it's in. Only this module can change a shard, so its claims hold
// wherever the cracks are put.
import math { tau }
import ./geometry { Edge, Point, backward, is_one_piece, winding, without }

// In millimeters. A whole plate fits on A4 or Letter paper, and so does any shard of it.
pub const radius = 85.0

const rim_corners = 120

// The plate's center is at (0, 0).
pub type Plate { pub readonly rim: List<Edge>, pub readonly shards: List<List<Edge>> }
  // The shards cover each point as often as the whole plate did.
  claim every point: Point {
    @shards.sum(shard => winding(shard, point)) == winding(@rim, point)
  }
  // No shard is inside out or crosses itself, so none can cancel another in that sum.
  claim every shard in @shards { is_one_piece(shard) }
  claim every method { @rim == old @rim }

// A stretch that two shards share, from one junction, or the rim, to the next. The path is part of
// the outline of `shard`, and runs the other way in that of `neighbor`.
pub data Crack { path: List<Edge>, shard: Size, neighbor: Size }

pub fn Crack.ends(self) -> Edge { Edge { from: @path[0].from, to: @path[@path.size - 1].to } }

pub fn Plate.round() -> Plate {
  corners = List.filled_by(rim_corners, i => {
    Point.nearest(geometry.direction(tau * F64(i) / F64(rim_corners)) * radius)
  })

  Plate.unbroken(geometry.outline_through(corners)) else panic("a circle is one piece")
}

pub fn Plate.unbroken(rim: [Edge]) -> Plate? {
  if not is_one_piece(rim) { return none }
  Plate { rim: copy rim, shards: [copy rim] }
}

// Breaks a shard along a path between two of its corners. One part keeps the shard's position, and
// the other goes last. Returns false, and changes nothing, unless the path cuts it cleanly in two.
pub fn Plate.split(edit self, shard: Size, path: [Edge]) -> Bool {
  require shard < @shards.size, path.size > 0
  claim @shards.size == (old @shards).size + if result { 1 } else { 0 }

  start = @shards[shard].find_where(edge => edge.from == path[0].from) else return false
  outline = geometry.starting_at(@shards[shard], start)
  end = outline.find_where(edge => edge.from == path[path.size - 1].to) else return false
  first = outline[..end] + backward(path)
  second = outline[end..] + path
  if not is_one_piece(first) or not is_one_piece(second) { return false }

  @shards[shard] = first
  @shards.push(second)
  true
}

// The outline that a crack's two shards would have without it. It's none if they wouldn't be one
// piece, as when they'd surround a third.
pub fn Plate.outline_without(self, crack: Crack) -> List<Edge>? {
  require crack.shard < @shards.size, crack.neighbor < @shards.size

  near = try without(@shards[crack.shard], crack.path)
  far = try without(@shards[crack.neighbor], backward(crack.path))
  joined = near + far
  if is_one_piece(joined) { joined } else { none }
}

// Joins a crack's two shards. Later shards move down by one.
pub fn Plate.merge(edit self, crack: Crack) -> Bool {
  require crack.shard < crack.neighbor < @shards.size

  joined = @outline_without(crack) else return false
  @shards[crack.shard] = joined
  _ = @shards.remove(crack.neighbor)
  true
}

// Moves a crack to another path between the same ends. Returns false, and changes nothing, if that
// would leave either of its shards.
pub fn Plate.redraw(edit self, crack: Crack, path: [Edge]) -> Bool {
  require crack.shard < crack.neighbor < @shards.size
  claim @shards.size == (old @shards).size

  near = (without(@shards[crack.shard], crack.path) else return false) + path
  far = (without(@shards[crack.neighbor], backward(crack.path)) else return false) + backward(path)
  if not is_one_piece(near) or not is_one_piece(far) { return false }

  @shards[crack.shard] = near
  @shards[crack.neighbor] = far
  true
}

pub fn Plate.cracks_around(self, shard: Size) -> List<Crack> {
  @cracks().filter(crack => crack.shard == shard or crack.neighbor == shard)
}

// Lists each crack once, with the earlier of its shards as `shard`.
pub fn Plate.cracks(self) -> List<Crack> {
  var owners = Map<Edge, Size>()
  for shard, outline in @shards {
    for edge in outline { owners[edge] = shard }
  }

  var cracks = List<Crack>()
  for shard, outline in @shards {
    across = outline.map(edge => owners.get(edge.flipped()) else shard)  // The rim has no neighbor.

    // Start at a junction, so that no crack is cut in two by the end of the list.
    junction = across.find_where(neighbor => neighbor != across[0]) else 0
    var previous = shard
    for step in 0..outline.size {
      at = (junction + step) % outline.size
      neighbor = across[at]
      if neighbor > shard {
        if neighbor != previous { cracks.push(Crack { path: [], shard, neighbor }) }
        cracks[cracks.size - 1].path.push(outline[at])
      }

      previous = neighbor
    }
  }

  cracks
}
