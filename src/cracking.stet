// Breaks a plate as a blow would: cracks run out from one spot, fork, and are joined by others that
// run across. Lengths are in millimeters.
import math { pi, tau }
import random { Rng }
import ./geometry { Edge, Point, Vector }
import ./plates { Crack, Plate }
import ./scissors { is_sliver }

// A shorter crack has too little room for a shape of its own.
const min_crack_length = 14.0

// About how far the scissors go between turns.
const stroke_length = 7.0

const tries_per_shard = 60

// Returns a plate in exactly `count` shards, whose cracks fork at least once. It's none if this try
// ran out of room for cracks.
pub fn break_plate(edit rng: Rng, count: Size) -> Plate? {
  claim if result is some(plate) {
    plate.rim == Plate.round().rim
      and plate.shards.size == count
      and every shard in plate.shards { not is_sliver(shard) }
  }

  claim if result is some(plate) { has_fork(plate) }

  impact = Point.nearest(geometry.direction(tau * rng.float()) * (8.0 + 30.0 * rng.float()))
  var plate = Plate.round()
  for _ in 0..count * tries_per_shard {
    (shard, path) = if plate.shards.size == 1 {
      (0, first_crack(edit rng, plate.rim, impact))
    } else {
      largest = plate.shards.find_max_by(outline => geometry.area(outline) * (2.0 + rng.float()))
        else panic("a plate has shards")
      (largest, branch(edit rng, plate.shards[largest], impact) else continue)
    }

    var cracked = copy plate
    if not cracked.split(shard, path) { continue }
    if not merge_slivers(edit cracked) or has_short_crack(cracked) { continue }
    if cracked.shards.size != count { plate = cracked } else if has_fork(cracked) { return cracked }
  }

  none
}

// A crack that doesn't end at the rim ends where it meets two others.
fn has_fork(plate: Plate) -> Bool {
  ends = plate.cracks().flat_map(crack => [crack.ends().from, crack.ends().to])
  ends.any(end => plate.rim.all(edge => edge.from != end))
}

fn has_short_crack(plate: Plate) -> Bool {
  plate.cracks().any(crack => crack.ends().length() < min_crack_length)
}

// Runs from rim to rim, and bends at the impact.
fn first_crack(edit rng: Rng, rim: [Edge], impact: Point) -> List<Edge> {
  start = rng.below(rim.size)
  end = (start + rng.between(rim.size / 4, rim.size * 2 / 5)) % rim.size
  jagged(edit rng, Edge { from: rim[start].from, to: impact })
    + jagged(edit rng, Edge { from: impact, to: rim[end].from })
}

// Proposes a crack across a shard. It starts where an earlier crack bends, or more often at the
// impact while there's room there. Always starting there would be a dead end if a junction lay
// just beside it.
fn branch(edit rng: Rng, outline: [Edge], impact: Point) -> List<Edge>? {
  bends = List.filled_by(4, _ => rng.below(outline.size))
  var corner = try bends.max_by(at => angle_inside(outline, at))
  if rng.chance(0.8)
      and outline.find_where(edge => edge.from == impact) is some(at)
      and angle_inside(outline, at) > (90.0 + 60.0 * rng.float()).to_radians() {
    corner = at
  }

  // It heads into the shard, and a fork leans away from the impact as well.
  start = outline[corner].from
  turn = angle_inside(outline, corner) * (0.4 + 0.2 * rng.float())
  inward = outline[corner].span().normalize_or_zero().rotate(geometry.direction(turn))
  outward = (start.mm() - impact.mm()).normalize_or_zero()
  heading = if rng.chance(0.6) { inward + outward } else { inward }

  end = try outline.max_by(edge => (edge.from.mm() - start.mm()).normalize_or_zero().dot(heading))
  ends = Edge { from: start, to: end.from }
  if ends.length() < min_crack_length { return none }
  jagged(edit rng, ends)
}

// The angle that the paper fills where an edge starts, in radians.
fn angle_inside(outline: [Edge], corner: Size) -> F64 {
  before = outline[(corner + outline.size - 1) % outline.size].span()
  after = outline[corner].span()
  pi - geometry.angle_between(before, after)
}

// A path between two points that wanders and zigzags, but never turns back. As `boldness`
// goes from 0 to 1, it turns more often and more steeply.
pub fn jagged(edit rng: Rng, ends: Edge, boldness: F64 = 0.0) -> List<Edge> {
  stroke = stroke_length * (1.0 - 0.4 * boldness)
  strokes = max(3, (ends.length() / stroke).round().to_int() else panic("ends are finite"))

  // Walk along x, with a slope that drifts slowly and jumps at each stroke.
  var walk = List<Vector>(), reached = Vector { x: 0.0, y: 0.0 }, drift = 0.0
  for _ in 0..strokes {
    drift = 0.8 * drift + 0.5 * (rng.float() - 0.5)
    slope = drift + (1.1 + 2.2 * boldness) * (rng.float() - 0.5)
    reached += Vector { x: 1.0, y: slope } * (0.6 + 0.8 * rng.float())
    walk.push(reached)
  }

  // Shear and stretch the walk so that it arrives.
  var points: List<Point> = [ends.from]
  for step in walk[..strokes - 1] {
    along = step.x / reached.x
    aside = (step.y - reached.y * along) / reached.x
    points.push(
      Point.nearest(ends.from.mm() + ends.span() * along + ends.span().perpendicular() * aside)
    )
  }

  points.push(ends.to)
  geometry.path_through(points)
}

// Another path between a crack's ends. Some go by way of one of its corners, because a merge can
// leave a hooked crack, and a direct path would flatten the shard inside the hook.
pub fn reroute(edit rng: Rng, crack: Crack, boldness: F64) -> List<Edge> {
  ends = crack.ends()
  corner = crack.path[rng.below(crack.path.size)].from
  legs = [Edge { from: ends.from, to: corner }, Edge { from: corner, to: ends.to }]
  if legs.any(leg => leg.length() < min_crack_length) { return jagged(edit rng, ends, boldness) }
  jagged(edit rng, legs[0], boldness) + jagged(edit rng, legs[1], boldness)
}

// Merges each sliver into the smallest neighbor with which it makes a shard that can be cut out.
// Returns false if one has no such neighbor.
fn merge_slivers(edit plate: Plate) -> Bool {
  claim if result {
    every shard in plate.shards { not is_sliver(shard) }
  }

  loop {
    sliver = plate.shards.find_where(shard => is_sliver(shard)) else return true
    var best: Crack? = none, best_area = F64.infinity()
    for crack in plate.cracks_around(sliver) {
      joined = plate.outline_without(crack) else continue
      if geometry.area(joined) < best_area and not is_sliver(joined) {
        best = crack
        best_area = geometry.area(joined)
      }
    }

    if not plate.merge(best else return false) { return false }
  }
}
