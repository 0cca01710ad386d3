// Finds cracks that could be mistaken for each other, and redraws them. Lengths are in millimeters.
import random { Rng }
import vectors { vec2 }
import ./cracking
import ./geometry { Edge, Vector }
import ./plates { Crack, Plate }
import ./scissors { is_sliver }

// About how far a child's scissors stray from a line.
const tolerance = 1.5

const mark_count = 17
const tries_per_crack = 600
const tries_until_boldest = 100.0

// Whether the shard on one side of a crack would seem to fit a shard beside the other. Shards can
// be turned but not flipped over, so a mirror image doesn't match.
pub fn look_alike(a: [Edge], b: [Edge]) -> Bool {
  if (reach(a) - reach(b)).abs() > 2.0 * tolerance { return false }
  fits(a, b) or fits(a, geometry.backward(b))
}

fn reach(path: [Edge]) -> F64 { (path[path.size - 1].to.mm() - path[0].from.mm()).length() }

// Lays one path on the other, start to start, with the turn and shift that fit best by least
// squares, and tells whether each then stays close to the other.
fn fits(a: [Edge], b: [Edge]) -> Bool {
  a_marks = marks_along(a)
  b_marks = marks_along(b)
  a_middle = mean(a_marks)
  b_middle = mean(b_marks)

  var agreement = vec2(0.0, 0.0)
  for i, mark in a_marks {
    from = mark - a_middle
    to = b_marks[i] - b_middle
    agreement += vec2(from.dot(to), from.cross(to))
  }

  angle = agreement.y.atan2(agreement.x)
  lies_along(a, a_middle, angle, b, b_middle) and lies_along(b, b_middle, -angle, a, a_middle)
}

fn lies_along(moved: [Edge], pivot: Vector, angle: F64, fixed: [Edge], target: Vector) -> Bool {
  turn = geometry.direction(angle)
  moved.all(edge => [edge.from, edge.to].all(corner => {
    geometry.distance_to(fixed, (corner.mm() - pivot).rotate(turn) + target) <= tolerance
  }))
}

// Evenly spaced places on a path, including both ends.
fn marks_along(path: [Edge]) -> List<Vector> {
  spacing = geometry.length(path) / F64(mark_count - 1)
  var marks = List<Vector>(), walked = 0.0
  for edge in path {
    length = edge.length()
    while marks.size < mark_count - 1 and spacing * F64(marks.size) < walked + length {
      marks.push(edge.from.mm() + edge.span() * ((spacing * F64(marks.size) - walked) / length))
    }

    walked += length
  }

  marks.push(path[path.size - 1].to.mm())
  marks
}

fn mean(places: [Vector]) -> Vector {
  var total = vec2(0.0, 0.0)
  for place in places { total += place }
  total / F64(places.size)
}

fn paths_of_cracks(all: [Plate]) -> List<List<Edge>> {
  all.flat_map(plate => plate.cracks().map(crack => copy crack.path))
}

pub fn has_look_alikes(all: [Plate]) -> Bool {
  paths = paths_of_cracks(all)
  for i, path in paths {
    if paths[..i].any(earlier => look_alike(path, earlier)) { return true }
  }

  false
}

// Redraws each crack that looks like an earlier one, on this plate or on the others. Returns false
// if one of them has no room for a new shape.
pub fn make_distinct(edit rng: Rng, edit plate: Plate, others: [Plate]) -> Bool {
  var seen = paths_of_cracks(others)

  // Redrawing a crack leaves its ends where they are, so the rest of this list stays valid.
  for crack in plate.cracks() {
    path = if seen.any(earlier => look_alike(crack.path, earlier)) {
      redraw(edit rng, edit plate, crack, seen) else return false
    } else {
      copy crack.path
    }

    seen.push(path)
  }

  true
}

fn redraw(edit rng: Rng, edit plate: Plate, crack: Crack, seen: [List<Edge>]) -> List<Edge>? {
  // Gentle shapes are easier to cut, but there are few of them, so later tries are bolder.
  for tried in 0..tries_per_crack {
    path = cracking.jagged(edit rng, crack.ends(), min(1.0, F64(tried) / tries_until_boldest))
    if seen.any(earlier => look_alike(path, earlier)) { continue }

    var redrawn = copy plate
    if not redrawn.redraw(crack, path) { continue }
    if is_sliver(redrawn.shards[crack.shard]) or is_sliver(redrawn.shards[crack.neighbor]) {
      continue
    }

    plate = redrawn
    return path
  }

  none
}
