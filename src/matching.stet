// Finds cracks that could be mistaken for each other, and redraws them. Lengths are in millimeters.
import random { Rng }
import vectors { vec2 }
import ./cracking
import ./geometry { Edge, Vector }
import ./plates { Crack, Plate }
import ./scissors { is_sliver }

// About how far a child's scissors stray from a line.
const tolerance = 1.5

// No jiggling closes a gap this wide.
const hopeless_gap = 3.5

const mark_count = 17
const jiggles = 12
const tries_per_crack = 600
const tries_until_boldest = 100.0

// Whether the shard on one side of a crack would seem to fit a shard beside the other. Shards can
// be turned but not flipped over, so a mirror image doesn't match.
pub fn look_alike(a: [Edge], b: [Edge]) -> Bool {
  if (reach(a) - reach(b)).abs() > 2.0 * tolerance { return false }
  fits(a, b) or fits(a, geometry.backward(b))
}

fn reach(path: [Edge]) -> F64 { (path[path.size - 1].to.mm() - path[0].from.mm()).length() }

// A place on the path that's moved, and the place on the fixed one where it should go.
type Pair { moved: Vector, fixed: Vector }

// A turn in radians about `pivot`, which is then carried to `target`.
type Pose { pivot: Vector, angle: F64, target: Vector }

fn Pose.apply(self, place: Vector) -> Vector {
  (place - @pivot).rotate(geometry.direction(@angle)) + @target
}

fn Pose.undo(self, place: Vector) -> Vector {
  (place - @target).rotate(geometry.direction(-@angle)) + @pivot
}

// Lays one path on the other, start to start, and tells whether each stays close to the other. Like
// a child, it then jiggles them to close the widest gaps.
fn fits(moved: [Edge], fixed: [Edge]) -> Bool {
  (from, to) = (marks_along(moved), marks_along(fixed))
  marks = List.filled_by(mark_count, i => Pair { moved: from[i], fixed: to[i] })
  var pose = best_pose(marks, List.filled(mark_count, 1.0))

  var weights = List.filled(moved.size + fixed.size + 2, 1.0)
  for _ in 0..jiggles {
    pairs = nearest_pairs(moved, fixed, pose)
    gaps = pairs.map(pair => (pose.apply(pair.moved) - pair.fixed).length())
    if gaps.all(gap => gap <= tolerance) { return true }
    if gaps.any(gap => gap > hopeless_gap) { return false }

    for i, gap in gaps { weights[i] *= gap + 0.1 }
    pose = best_pose(pairs, weights)
  }

  false
}

// Pairs each corner of either path with the nearest place on the other.
fn nearest_pairs(moved: [Edge], fixed: [Edge], pose: Pose) -> List<Pair> {
  corners(moved).map(at => Pair { moved: at, fixed: geometry.nearest_on(fixed, pose.apply(at)) })
    + corners(fixed).map(at => Pair { moved: geometry.nearest_on(moved, pose.undo(at)), fixed: at })
}

fn corners(path: [Edge]) -> List<Vector> { [path[0].from.mm()] + path.map(edge => edge.to.mm()) }

// The pose that brings the pairs closest, by weighted least squares.
fn best_pose(pairs: [Pair], weights: [F64]) -> Pose {
  total = weights.sum()
  var pivot = vec2(0.0, 0.0), target = pivot
  for i, pair in pairs {
    pivot += pair.moved * (weights[i] / total)
    target += pair.fixed * (weights[i] / total)
  }

  var agreement = vec2(0.0, 0.0)
  for i, pair in pairs {
    (from, to) = (pair.moved - pivot, pair.fixed - target)
    agreement += vec2(from.dot(to), from.cross(to)) * weights[i]
  }

  Pose { pivot, angle: agreement.y.atan2(agreement.x), target }
}

// Evenly spaced places on a path, including both ends.
fn marks_along(path: [Edge]) -> List<Vector> {
  spacing = geometry.length(path) / F64(mark_count - 1)
  var marks = List<Vector>(), walked = 0.0
  for edge in path {
    length = edge.length()
    while marks.size < mark_count - 1 and spacing * F64(marks.size) < walked + length {
      marks.push(edge.from.mm() + edge.span() * ((spacing * F64(marks.size) - walked) / length))
    }

    walked += length
  }

  marks.push(path[path.size - 1].to.mm())
  marks
}

fn paths_of_cracks(all: [Plate]) -> List<List<Edge>> {
  all.flat_map(plate => plate.cracks().map(crack => copy crack.path))
}

pub fn has_look_alikes(all: [Plate]) -> Bool {
  paths = paths_of_cracks(all)
  for i, path in paths {
    if paths[..i].any(earlier => look_alike(path, earlier)) { return true }
  }

  false
}

// Redraws each crack that looks like an earlier one, on this plate or on the others. Returns false
// if one of them has no room for a new shape.
pub fn make_distinct(edit rng: Rng, edit plate: Plate, others: [Plate]) -> Bool {
  var seen = paths_of_cracks(others)

  // Redrawing a crack leaves its ends where they are, so the rest of this list stays valid.
  for crack in plate.cracks() {
    path = if seen.any(earlier => look_alike(crack.path, earlier)) {
      redraw(edit rng, edit plate, crack, seen) else return false
    } else {
      copy crack.path
    }

    seen.push(path)
  }

  true
}

fn redraw(edit rng: Rng, edit plate: Plate, crack: Crack, seen: [List<Edge>]) -> List<Edge>? {
  // Gentle shapes are easier to cut, but there are few of them, so later tries are bolder.
  for tried in 0..tries_per_crack {
    path = cracking.reroute(edit rng, crack, min(1.0, F64(tried) / tries_until_boldest))
    if seen.any(earlier => look_alike(path, earlier)) { continue }

    var redrawn = copy plate
    if not redrawn.redraw(crack, path) { continue }
    if is_sliver(redrawn.shards[crack.shard]) or is_sliver(redrawn.shards[crack.neighbor]) {
      continue
    }

    plate = redrawn
    return path
  }

  none
}
