// Tells whether one path can be turned and laid on another so that they stay close. Every pose is
// accounted for, so no fit is missed. Lengths are in millimeters, and angles in radians.
import math { pi }
import vectors { vec2 }
import ./geometry { Edge, Vector }

// A fit that's too wide by less than this may be taken for a good one.
pub const precision = 0.01

// About how far the ends of a path swing in one of the ranges of angles that the search starts
// with.
const first_swing = 1.0

// A path's corners, laid so that the farthest two are level and (0, 0) is midway between them. That
// makes the box around them narrow. `span` is the distance between those two.
pub type Shape { corners: List<Vector>, radius: F64, span: F64 }

pub fn Shape.of(path: [Edge]) -> Shape {
  places = [path[0].from.mm()] + path.map(edge => edge.to.mm())
  var left = places[0], right = left
  for i, place in places {
    for other in places[..i] {
      if (place - other).length_squared() > (right - left).length_squared() {
        (left, right) = (other, place)
      }
    }
  }

  span = (right - left).length()
  corners =
    places.map(place => (place - left.mix(right, 0.5)).rotate(reversed((right - left) / span)))
  var radius = 0.0
  for corner in corners { radius = max(radius, corner.length()) }

  Shape { corners, radius, span }
}

// The poses that turn a shape and then shift it, give or take the plays. `turn` is a unit vector.
type Poses { turn: Vector, angle_play: F64, shift: Vector, shift_play: Vector }

// True if some pose leaves no place on either shape more than `limit` from the other. Only corners
// are measured, which errs toward true.
pub fn can_fit(moved: Shape, fixed: Shape, limit: F64) -> Bool {
  // The two farthest corners of each have to be near the other shape.
  if (moved.span - fixed.span).abs() > 2.0 * limit { return false }

  // A range of poses is halved until it's ruled out, or the pose in its middle fits. The most
  // promising go first, which finds a fit sooner.
  var open = Heap<(F64, Poses)>(), fresh = first_poses(moved, fixed, limit)
  loop {
    for poses in fresh {
      gap = widest_gap(moved, fixed, poses, limit) else continue
      if gap <= limit + precision { return true }
      open.push((gap, poses), (a, b) => a.0 < b.0)
    }

    (_, closest) = open.pop((a, b) => a.0 < b.0) else return false
    fresh.clear()
    fresh.extend(closest.halves(moved.radius))
  }
}

// Ranges that hold every pose in which the boxes around the two shapes agree to within `limit`.
fn first_poses(moved: Shape, fixed: Shape, limit: F64) -> List<Poses> {
  count = (2.0 * pi * moved.radius / first_swing).ceil().to_int() else panic("a path is finite")
  angle_play = pi / F64(count)
  leeway = vec2(1.0, 1.0) * (limit + moved.radius * angle_play)
  (fixed_low, fixed_high) = fixed.box(vec2(1.0, 0.0))

  step = geometry.direction(2.0 * angle_play)
  var all = List<Poses>(), turn = vec2(1.0, 0.0)
  for _ in 0..count {
    turn = turn.rotate(step)
    (low, high) = moved.box(turn)
    least = (fixed_low - low).max(fixed_high - high) - leeway
    most = (fixed_low - low).min(fixed_high - high) + leeway
    if least.x > most.x or least.y > most.y { continue }
    all.push(Poses {
      turn,
      angle_play,
      shift: least.mix(most, 0.5),
      shift_play: (most - least) / 2.0,
    })
  }

  all
}

// The top left and bottom right of the upright box around the turned shape.
fn Shape.box(self, turn: Vector) -> (Vector, Vector) {
  geometry.box_around(@corners, corner => corner.rotate(turn))
}

// The widest gap in the middle pose. It's none if a corner is so far off that no pose in the range
// can bring it within `limit`.
fn widest_gap(moved: Shape, fixed: Shape, poses: Poses, limit: F64) -> F64? {
  turn = poses.turn
  reach = limit + poses.shift_play.length()
  var widest = 0.0
  for corner in moved.corners {
    gap = fixed.distance_to(corner.rotate(turn) + poses.shift)
    if gap > reach + corner.length() * poses.angle_play { return none }
    widest = max(widest, gap)
  }

  for corner in fixed.corners {
    undone = (corner - poses.shift).rotate(reversed(turn))
    gap = moved.distance_to(undone)
    if gap > reach + undone.length() * poses.angle_play { return none }
    widest = max(widest, gap)
  }

  widest
}

fn reversed(turn: Vector) -> Vector { vec2(turn.x, -turn.y) }

// This can't be geometry.distance_to, which takes edges on the grid. A shape's corners have been
// turned off it, and rounding them would change which cracks match, and so what seeds make.
fn Shape.distance_to(self, place: Vector) -> F64 {
  var least = F64.infinity()
  for i in 1..@corners.size {
    (offset, stroke) = (place - @corners[i - 1], @corners[i] - @corners[i - 1])
    along = (offset.dot(stroke) / stroke.length_squared()).clamp(0.0, 1.0)
    squared = (offset - stroke * along).length_squared()
    if squared < least { least = squared }
  }

  least.sqrt()
}

// Halves whichever play lets a corner move farthest.
fn Poses.halves(self, radius: F64) -> [Poses; 2] {
  if radius * @angle_play > max(@shift_play.x, @shift_play.y) {
    angle_play = @angle_play / 2.0
    nudge = geometry.direction(angle_play)
    return [
      Poses { ..self, turn: @turn.rotate(reversed(nudge)), angle_play },
      Poses { ..self, turn: @turn.rotate(nudge), angle_play },
    ]
  }

  step = if @shift_play.x > @shift_play.y {
    vec2(@shift_play.x / 2.0, 0.0)
  } else {
    vec2(0.0, @shift_play.y / 2.0)
  }

  shift_play = @shift_play - step
  [
    Poses { ..self, shift: @shift - step, shift_play },
    Poses { ..self, shift: @shift + step, shift_play },
  ]
}
