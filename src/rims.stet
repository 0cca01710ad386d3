// Tells whether one crack lies along another when their plates' rims are in line. Lengths are in
// millimeters.
import vectors { vec2 }
import ./geometry { Edge, Vector }
import ./overlays { precision }
import ./plates { Plate }

// A crack's path, followed from an end that's on the rim.
pub type Course { path: List<Edge> }

// There's one for each of the path's ends that's on this plate's rim.
pub fn courses(plate: Plate, path: [Edge]) -> List<Course> {
  both = [Course { path: copy path }, Course { path: geometry.backward(path) }]
  both.filter(course => plate.rim.any(edge => edge.from == course.path[0].from))
}

// True if the whole of either is within `limit` of the other, once one plate is turned about its
// center so that they start at the same place. A fit that's too wide by less than `precision` may
// be taken for a good one.
pub fn can_fit(a: Course, b: Course, limit: F64) -> Bool {
  a.lies_along(b, limit) or b.lies_along(a, limit)
}

fn Course.lies_along(self, other: Course, limit: F64) -> Bool {
  (start, goal) = (@path[0].from.mm(), other.path[0].from.mm())
  turn = vec2(start.dot(goal), start.cross(goal)).normalize_or_zero()

  // Most cracks have drifted apart by the far end.
  for edge in reverse @path {
    if not other.is_near(edge.from.mm().rotate(turn), edge.to.mm().rotate(turn), limit) {
      return false
    }
  }

  true
}

// Whether all of a straight stretch is within `limit`. No place on it can be farther off than its
// middle by more than half its length, so it's halved until that settles it.
fn Course.is_near(self, from: Vector, to: Vector, limit: F64) -> Bool {
  middle = from.mix(to, 0.5)
  gap = geometry.distance_to(@path, middle)
  if gap > limit { return false }
  gap + (to - middle).length() <= limit + precision
    or (@is_near(from, middle, limit) and @is_near(middle, to, limit))
}
