// What a child can cut out and pick up. Lengths are in millimeters.
import vectors { vec2 }
import ./geometry { Edge, Point, Vector }

const min_width = 14.0
const min_neck = 6.0
const min_point_degrees = 30.0

// Near the tip of any point, its two sides are closer than `min_neck`. So they only need all of
// that once they're this far apart along the outline, and before then they need a share of it,
// which is about what the sharpest point leaves.
const neck_detour = 24.0
const neck_per_detour = min_neck / neck_detour

pub data Circle { center: Vector, radius: F64 }

pub fn is_sliver(outline: [Edge]) -> Bool {
  has_sharp_point(outline) or roomiest_spot(outline).radius * 2.0 < min_width or has_neck(outline)
}

// A notch counts too, since scissors can't turn in it.
fn has_sharp_point(outline: [Edge]) -> Bool {
  for i, edge in outline {
    back = -edge.span()
    ahead = outline[(i + 1) % outline.size].span()
    if geometry.angle_between(back, ahead).abs().to_degrees() < min_point_degrees { return true }
  }

  false
}

// A narrow inlet counts too. A neck is narrowest either where a corner faces an edge, or, if it
// tapers, where its sides are just `neck_detour` apart along the outline.
fn has_neck(outline: [Edge]) -> Bool {
  // How far along the outline each edge starts, and then the whole length.
  var starts: List<F64> = [0.0]
  for i, edge in outline { starts.push(starts[i] + edge.length()) }

  has_pinch(outline, starts) or narrowest_taper(outline, starts) < min_neck
}

// Whether a corner is too near some place on an edge. The worst place is the nearest one or, while
// the room that's needed still grows with the detour, a little to one side of it.
fn has_pinch(outline: [Edge], starts: [F64]) -> Bool {
  perimeter = starts[outline.size]
  lean = neck_per_detour.asin().tan()
  for i, corner_edge in outline {
    corner = corner_edge.from.mm()
    for j, edge in outline {
      if j == i or (j + 1) % outline.size == i { continue }  // The corner is on these two.
      if (edge.nearest_to(corner) - corner).length_squared() >= min_neck * min_neck { continue }

      ahead = edge.span() / edge.length()
      height = ahead.cross(corner - edge.from.mm())
      for way in [-lean, 0.0, lean] {
        place = edge.nearest_to(corner + ahead * (height * way))
        one_way = (starts[j] + (place - edge.from.mm()).length() - starts[i]).abs()
        detour = min(one_way, perimeter - one_way)
        if (place - corner).length() < min(min_neck, detour * neck_per_detour) { return true }
      }
    }
  }

  false
}

// How close two walkers come if one follows the other around, `neck_detour` behind. The step from
// one to the other changes along a straight line, except when either turns a corner.
fn narrowest_taper(outline: [Edge], starts: [F64]) -> F64 {
  corners = starts[..outline.size]
  turns = corners + corners.map(at => (at - neck_detour).floor_mod(starts[outline.size]))
  steps = turns.sorted_by(at => at).map(at => {
    Point.nearest(place_at(outline, starts, at + neck_detour) - place_at(outline, starts, at))
  })

  geometry.distance_to(geometry.outline_through(steps), vec2(0.0, 0.0))
}

fn place_at(outline: [Edge], starts: [F64], walked: F64) -> Vector {
  at = walked.floor_mod(starts[outline.size])
  i = starts[..outline.size].partition_point(start => start <= at) - 1
  outline[i].from.mm() + outline[i].span() * ((at - starts[i]) / outline[i].length())
}

// A large circle inside the outline. The search may miss the largest, which errs toward calling a
// shard a sliver.
pub fn roomiest_spot(outline: [Edge]) -> Circle {
  require outline.size > 0

  (low, high) = geometry.box_around(outline, edge => edge.from.mm())

  // Each round tries a grid around the best spot so far, and the next one's is finer.
  var best = Circle { center: low.mix(high, 0.5), radius: 0.0 }, step = (high - low) / 7.0
  for reach in [3, 1, 1, 1, 1] {
    around = best.center
    for row in -reach..=reach {
      for column in -reach..=reach {
        center = around + step * vec2(F64(column), F64(row))
        if not geometry.contains(outline, Point.nearest(center)) { continue }
        radius = geometry.distance_to(outline, center)
        if radius > best.radius { best = Circle { center, radius } }
      }
    }

    step = step / 2.0
  }

  best
}
