// Points, edges and outlines. Points lie on a fine grid, so that two shards share a crack exactly,
// and whether two edges touch has an exact answer. Lengths are floats, in millimeters.
import vectors { vec2 }

const steps_per_mm = 100.0

// A place or a direction, in millimeters. As in SVG, y runs down the page.
pub type Vector = vectors.Vec2<F64>

// A kilometer each way, which keeps the products of coordinates inside an Int.
pub type Coordinate = Int where -100_000_000 <= it <= 100_000_000
pub data Point { x: Coordinate, y: Coordinate }

// A path is a list of edges, each starting where the last one ended. An outline is a path that ends
// where it began.
pub data Edge { from: Point, to: Point }

// How many times an outline goes around a point, counted where it crosses the level line to the
// point's right. For one piece of paper, that's 1 inside it and 0 outside.
pub spec fn winding(path: [Edge], point: Point) -> Int {
  path.sum(edge => crossing(edge.from, edge.to, point) - crossing(edge.to, edge.from, point))
}

spec fn crossing(top: Point, bottom: Point, point: Point) -> Int {
  is_on_right = (bottom.x - top.x) * (point.y - top.y) > (bottom.y - top.y) * (point.x - top.x)
  if top.y <= point.y < bottom.y and is_on_right { 1 } else { 0 }
}

pub fn Point.nearest(place: Vector) -> Point { Point { x: on_grid(place.x), y: on_grid(place.y) } }

fn on_grid(mm: F64) -> Coordinate {
  steps = (mm * steps_per_mm).round().to_int() else panic("a coordinate isn't a number")
  Coordinate.of(steps) else panic("a point is far off the plate")
}

pub fn Point.mm(self) -> Vector { vec2(F64(@x) / steps_per_mm, F64(@y) / steps_per_mm) }

// The unit vector at an angle in radians, clockwise on the page from the x axis.
pub fn direction(angle: F64) -> Vector { vec2(angle.cos(), angle.sin()) }

// How far `a` has to turn to point along `b`, in radians. It's positive if that's clockwise.
pub fn angle_between(a: Vector, b: Vector) -> F64 { a.cross(b).atan2(a.dot(b)) }

// The top left and bottom right of the upright box around the items' places.
pub fn box_around<T>(items: [T], place_of: fn(T) -> Vector) -> (Vector, Vector) {
  require items.size > 0

  var low = place_of(items[0]), high = low
  for item in items {
    place = place_of(item)
    low = low.min(place)
    high = high.max(place)
  }

  (low, high)
}

pub fn Edge.flipped(self) -> Edge { Edge { from: @to, to: @from } }
pub fn Edge.span(self) -> Vector { @to.mm() - @from.mm() }
pub fn Edge.length(self) -> F64 { @span().length() }

pub fn Edge.nearest_to(self, place: Vector) -> Vector {
  start = @from.mm()
  if @from == @to { return start }
  span = @span()
  start + span * ((place - start).dot(span) / span.length_squared()).clamp(0.0, 1.0)
}

pub fn path_through(points: [Point]) -> List<Edge> {
  var path = List<Edge>()
  for i in 1..points.size { path.push(Edge { from: points[i - 1], to: points[i] }) }
  path
}

pub fn outline_through(points: [Point]) -> List<Edge> {
  List.filled_by(points.size, i => Edge { from: points[i], to: points[(i + 1) % points.size] })
}

pub fn backward(path: [Edge]) -> List<Edge> {
  claim every point: Point { winding(result, point) == -winding(path, point) }

  var reversed = List<Edge>()
  for edge in reverse path { reversed.push(edge.flipped()) }

  reversed
}

// The same outline, starting from another of its edges.
pub fn starting_at(outline: [Edge], first: Size) -> List<Edge> {
  require first < outline.size
  claim every point: Point { winding(result, point) == winding(outline, point) }

  outline[first..] + outline[..first]
}

// The path that's left when a stretch is taken out of an outline, or none if it isn't there.
pub fn without(outline: [Edge], stretch: [Edge]) -> List<Edge>? {
  claim if result is some(rest) {
    every point: Point {
      winding(rest, point) == winding(outline, point) - winding(stretch, point)
    }
  }

  turned = starting_at(outline, try outline.find(try stretch.first()))
  if stretch.size > turned.size or turned[..stretch.size] != stretch { return none }
  copy turned[stretch.size..]
}

pub fn length(path: [Edge]) -> F64 { path.sum(edge => edge.length()) }

pub fn nearest_on(path: [Edge], place: Vector) -> Vector {
  var nearest = path[0].from.mm()
  for edge in path {
    rival = edge.nearest_to(place)
    if (rival - place).length_squared() < (nearest - place).length_squared() { nearest = rival }
  }

  nearest
}

pub fn distance_to(path: [Edge], place: Vector) -> F64 {
  (nearest_on(path, place) - place).length()
}

// In square millimeters. It's positive if the outline runs clockwise on the page.
pub fn area(outline: [Edge]) -> F64 {
  outline.sum(edge => edge.from.mm().cross(edge.to.mm())) / 2.0
}

// How much of that area is within `radius` of (0, 0). Each edge sweeps out a triangle where it's
// inside that circle, and a sector where it's outside.
pub fn area_within(outline: [Edge], radius: F64) -> F64 {
  outline.sum(edge => {
    (start, end, ahead) = (edge.from.mm(), edge.to.mm(), edge.span().normalize_or_zero())
    half_chord = max(0.0, radius.powi(2) - ahead.cross(start).powi(2)).sqrt()
    enters = edge.nearest_to(start - ahead * (start.dot(ahead) + half_chord))
    leaves = edge.nearest_to(start - ahead * (start.dot(ahead) - half_chord))
    swept_outside = angle_between(start, enters) + angle_between(leaves, end)
    (enters.cross(leaves) + radius.powi(2) * swept_outside) / 2.0
  })
}

// Positive if the point is to the right of someone walking along the edge, and 0 if it's in line.
fn side(edge: Edge, point: Point) -> Int {
  (edge.to.x - edge.from.x) * (point.y - edge.from.y)
    - (edge.to.y - edge.from.y) * (point.x - edge.from.x)
}

fn passes_down_on_right(edge: Edge, point: Point) -> Bool {
  edge.from.y <= point.y < edge.to.y and side(edge, point) > 0
}

pub fn contains(outline: [Edge], point: Point) -> Bool {
  outline.count(edge => passes_down_on_right(edge, point))
    != outline.count(edge => passes_down_on_right(edge.flipped(), point))
}

fn ranges_meet(a: Int, b: Int, c: Int, d: Int) -> Bool {
  min(a, b) <= max(c, d) and min(c, d) <= max(a, b)
}

fn touch(a: Edge, b: Edge) -> Bool {
  ranges_meet(a.from.x, a.to.x, b.from.x, b.to.x)
    and ranges_meet(a.from.y, a.to.y, b.from.y, b.to.y)
    and side(a, b.from).sign() * side(a, b.to).sign() <= 0
    and side(b, a.from).sign() * side(b, a.to).sign() <= 0
}

// Whether two pieces of paper are at least `gap` apart everywhere. Edges that don't cross are
// closest at a corner.
pub fn are_apart(a: [Edge], b: [Edge], gap: F64) -> Bool {
  a.all(edge => b.all(other => not touch(edge, other)))
    and corners_stay_out(a, b, gap)
    and corners_stay_out(b, a, gap)
}

fn corners_stay_out(outline: [Edge], other: [Edge], gap: F64) -> Bool {
  outline.all(edge => not contains(other, edge.from) and distance_to(other, edge.from.mm()) >= gap)
}

// Whether the outline is the edge of one piece of paper: it's closed, it runs clockwise, and it
// never touches itself.
pub fn is_one_piece(outline: [Edge]) -> Bool {
  if outline.size < 3 { return false }
  for i, edge in outline {
    if edge.to != outline[(i + 1) % outline.size].from { return false }
    for j in 0..i - 1 {
      are_consecutive = j == 0 and i == outline.size - 1
      if not are_consecutive and touch(edge, outline[j]) { return false }
    }
  }

  area(outline) > 0.0
}
