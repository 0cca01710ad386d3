// Shapes for tests, in whole millimeters, or in hundredths if they're `fine`.
import vectors { vec2 }
import ./geometry { Edge, Point }

pub fn at(x: Int, y: Int) -> Point { Point.nearest(vec2(F64(x), F64(y))) }

pub fn path(corners: [(Int, Int)]) -> List<Edge> {
  geometry.path_through(corners.map(((x, y)) => at(x, y)))
}

pub fn polygon(corners: [(Int, Int)]) -> List<Edge> {
  geometry.outline_through(corners.map(((x, y)) => at(x, y)))
}

pub fn box(width: Int, height: Int) -> List<Edge> {
  polygon([(0, 0), (width, 0), (width, height), (0, height)])
}

pub fn fine_path(corners: [(Int, Int)]) -> List<Edge> {
  geometry.path_through(corners.map(((x, y)) => Point { x, y }))
}

pub fn fine_polygon(corners: [(Int, Int)]) -> List<Edge> {
  geometry.outline_through(corners.map(((x, y)) => Point { x, y }))
}
