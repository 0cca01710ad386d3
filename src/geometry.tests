import math { pi }
import ./shapes { at, box, path, polygon }

test "lengths and areas are in millimeters" {
  expect length(box(30, 20)) == 100.0
  expect area(box(30, 20)) == 600.0
  expect distance_to(box(30, 20), vec2(10.0, 4.0)) == 4.0
  expect distance_to(box(30, 20), vec2(33.0, 24.0)) == 5.0
}

test "an angle is positive if it turns clockwise on the page" {
  expect angle_between(vec2(2.0, 0.0), vec2(0.0, 3.0)) == pi / 2.0
  expect angle_between(vec2(0.0, 3.0), vec2(2.0, 0.0)) == -pi / 2.0
}

test "a box just holds every corner" {
  (low, high) = box_around(polygon([(5, -2), (30, 4), (-7, 20)]), edge => edge.from.mm())
  expect low == vec2(-7.0, -2.0) and high == vec2(30.0, 20.0)
}

test "the area within a circle counts just what's in both" {
  (outline, expected) = each(
    (box(3, 4), 12.0),
    (box(6, 8), 48.0),
    (box(10, 10), 25.0 * pi),
    (polygon([(0, 0), (-30, 0), (0, -30)]), 25.0 * pi),
    (polygon([(-30, 0), (30, 0), (0, 30)]), 50.0 * pi),
    (polygon([(-10, -10), (10, -10), (10, 10), (-10, 10)]), 100.0 * pi),
    (polygon([(5, -30), (30, 0), (5, 30)]), 100.0 * pi / 3.0 - 5.0 * (75.0).sqrt()),
    (polygon([(20, 0), (30, 0), (30, 10)]), 0.0),
  )
  expect area_within(outline, 10.0).is_near(expected, 1e-9)
}

test "a notch is outside its outline, even level with a corner" {
  notched = polygon([(0, 0), (10, 10), (20, 0), (20, 20), (0, 20)])
  expect contains(notched, at(5, 10)) and contains(notched, at(10, 15))
  expect not contains(notched, at(10, 5)) and not contains(notched, at(-5, 10))
}

test "one piece may be concave, or have corners in a line" {
  expect is_one_piece(polygon([(0, 0), (10, 10), (20, 0), (20, 20), (0, 20)]))
  expect is_one_piece(polygon([(0, 0), (5, 0), (10, 0), (15, 0), (15, 10)]))
}

test "an open, backward, flat, crossed, pinched or doubled outline isn't one piece" {
  expect not is_one_piece([])
  expect not is_one_piece(path([(0, 0), (10, 0), (10, 10), (0, 10)]))
  expect not is_one_piece(polygon([(0, 0), (0, 10), (10, 10)]))
  expect not is_one_piece(polygon([(0, 0), (10, 0), (20, 0)]))
  expect not is_one_piece(polygon([(0, 0), (30, 0), (10, 20), (20, 20)]))
  expect not is_one_piece(polygon([(0, 0), (20, 0), (20, 20), (10, 0), (0, 20)]))
  expect not is_one_piece(polygon([(0, 0), (20, 0), (10, 0), (10, 10)]))
}

test "pieces aren't apart if they cross, one holds the other, or a corner nears an edge" {
  upright = polygon([(40, -40), (60, -40), (60, 60), (40, 60)])
  inside = polygon([(45, 5), (55, 5), (55, 15), (45, 15)])
  pointing = polygon([(50, 22), (70, 60), (30, 60)])
  other = each(upright, inside, pointing)
  expect not are_apart(box(100, 20), other, 3.0) and not are_apart(other, box(100, 20), 3.0)
  expect are_apart(box(100, 20), pointing, 2.0)
}
