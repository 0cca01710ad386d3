import ./shapes { fine_polygon, polygon }

// Squares that are 40 mm wide, by the column and row of each.
fn squares(places: [(Int, Int)]) -> List<List<Edge>> {
  places.map(((column, row)) => {
    (x, y) = (40 * column, 40 * row)
    polygon([(x, y), (x + 40, y), (x + 40, y + 40), (x, y + 40)])
  })
}

test "a row of shards can only lose one of its ends" {
  columns = [2, 0, 4, 1, 3]
  missing = each(0..5)
  expect leaves_one_piece(squares(columns.map(column => (column, 0))), missing)
    == (columns[missing] is 0 | 4)
}

test "shards that only meet at a point aren't joined" {
  expect not leaves_one_piece(squares([(0, 0), (1, 1), (1, 0)]), 2)
  expect leaves_one_piece(squares([(0, 0), (1, 1), (1, 0), (0, 1)]), 2)
}

test "the missing shard may cover half of the middle, and no more" {
  top = each(-1, 1)
  expect leaves_half_the_middle(fine_polygon([(-8000, top), (8000, top), (0, 8000)])) == (top == 1)
}

// A square about the center that's 43.87 mm wide has half of the area of a circle 70 mm across.
test "the middle is 70 mm across" {
  half = each(2193, 2194)
  square = fine_polygon([(-half, -half), (half, -half), (half, half), (-half, half)])
  expect leaves_half_the_middle(square) == (half == 2193)
}
