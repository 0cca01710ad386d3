import ./shapes { polygon }

// Squares that are 40 mm wide, by the column and row of each.
fn squares(places: [(Int, Int)]) -> List<List<Edge>> {
  places.map(((column, row)) => {
    (x, y) = (40 * column, 40 * row)
    polygon([(x, y), (x + 40, y), (x + 40, y + 40), (x, y + 40)])
  })
}

test "a row of shards can only lose one of its ends" {
  columns = [2, 0, 4, 1, 3]
  missing = each(0..5)
  expect leaves_one_piece(squares(columns.map(column => (column, 0))), missing)
    == (columns[missing] is 0 | 4)
}

test "shards that only meet at a point aren't joined" {
  expect not leaves_one_piece(squares([(0, 0), (1, 1), (1, 0)]), 2)
  expect leaves_one_piece(squares([(0, 0), (1, 1), (1, 0), (0, 1)]), 2)
}
