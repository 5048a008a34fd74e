import ../chart/examples

test "a point is in the cell that's drawn round it" {
  grid = Grid(examples.purchase())
  expect grid == Grid { widths: [1, 1, 1, 2], rows: 8 }
  expect grid.center(Place { lane: 3, column: 1, row: 2 }) == Point { x: 756.0, y: 195.0 }
  for step in examples.purchase().steps {
    expect grid.place_at(grid.center(step.place)) == step.place
  }
}

test "a point off the map is in no cell" {
  (x, y) = each((-1.0, 9.0), (9.0, -1.0), (840.0, 9.0), (9.0, 624.0))
  expect Grid(examples.purchase()).drop_place(Point { x, y }) is none
}

test "a drop at a lane's right edge adds a column, if the lane may grow" {
  grid = Grid { widths: [1, 6], rows: 7 }
  expect grid.drop_place(Point { x: 160.0, y: 9.0 }) == Place { lane: 0, column: 1, row: 0 }
  expect grid.drop_place(Point { x: 1170.0, y: 9.0 }) == Place { lane: 1, column: 5, row: 0 }
}
