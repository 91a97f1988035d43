fn painted(sketch: Sketch) -> Text {
  var frame = Frame.new((sketch.columns, sketch.rows))
  sketch.paint(edit frame)
  frame.text().trim_end()
}

test "a rising line goes from the bottom left to the top right" {
  var sketch = Sketch.new(4, 2)
  sketch.line(Point { x: 0.5, y: 0.5 }, Point { x: 7.5, y: 7.5 }, :usual)
  expect painted(sketch) == "  ⡠⠊\n⡠⠊"
}

test "a circle is hollow, and goes all the way around" {
  var sketch = Sketch.new(8, 4)
  sketch.circle(Point { x: 8.0, y: 8.0 }, 7.5, :usual)
  for row in 0..4 {
    cells = sketch.cells[8 * row..8 * row + 8]
    expect cells[..4].any(cell => cell.dots != 0) and cells[4..].any(cell => cell.dots != 0)
    if row is 1 | 2 { expect cells[2..6].all(cell => cell.dots == 0) }
  }
}

test "a dot outside the sketch is left out" {
  var sketch = Sketch.new(2, 1)
  (x, y) = each((-0.1, 0.0), (4.0, 0.0), (0.0, -0.1), (0.0, 4.0), (1e300, F64.nan()))
  sketch.dot(Point { x, y }, :usual)
  expect painted(sketch) == ""
}

test "a point's column and row are those of the cell that its dot is in" {
  var sketch = Sketch.new(3, 2)
  sketch.dot(Point { x: 5.0, y: 1.0 }, :usual)
  expect painted(sketch) == "\n  ⠠"
  expect column_at(5.0) == 2.5 and sketch.row_at(1.0) == 1.75
}
