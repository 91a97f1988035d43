// Line drawings in Braille characters.
import math { tau }
import extra/tui { Color, Frame, Style }

// A cell has two dots across and four down, which makes the dots about square.
const dots_per_column = 2
const dots_per_row = 4
pub const row_height = F64(dots_per_row)

// In dots, from the bottom left corner, with y going up.
pub data Point { x: F64, y: F64 }

// The point at this distance, in a direction that's measured clockwise from straight up.
pub fn Point.toward(self, angle: F64, distance: F64) -> Point {
  Point { x: @x + distance * angle.sin(), y: @y + distance * angle.cos() }
}

pub fn Point.between(self, other: Point, part: F64) -> Point {
  Point { x: @x + (other.x - @x) * part, y: @y + (other.y - @y) * part }
}

// A cell has one color, which is that of the last dot drawn in it.
type Cell { dots: u8 = 0, color: Color = :usual }

pub type Sketch { columns: Size, rows: Size, cells: List<Cell> }

const blank_braille: u32 = 0x2800

// The bit for each dot of a cell, by its row from the bottom and then its column.
const dot_bits: [[u8; dots_per_column]; dots_per_row] = [
  [0x40, 0x80],
  [0x04, 0x20],
  [0x02, 0x10],
  [0x01, 0x08],
]

pub fn Sketch.new(columns: Size, rows: Size) -> Sketch {
  Sketch { columns, rows, cells: List.filled(columns * rows, Cell {}) }
}

pub fn Sketch.dots_across(self) -> Int { dots_per_column * @columns }

fn Sketch.dots_down(self) -> Int { dots_per_row * @rows }

pub fn Sketch.width(self) -> F64 { F64(@dots_across()) }

pub fn Sketch.height(self) -> F64 { F64(@dots_down()) }

// How many columns from the left this x is, and how many rows from the top this y is. They keep
// their fractions, and may be outside the sketch.
pub fn column_at(x: F64) -> F64 { x / F64(dots_per_column) }

pub fn Sketch.row_at(self, y: F64) -> F64 { F64(@rows) - y / row_height }

// Whatever falls outside the sketch is left out.
pub fn Sketch.dot(edit self, at: Point, color: Color) {
  x = at.x.floor().to_int() else return
  y = at.y.floor().to_int() else return
  if not (0 <= x < @dots_across() and 0 <= y < @dots_down()) { return }
  edit cell = @cells[(@rows - 1 - y / dots_per_row) * @columns + x / dots_per_column]
  cell = Cell { dots: cell.dots | dot_bits[y % dots_per_row][x % dots_per_column], color }
}

pub fn Sketch.line(edit self, from: Point, to: Point, color: Color) {
  steps = steps_along(max((to.x - from.x).abs(), (to.y - from.y).abs()))
  for step in 0..=steps { @dot(from.between(to, F64(step) / F64(steps)), color) }
}

pub fn Sketch.circle(edit self, center: Point, radius: F64, color: Color) {
  steps = steps_along(tau * radius)
  for step in 0..steps {
    @dot(center.toward(tau * F64(step) / F64(steps), radius), color)
  }
}

// Enough steps to leave no gap between dots.
fn steps_along(length: F64) -> Int {
  max(length.ceil().to_int() else panic("a length is finite"), 1)
}

pub fn Sketch.paint(self, edit frame: Frame) {
  for index, cell in @cells {
    if cell.dots == 0 { continue }
    braille = Char.of(blank_braille + cell.dots) else panic("every pattern is a character")
    frame.put(index % @columns, index / @columns, "{braille}", Style { color: cell.color })
  }
}
