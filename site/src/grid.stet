// The channel, cut into square cells. Places are in meters: x runs upstream from the river's mouth,
// and y runs across it.
import shading { Vec2, vec2 }

pub const columns = 100
pub const rows = 36
pub const cell_count = columns * rows

pub const cell_meters = 0.4
pub const length: F32 = 40
pub const breadth: F32 = 14.4

// Cells are numbered row by row.
pub type Cell = Int where 0 <= it < cell_count

pub fn column_of(cell: Cell) -> Int { cell % columns }

pub fn row_of(cell: Cell) -> Int { cell / columns }

// This is none beyond the grid's edges.
pub fn cell_in(column: Int, row: Int) -> Cell? {
  if 0 <= column < columns and 0 <= row < rows { row * columns + column } else { none }
}

// One of the eight ways to go from a cell.
pub data Heading { x: Int, y: Int } where -1 <= x <= 1 and -1 <= y <= 1

pub const sides: List<Heading> = [
  Heading { x: 1, y: 0 },
  Heading { x: 0, y: 1 },
  Heading { x: 0, y: -1 },
  Heading { x: -1, y: 0 },
]

const corners: List<Heading> = [
  Heading { x: 1, y: 1 },
  Heading { x: 1, y: -1 },
  Heading { x: -1, y: 1 },
  Heading { x: -1, y: -1 },
]

pub const headings = sides + corners

pub fn beside(cell: Cell, heading: Heading) -> Cell? {
  cell_in(column_of(cell) + heading.x, row_of(cell) + heading.y)
}

// The two cells share a side. The end of one row doesn't touch the start of the next.
pub spec fn are_neighbors(a: Cell, b: Cell) -> Bool {
  (column_of(a) - column_of(b)).abs() + (row_of(a) - row_of(b)).abs() == 1
}

pub fn center_of(cell: Cell) -> Vec2 {
  vec2(F32(column_of(cell)) + 0.5, F32(row_of(cell)) + 0.5) * cell_meters
}

// The cell that holds a place, or the nearest one if it's beyond an edge.
pub fn cell_at(place: Vec2) -> Cell {
  column = (place.x / cell_meters).to_int_clamped(0, columns - 1)
  row = (place.y / cell_meters).to_int_clamped(0, rows - 1)
  row * columns + column
}

expect cell_at(center_of(1234)) == 1234
expect cell_at(vec2(-3, 99)) == cell_in(0, rows - 1)
expect cell_in(columns, 0) is none
expect center_of(cell_count - 1).x.is_near(length - 0.2, 0.001)
expect center_of(cell_count - 1).y.is_near(breadth - 0.2, 0.001)
