// The river: water enters at the top, runs down over the bed, and leaves at the mouth.
import shading { Vec2, vec2 }
import ./current { Current, water_seconds }
import ./grid { Cell, cell_count, columns, rows }
import ./valley { Valley }
import ./water { Water, milliliters_per_millimeter }

const milliliters_per_meter = 1000.0 * F64(milliliters_per_millimeter)

// `beds` has the height of each cell's bottom, in meters, and `ground` what that would be with
// nothing built. Water enters by the cells of `inlet`.
pub type River {
  pub readonly water: Water,
  pub readonly beds: List<F64>,
  ground: List<F64>,
  current: Current = Current(),
  inlet: List<Cell>,
  tailwater: F64,
} where beds.size == cell_count and ground.size == cell_count
  claim every cell in @inlet { grid.column_of(cell) == columns - 1 }

// A river whose hollows are full, and which hasn't begun to flow.
pub fn River.new(valley: Valley, take beds: List<F64>) -> River {
  require beds.size == cell_count
  claim identical(result.beds, beds)

  inlet = edge_cells(columns - 1).filter(cell => valley.inland(grid.center_of(cell)) < -0.5)
  tailwater = F64(valley.tailwater())
  levels = spill_levels(beds, tailwater)
  water = Water(List.filled_by(cell_count, cell => milliliters(levels[cell] - beds[cell])))
  ground = List.filled_by(cell_count, cell => F64(valley.height(grid.center_of(cell))))
  River { water, beds, ground, inlet, tailwater }
}

// Water that stood where a stone is set is lifted with the bed, and runs off.
pub fn River.reshape(edit self, take beds: List<F64>) {
  require beds.size == cell_count
  claim identical(@water, old @water) and identical(@beds, beds)

  @beds = beds
}

// `inflow` is in cubic meters a second.
pub fn River.advance(edit self, inflow: F64) {
  claim identical(@beds, old @beds)

  // The ledger is never started afresh.
  claim @water.entered >= old @water.entered and @water.left >= old @water.left

  share = inflow * water_seconds * 1e6 / F64(@inlet.size)
  for cell in @inlet { @water.pour_in(cell, share.to_int_clamped(0, 1_000_000)) }

  depths = List.filled_by(cell_count, cell => @depth(cell))
  @current.advance(edit @water, @beds, depths)

  // The lower river swells in a flood too.
  outside = @tailwater + inflow * 0.03

  // The mouth lets out only a part of its excess at a time, so that waves don't bounce off it.
  for cell in edge_cells(0) {
    @water.let_out(cell, milliliters((@level(cell) - outside) * 0.5))
  }
}

pub fn River.depth(self, cell: Cell) -> F64 { F64(@water.cells[cell]) / milliliters_per_meter }

pub fn River.level(self, cell: Cell) -> F64 { @beds[cell] + @depth(cell) }

// Whether the cell's bottom is a weir, a boulder or the dam.
pub fn River.has_stone(self, cell: Cell) -> Bool { @beds[cell] > @ground[cell] }

// In meters a second. A film of water counts as a little deeper than it is, or it would seem to
// race.
pub fn River.velocity(self, cell: Cell) -> Vec2 {
  depth = max(@depth(cell), 0.03)
  vec2(
    F32(@current.along_x.flow_through(cell) / depth),
    F32(@current.along_y.flow_through(cell) / depth),
  )
}

fn milliliters(depth: F64) -> Size {
  (depth * milliliters_per_meter).to_int_clamped(0, 10_000_000)
}

fn edge_cells(column: Int) -> List<Cell> {
  require 0 <= column < columns
  claim every cell in result { grid.column_of(cell) == column }

  List.filled_by(rows, row => row * columns + column)
}

// The lowest level at which water in each cell could spill all the way down to the mouth.
fn spill_levels(beds: [F64], tailwater: F64) -> List<F64> {
  var levels = List.filled(cell_count, F64.infinity()), lowered = Deque<Cell>()
  for cell in edge_cells(0) {
    levels[cell] = max(beds[cell], tailwater)
    lowered.push_back(cell)
  }

  while lowered.pop_front() is some(cell) {
    for heading in grid.sides {
      next = grid.beside(cell, heading) else continue
      level = max(beds[next], levels[cell])
      if level < levels[next] {
        levels[next] = level
        lowered.push_back(next)
      }
    }
  }

  levels
}
