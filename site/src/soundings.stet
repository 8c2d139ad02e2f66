// What a salmon can tell about the water at one moment, in whole numbers.
import ./grid { Cell, cell_count }
import ./river { River }
import ./water { milliliters_per_millimeter }

pub type Millimeters = Int where 0 <= it <= 1_000_000

// `level` is the height of the surface, and `speed` is in millimeters a second. `is_on_stone` is
// whether the bottom is a weir, a boulder or the dam. No rule for a salmon goes by that. It's there
// so that blockage.stet can tell a leap over a weir from a hop along its foot.
pub data Sounding {
  depth: Millimeters,
  level: Millimeters,
  speed: Millimeters,
  is_on_stone: Bool = false,
}

pub data Soundings { cells: List<Sounding> } where cells.size == cell_count

pub fn Soundings.of(river: River) -> Soundings {
  claim result.are_true_of(river)

  // No cell is taken to be deeper than the water that's really in it.
  claim every cell in 0..cell_count {
    result.at(cell).depth * milliliters_per_millimeter <= river.water.cells[cell]
  }

  Soundings { cells: List.filled_by(cell_count, cell => sound(river, cell)) }
}

pub fn Soundings.at(self, cell: Cell) -> Sounding { @cells[cell] }

pub spec fn Soundings.are_true_of(self, river: River) -> Bool {
  every cell in 0..cell_count { @at(cell).is_true_of(river, cell) }
}

// The depth is the cell's water, and the level is that on top of its bed, each rounded down to a
// millimeter. The level is only promised for a surface that's 0 to 1,000 m high.
pub spec fn Sounding.is_true_of(self, river: River, cell: Cell) -> Bool {
  @depth == min(river.water.cells[cell] / 160, 1_000_000)
    and if is_on_scale(river, cell) { -0.001 <= surface(river, cell) - F64(@level) <= 1.001 }
}

// In millimeters, from the bed and the ledger alone.
pub spec fn surface(river: River, cell: Cell) -> F64 {
  river.beds[cell] * 1000 + F64(river.water.cells[cell]) / 160
}

pub spec fn is_on_scale(river: River, cell: Cell) -> Bool {
  -1000 <= river.beds[cell] <= 1000 and 0 <= surface(river, cell) <= 1_000_000
}

fn sound(river: River, cell: Cell) -> Sounding {
  claim result.is_true_of(river, cell)

  depth = min(river.water.cells[cell] / milliliters_per_millimeter, 1_000_000)
  speed = if depth == 0 { 0 } else { millimeters(F64(river.velocity(cell).length())) }
  Sounding {
    depth,
    level: millimeters(river.level(cell)),
    speed,
    is_on_stone: river.has_stone(cell),
  }
}

pub fn millimeters(meters: F64) -> Millimeters { (meters * 1000).to_int_clamped(0, 1_000_000) }
