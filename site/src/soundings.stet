// What a salmon can tell about the water at one moment, in whole numbers.
import ./grid { Cell, cell_count }
import ./river { River }
import ./water { milliliters_per_millimeter }

pub type Millimeters = Int where 0 <= it <= 1_000_000

// `level` is the height of the surface, and `speed` is in millimeters a second.
pub data Sounding { depth: Millimeters, level: Millimeters, speed: Millimeters }

pub data Soundings { cells: List<Sounding> } where cells.size == cell_count

pub fn Soundings.of(river: River) -> Soundings {
  // No cell is taken to be deeper than the water that's really in it.
  claim every cell in 0..cell_count {
    result.at(cell).depth * milliliters_per_millimeter <= river.water.cells[cell]
  }

  Soundings { cells: List.filled_by(cell_count, cell => sound(river, cell)) }
}

pub fn Soundings.at(self, cell: Cell) -> Sounding { @cells[cell] }

fn sound(river: River, cell: Cell) -> Sounding {
  depth = min(river.water.cells[cell] / milliliters_per_millimeter, 1_000_000)
  speed = if depth == 0 { 0 } else { millimeters(F64(river.velocity(cell).length())) }
  Sounding { depth, level: millimeters(river.level(cell)), speed }
}

pub fn millimeters(meters: F64) -> Millimeters { (meters * 1000).to_int_clamped(0, 1_000_000) }
