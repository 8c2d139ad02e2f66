// Water that a new stone has lifted, and that hasn't had time to run off. It's still in the ledger,
// but it's no pool to leap from. A pause would freeze it as a tower, so this keeps the level at
// which it stood before.
import ./grid { Cell }

// After a second, even a wall of the largest boulders has only a film left on it.
const ticks_to_run_off = 60

// `level` is in meters.
data Heap { level: F64, ticks_left: Int = ticks_to_run_off }

pub type Heaps { cells: Map<Cell, Heap> }

pub fn Heaps.new() -> Heaps { Heaps { cells: Map() } }

// If an earlier stone had lifted the water to `level`, it keeps the lower one from before that.
pub fn Heaps.lift(edit self, cell: Cell, level: F64) {
  @cells[cell] = Heap { level: min(level, @level_before(cell) else level) }
}

pub fn Heaps.advance(edit self) {
  for _, edit heap in @cells { heap.ticks_left -= 1 }
  @cells.retain((_, heap) => heap.ticks_left > 0)
}

pub fn Heaps.has(self, cell: Cell) -> Bool { @cells.has(cell) }

pub fn Heaps.level_before(self, cell: Cell) -> F64? { @cells.get(cell)?.level }
