// Made-up water for tests, which is the same all the way across the channel.
import ./blockage { Blockage }
import ./grid { Cell, cell_count }
import ./soundings { Sounding, Soundings }
import ./survey { Survey }

// `columns` cells of the same water.
pub data Stretch { columns: Int, depth: Int, level: Int, speed: Int = 0, is_on_stone: Bool = false }

// The stretches run upstream from the mouth, and the last goes on to the top.
pub fn flume(stretches: [Stretch]) -> Soundings {
  var profile = List<Sounding>()
  for it in stretches {
    Stretch { columns, depth, level, speed, is_on_stone } = it
    profile.grow_by(columns, Sounding { depth, level, speed, is_on_stone })
  }

  Soundings {
    cells: List.filled_by(cell_count, cell => profile[min(grid.column_of(cell), profile.size - 1)]),
  }
}

pub fn pool(columns: Int) -> Stretch { Stretch { columns, depth: 600, level: 2000 } }

// A pool that ends at column 19, a crest two cells wide, and a deep pool above it.
pub fn one_weir(depth: Int, height: Int, crest: Int = 200) -> Soundings {
  flume([
    Stretch { columns: 20, depth, level: 2000 },
    Stretch { columns: 2, depth: crest, level: 2000 + height, speed: 1500 },
    Stretch { columns: 1, depth: 1000, level: 2000 + height },
  ])
}

pub fn midway(column: Int) -> Cell { 18 * grid.columns + column }

pub fn mark_in(waters: Soundings) -> Blockage {
  Survey.of(waters).climb.blockage else panic("it's open")
}
