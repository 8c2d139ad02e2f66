// The figures that the page shows, which are copied out of the world a few times a second.
import shading { Vec2 }
import ./blockage { Blockage }
import ./grid
import ./record { Record }
import ./seasons { Year }
import ./soundings { Sounding }
import ./survey { Survey }
import ./world { World }

pub data Report {
  year: Year,
  record: Record,
  inflow: F64,
  findings: Findings?,
  home: Int,
  ledger: Ledger,
  under_pointer: Sounding?,
}

pub data Findings { blockage: Blockage?, leaps: Int, pools: Int, pools_in_reach: Int }

// In milliliters.
pub data Ledger { entered: Int, left: Int, held: Int }

pub fn Report.of(world: World, pointer: Vec2?) -> Report {
  // What's shown as being in the channel is the sum of its cells, and is what entered minus what
  // left.
  claim result.ledger.held == world.river.water.cells.sum()
  claim result.ledger.entered == world.river.water.entered
  claim result.ledger.held == result.ledger.entered - result.ledger.left

  // The panel has a verdict just when the world has a survey, and it's that survey's.
  claim (result.findings is none) == (world.survey.shown() is none)
  claim if world.survey.shown() is some(survey) and result.findings is some(found) {
    found.blockage == survey.climb.blockage
      and found.leaps == survey.climb.stops.count(stop => stop.move.span > 1)
      and found.pools == survey.pools.size
      and found.pools_in_reach == survey.pools.count(pool => pool.is_reachable)
  }

  claim identical(result.record, world.record)

  water = world.river.water
  Report {
    year: world.year,
    record: world.record,
    inflow: world.inflow(),
    findings: world.survey.shown().map(Findings.of),
    home: world.run.home,
    ledger: Ledger { entered: water.entered, left: water.left, held: water.held() },
    under_pointer: pointer.map(place => shown_water(world, grid.cell_at(place))),
  }
}

// A stone that's set in a pause comes after the last sounding.
fn shown_water(world: World, cell: grid.Cell) -> Sounding {
  water = world.waters.at(cell)
  if not world.is_newly_set(cell) { return water }
  Sounding { ..water, depth: soundings.millimeters(world.shown_depth(cell)) }
}

fn Findings.of(survey: Survey) -> Findings {
  Findings {
    blockage: survey.climb.blockage,
    leaps: survey.climb.stops.count(stop => stop.move.is_leap()),
    pools: survey.pools.size,
    pools_in_reach: survey.pools.count(pool => pool.is_reachable),
  }
}

// In whole liters. Rounding each by itself could put the sum out by one, so `left` takes that up.
pub fn Ledger.text(self) -> Text {
  (entered, held) = (@entered / 1000, @held / 1000)
  "{entered.with_commas()} L in − {(entered - held).with_commas()} L out = {held.with_commas()} L in the channel"
}

expect Ledger { entered: 5_000_100, left: 1_200_900, held: 3_799_200 }.text()
  == "5,000 L in − 1,201 L out = 3,799 L in the channel"

test "the liters that are shown add up, and each is within a liter of the ledger" (
  left: u32,
  held: u32,
) {
  entered = Int(left) + held
  words = Ledger { entered, left, held }.text().replace(",", "").words().list()
  [shown_in, shown_out, shown_held] =
    words.filter_map(word => word.to_int()) else panic("it has three figures")
  expect shown_in - shown_out == shown_held
  for (liters, milliliters) in [
    (shown_in, entered),
    (shown_out, Int(left)),
    (shown_held, Int(held)),
  ] {
    expect (liters * 1000 - milliliters).abs() < 1000
  }
}
