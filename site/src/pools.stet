// The pools: stretches of water that are deep and slow enough to rest in.
import shading { Vec2 }
import ./grid { Cell, cell_count }
import ./moves
import ./search { Search }
import ./soundings { Soundings }

// A salmon can rest in a smaller pocket than this, but it isn't shown as a pool.
const fewest_cells = 6

// `heart` is the cell that's nearest to the pool's middle.
pub data Pool { cells: List<Cell>, heart: Cell, is_reachable: Bool }

// A salmon can rest anywhere in it, and it's in reach just if the search got to its heart.
pub spec fn Pool.is_found_by(self, search: Search) -> Bool {
  @cells.size >= 6
    and @cells.has(@heart)
    and (every cell in @cells { moves.is_restful(search.waters.at(cell)) })
    and @is_reachable == (search.stop_at(@heart) is not none)
}

pub fn find(search: Search) -> List<Pool> {
  claim every pool in result { pool.is_found_by(search) }

  var pools = List<Pool>(), is_taken = List.filled(cell_count, false)
  for cell in 0..cell_count {
    if is_taken[cell] or not moves.is_restful(search.waters.at(cell)) { continue }
    cells = spread_from(cell, search.waters, edit is_taken)
    if cells.size < fewest_cells { continue }
    heart = heart_of(cells) else continue
    pools.push(Pool { cells, heart, is_reachable: search.stop_at(heart) is not none })
  }

  pools
}

fn spread_from(first: Cell, waters: Soundings, edit is_taken: List<Bool>) -> List<Cell> {
  proved require moves.is_restful(waters.at(first))
  claim every cell in result { moves.is_restful(waters.at(cell)) }

  var cells = List<Cell>(), edge: List<Cell> = [first]
  is_taken[first] = true
  while edge.pop() is some(cell) {
    cells.push(cell)
    for heading in grid.sides {
      next = grid.beside(cell, heading) else continue
      is_level = (waters.at(next).level - waters.at(cell).level).abs() <= moves.swim_rise
      if is_level and moves.is_restful(waters.at(next)) and not is_taken[next] {
        is_taken[next] = true
        edge.push(next)
      }
    }
  }

  cells
}

fn heart_of(cells: [Cell]) -> Cell? {
  claim if result is some(heart) { cells.has(heart) }

  var middle = Vec2.zero()
  for cell in cells { middle += grid.center_of(cell) / F32(cells.size) }
  cells.min_by(cell => (grid.center_of(cell) - middle).length_squared())
}
