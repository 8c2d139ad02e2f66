import random { Rng }
import ./river { River }

const brook = Valley { slope: 0.1, half_width: 3.6, meander: 1, seed: 1 }

fn midstream(x: F32, aside: F32 = 0.0) -> Vec2 { vec2(x, brook.middle(20) + aside) }

fn flowing(works: Works, inflow: F64) -> River {
  var river = River(brook, works.beds(brook))
  for _ in 0..2000 { river.advance(inflow) }
  river
}

test "a weir holds back a slow pool, and a trickle spills over it in a thin sheet" {
  river = flowing(Works { pieces: [weir_across(brook, 20, 1)] }, 0.5)
  (pool, crest) = (grid.cell_at(midstream(21.5)), grid.cell_at(midstream(20.1)))
  expect 3 < river.level(pool) < 3.2
  expect river.velocity(pool).length() < 0.3
  expect 0.02 < river.depth(crest) < 0.12
}

test "a notch gathers the trickle into one deep stream" {
  river = flowing(Works { pieces: [weir_across(brook, 20, 1), :notch(midstream(20))] }, 0.5)
  expect river.depth(grid.cell_at(midstream(20.1))) > 0.2
  expect river.depth(grid.cell_at(midstream(20.1, aside: 2))) < 0.05
}

test "a boulder shelters the water behind it" {
  lee = grid.cell_at(midstream(18.8))
  open = flowing(Works {}, 7).velocity(lee).length()
  sheltered = flowing(Works { pieces: [:boulder(midstream(20), 0.8)] }, 7).velocity(lee).length()
  expect open > 2.5 and sheltered < open / 2
}

test "a weir leaves no gap, at whatever slant it's drawn" (slant: i8) {
  lean = F32(slant) / 20
  works = Works { pieces: [:weir([vec2(20 - lean, 0), vec2(20 + lean, grid.breadth)], 1.2)] }
  expect River(brook, works.beds(brook)).water.held()
    > River(brook, Works {}.beds(brook)).water.held() + 5_000_000
}

test "measuring to the nearby pieces alone gives the beds that measuring to all of them does" (
  seed: u32,
) {
  var rng = random.new(seed), works = Works {}
  for _ in 0..3 {
    line =
      List.filled_by(3, _ => vec2(F32(rng.float()) * grid.length, F32(rng.float()) * grid.breadth))
    works.pieces.push(:weir(line, 0.5 + F32(rng.float())))
    works.pieces.push(:notch(line[0].mix(line[1], F32(rng.float()))))
    works.pieces.push(:boulder(line[2], 0.45 + F32(rng.float()) * 0.75))
  }

  for cell, bed in works.beds(brook) {
    place = grid.center_of(cell)
    expect bed == F64(max(brook.height(place), works.top_at(brook, place) else -1))
  }
}

test "a notch snaps to a weir that's near, and has nowhere to go otherwise" {
  works = Works { pieces: [:weir([vec2(20, 2), vec2(20, 12)], 1)] }
  expect works.notch_site(vec2(20.9, 7)) == vec2(20, 7)
  expect works.notch_site(vec2(22, 7)) is none
}

test "a notch is removed before its weir, and a weir takes its own notches with it" {
  works = Works {
    pieces: [
      :weir([vec2(20, 2), vec2(20, 12)], 1),
      :notch(vec2(20, 7)),
      :weir([vec2(10, 2), vec2(10, 12)], 1),
      :notch(vec2(10, 7)),
    ],
  }

  expect works.piece_at(vec2(20, 7)) == 1
  expect works.piece_at(vec2(20, 4)) == 0
  expect works.piece_at(vec2(15, 4)) is none
  expect works.without(0).pieces == [:weir([vec2(10, 2), vec2(10, 12)], 1), :notch(vec2(10, 7))]
}

test "a weir and its notch are found by the weir's number, whatever lies between them" {
  (first, second) = ([vec2(10, 2), vec2(10, 12)], [vec2(20, 2), vec2(20, 12)])
  works = Works {
    pieces: [
      :boulder(vec2(15, 7), 0.7),
      :weir(first, 1),
      :weir(second, 1),
      :notch(vec2(20, 7)),
      :notch(vec2(10, 7)),
    ],
  }

  expect [1, 2].map(weir => works.index_of_weir(weir)) == [1, 2]
  expect [1, 2].map(weir => works.index_of_notch(weir)) == [4, 3]
}

// Somewhere in a square of three meters, so that pieces often touch and overlap.
fn in_huddle(edit rng: Rng) -> Vec2 { vec2(F32(rng.float()), F32(rng.float())) * 3 }

test "however pieces are huddled, a touch takes the one that it's on, or else the nearest" (
  seed: u32,
) {
  var rng = random.new(seed), pieces = List<Piece>()
  for _ in 0..rng.below(6) {
    at = in_huddle(edit rng)
    pieces.push(match rng.below(4) {
      0 => :notch(at)
      1 => :boulder(at, 0.45 + F32(rng.float()) * 0.75)
      else => :weir([at, in_huddle(edit rng)], 1)
    })
  }

  for _ in 0..20 {
    place = in_huddle(edit rng)
    (gaps, taken) = (pieces.map(it => it.distance_to(place)), Works { pieces }.piece_at(place))
    under = List.filled_by(pieces.size, k => k).filter(k => gaps[k] <= 0)
    if under.last() is some(newest) {
      expect taken == (under.last_where(k => pieces[k] is not :weir(_, _)) else newest)
    } else if gaps.min() is some(least) and least < 0.4 {
      expect taken is some(k) and gaps[k] == least
    } else {
      expect taken is none
    }
  }
}
