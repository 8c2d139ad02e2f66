// The stretches of river that there are to restore. Each of the first three needs a different tool.
import shading { Vec2, vec2 }
import ./grid
import ./river { River }
import ./valley { Valley, dam_x }
import ./works { Piece, Works, weir_across }

// `flood` and `trickle` are in cubic meters a second.
pub table Reach | title: Str    | flood: F64 | trickle: F64 | brief: Str {
  brook         | "Alder Brook" | 6.0        | 0.5          | "One of these weirs has no notch."
  mill          | "Mill Bend"   | 6.0        | 0.4          | "A storm has carried off two weirs."
  gorge         | "Raven Gorge" | 11.0       | 0.5          | "The flood here leaves nowhere to rest."
  chute         | "Bare Chute"  | 7.0        | 0.5          | "Nothing has been built here yet."
}

pub const dam_height: F32 = 1.15

pub table Reach.valley(self) -> Valley {
  :brook => Valley { slope: 0.095, half_width: 3.8, meander: 1, seed: 1 }
  :mill  => Valley { slope: 0.075, half_width: 3.3, meander: 1.6, seed: 3.4 }
  :gorge => Valley { slope: 0.125, half_width: 2.9, meander: 0.9, seed: 5.2 }
  :chute => Valley { slope: 0.1, half_width: 3.6, meander: 1.2, seed: 8.3 }
}

pub fn Reach.inflow(self, wetness: F64) -> F64 { @trickle + (@flood - @trickle) * wetness }

// The old dam at the top has one slot, and isn't the player's to change.
pub fn Reach.dam(self) -> Works {
  Works { pieces: [weir_across(@valley(), dam_x, dam_height), :notch(@place(dam_x, 0))] }
}

pub fn Reach.beds(self, built: Works) -> List<F64> {
  claim result.size == grid.cell_count

  Works { pieces: @dam().pieces + built.pieces }.beds(@valley())
}

// The river in full flood, as it is when the year begins. A surge fills its pools sooner.
pub fn Reach.flooded(self, built: Works) -> River {
  claim identical(result.beds, @beds(built))

  var river = River(@valley(), @beds(built))
  for _ in 0..300 { river.advance(@flood * 1.6) }
  for _ in 0..300 { river.advance(@flood) }
  river
}

// What the player finds on arriving.
pub fn Reach.as_found(self) -> Works {
  match self {
    :brook => @example().without_notch(weir: 4)
    :mill => @example().without_weir(4).without_weir(3)
    :gorge => Works { pieces: @example().pieces.filter(piece => piece is not :boulder(_, _)) }
    :chute => Works {}
  }
}

pub fn Reach.next(self) -> Reach? { Reach.all.get(Int(self) + 1) }

// One way to keep the reach open all year. Its weirs are numbered from the mouth up.
pub fn Reach.example(self) -> Works {
  match self {
    :brook => @staircase(6, first: 5.5, aside: 1.3)
    :mill => @staircase(5, first: 5.5, aside: 1.3)
    :gorge => @staircase(7, first: 5, aside: 1, has_boulders: true)
    :chute => @staircase(7, first: 5.5, aside: 1.3)
  }
}

// Evenly spaced weirs, with notches on alternate sides so that no jet runs straight through. Each
// boulder stands beside a notch, and shelters a corner of the pool below.
fn Reach.staircase(
  self,
  weirs: Int,
  first: F32 = 5.0,
  aside: F32 = 1.0,
  has_boulders: Bool = false,
) -> Works {
  var built = Works {}
  spacing = (dam_x - first) / F32(weirs)
  for k in 0..weirs {
    (x, side) = (first + spacing * F32(k), F32(1 - k % 2 * 2))
    built.pieces.push(weir_across(@valley(), x, 1.2, bow: 1.1))
    built.pieces.push(
      :notch(built.notch_site(@place(x, side * aside)) else panic("it's on a weir"))
    )
    if has_boulders {
      built.pieces.push(:boulder(@place(x + spacing - 1.4, side * 2), 0.7))
    }
  }

  built
}

fn Reach.place(self, x: F32, aside: F32) -> Vec2 { vec2(x, @valley().middle(x) + aside) }
