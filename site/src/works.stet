// What the player builds, and the bed that it makes.
import json { Json }
import shading { Vec2, vec2 }
import ./grid { cell_count }
import ./valley { Valley }

// All of these are in meters. A wall is thick enough to leave no gap between cells on a slant.
pub const wall_radius: F32 = 0.32
pub const notch_radius: F32 = 0.62
pub const notch_depth: F32 = 0.35
pub const boulder_height: F32 = 2.2

// A weir's crest is `height` above the middle of the bed. A notch lowers any weir that it touches.
pub type Piece =
  | weir(line: List<Vec2>, height: F32)
  | notch(at: Vec2)
  | boulder(at: Vec2, radius: F32)

pub Piece is Json

pub data Works { pieces: List<Piece> = [] }
pub Works is Json

// The lower river and the water behind the dam are left alone.
pub fn within_site(place: Vec2) -> Vec2 {
  vec2(place.x.clamp(valley.foot_x - 1, valley.dam_x - 1), place.y.clamp(0, grid.breadth))
}

// The place on a line that's nearest to `place`. It's none if the line has no points.
fn nearest_on(line: [Vec2], place: Vec2) -> Vec2? {
  var nearest = try line.first()
  for k in 1..line.size {
    (start, span) = (line[k - 1], line[k] - line[k - 1])
    along = ((place - start).dot(span) / max(span.length_squared(), 1e-6)).clamp(0, 1)
    point = start + span * along
    if (point - place).length() < (nearest - place).length() { nearest = point }
  }

  nearest
}

// Points along a line, about 5 cm apart.
pub fn finely_divided(line: [Vec2]) -> List<Vec2> {
  var points = List<Vec2>()
  for k in 1..line.size {
    count = ((line[k] - line[k - 1]).length() / 0.05).to_int_clamped(1, 1000)
    for part in 0..count {
      points.push(line[k - 1].mix(line[k], F32(part) / F32(count)))
    }
  }

  points
}

// How far a place is from the piece's edge. It's negative inside.
fn Piece.distance_to(self, place: Vec2) -> F32 {
  match self {
    :weir(line, _) => ((nearest_on(line, place) else return 1e9) - place).length() - wall_radius
    :notch(at) => (at - place).length() - notch_radius
    :boulder(at, radius) => (at - place).length() - radius
  }
}

fn Piece.comes_near(self, x: F32) -> Bool {
  match self {
    :weir(line, _) =>
      line.any(it => it.x <= x + wall_radius) and line.any(it => it.x >= x - wall_radius)
    :notch(at) | :boulder(at, _) => @distance_to(vec2(x, at.y)) <= 0
  }
}

// Where a notch would go if it were cut here: on the nearest weir, if one is within reach.
pub fn Works.notch_site(self, place: Vec2) -> Vec2? {
  sites = @pieces.filter_map(piece => match piece {
    :weir(line, _) => nearest_on(line, place)
    else => none
  })

  site = try sites.min_by(it => (it - place).length())
  if (site - place).length() < 1.2 { site } else { none }
}

// The piece that a touch here would remove: the one that it's on, or else the nearest within reach.
// Where pieces overlap, a notch or a boulder goes before a weir, and then the newest.
pub fn Works.piece_at(self, place: Vec2) -> Int? {
  gaps = @pieces.map(piece => max(piece.distance_to(place), 0))
  List
    .filled_by(gaps.size, k => k)
    .filter(k => gaps[k] < 0.4)
    .min_by(k => (gaps[k], @pieces[k] is :weir(_, _), -k))
}

// A weir takes its notches with it.
pub fn Works.without(self, index: Int) -> Works {
  rest = @pieces[..index] + @pieces[index + 1..]
  weirs = rest.filter(piece => piece is :weir(_, _))
  Works {
    pieces: rest.filter(piece => match piece {
      :notch(at) => weirs.any(weir => weir.distance_to(at) < 0)
      else => true
    }),
  }
}

// Weirs are numbered from 1, in the order that they were built.
pub fn Works.index_of_weir(self, weir: Int) -> Int {
  List.filled_by(@pieces.size, k => k).filter(k => @pieces[k] is :weir(_, _))[weir - 1]
}

// The first notch that was cut in that weir.
pub fn Works.index_of_notch(self, weir: Int) -> Int {
  wall = @pieces[@index_of_weir(weir)]
  @pieces.find_where(piece => piece is :notch(at) and wall.distance_to(at) < 0)
    else panic("that weir has no notch")
}

pub fn Works.without_weir(self, weir: Int) -> Works { @without(@index_of_weir(weir)) }

pub fn Works.without_notch(self, weir: Int) -> Works { @without(@index_of_notch(weir)) }

pub fn Works.is_notched(self, place: Vec2) -> Bool {
  @pieces.any(piece => piece is :notch(_) and piece.distance_to(place) < 0)
}

// The height of the highest stone at a place, if there is one.
fn Works.top_at(self, valley: Valley, place: Vec2) -> F32? {
  heights = @pieces.filter_map(piece => match piece {
    :notch(_) => none
    _ if piece.distance_to(place) > 0 => none
    :weir(_, height) => height - (if @is_notched(place) { notch_depth } else { 0 })
    :boulder(_, _) => boulder_height
  })

  valley.floor(place.x) + try heights.max()
}

// The height of each cell's bottom, in meters.
pub fn Works.beds(self, valley: Valley) -> List<F64> {
  claim result.size == cell_count

  // Most pieces are nowhere near a column, and it's slow to measure to all of them.
  nearby = List.filled_by(grid.columns, column => {
    Works { pieces: @pieces.filter(piece => piece.comes_near(grid.center_of(column).x)) }
  })

  List.filled_by(cell_count, cell => {
    place = grid.center_of(cell)
    ground = valley.height(place)
    F64(max(ground, nearby[grid.column_of(cell)].top_at(valley, place) else ground))
  })
}

// A weir from bank to bank, which bows upstream as real ones do.
pub fn weir_across(valley: Valley, x: F32, height: F32, bow: F32 = 0.0) -> Piece {
  line = List.filled_by(9, k => {
    side = F32(k) / 4 - 1
    vec2(x - bow * side * side, valley.middle(x) + side * (valley.half_width + 1.5))
  })

  :weir(line, height)
}
