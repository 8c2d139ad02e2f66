// Foam, which forms wherever the water is fast or falls, and drifts a little way before it clears.
import shading { Vec2, fract, mix, saturate, smoothstep, vec2 }
import ./grid { Cell, cell_count, cell_meters }
import ./river { River }
import ./soundings { Soundings }

const seconds_to_clear: F32 = 1.7

// How much of each cell is white, from 0 to 1.
pub type Foam { pub readonly cover: List<F32> } where cover.size == cell_count

// The foam that a river has after flowing like this for a while.
pub fn Foam.new(river: River, waters: Soundings) -> Foam {
  var foam = Foam { cover: List.filled(cell_count, 0) }
  for _ in 0..30 { foam.advance(river, waters, 0.1) }
  foam
}

pub fn Foam.advance(edit self, river: River, waters: Soundings, seconds: F32) {
  @cover = List.filled_by(cell_count, cell => {
    if waters.at(cell).depth < 3 { return 0 }
    drifted = @between(grid.center_of(cell) - river.velocity(cell) * seconds)
    fading = drifted * (1 - seconds / seconds_to_clear)
    max(fading, mix(drifted, churn(waters, cell), saturate(seconds * 9)))
  })
}

// Blends the four cells that are nearest to a place.
fn Foam.between(self, place: Vec2) -> F32 {
  corner = place - cell_meters / 2
  (first, last) = (corner, corner + cell_meters)
  share = (corner / cell_meters).map(fract)
  near = mix(@at(first), @at(vec2(last.x, first.y)), share.x)
  far = mix(@at(vec2(first.x, last.y)), @at(last), share.x)
  mix(near, far, share.y)
}

pub fn Foam.at(self, place: Vec2) -> F32 { @cover[grid.cell_at(place)] }

// How white the water turns here, from its own speed and from what falls into it.
fn churn(waters: Soundings, cell: Cell) -> F32 {
  here = waters.at(cell)
  var plunge: F32 = 0
  for heading in grid.sides {
    above = waters.at(grid.beside(cell, heading) else continue)
    drop = above.level - here.level
    if drop > 100 {
      plunge += (meters(drop) * meters(above.depth) * meters(above.speed)).sqrt() * 2.6
    }
  }

  saturate(smoothstep(1.1, 3.6, meters(here.speed)) * 0.8 + plunge)
}

fn meters(millimeters: Int) -> F32 { F32(millimeters) / 1000 }
