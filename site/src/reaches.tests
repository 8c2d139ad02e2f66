import random { Rng }
import ./ascent { Ascent }
import ./grid { Cell }
import ./seasons { Season }
import ./soundings { Soundings }
import ./staircases { settled_mark }
import ./words

test "each reach's example is open in each season" {
  set_time_limit(120s)
  (reach, season) = (each(Reach.all), each(Season.all))
  expect settled_mark(reach, reach.example(), season) is none
}

test "Alder Brook is open in spring, and fails in summer at the weir that has no notch" {
  expect settled_mark(:brook, Reach.brook.as_found(), :spring) is none
  mark = settled_mark(:brook, Reach.brook.as_found(), :summer) else panic("it's open")
  expect mark.reason is :crest_too_thin(_)
  expect 18 < grid.center_of(mark.cell).x < 20
}

test "Mill Bend fails where its weirs are gone" {
  mark = settled_mark(:mill, Reach.mill.as_found(), each(Season.all)) else panic("it's open")
  expect 12 < grid.center_of(mark.cell).x < 29
}

test "Raven Gorge is open in summer, and its flood wears the salmon out" {
  expect settled_mark(:gorge, Reach.gorge.as_found(), :summer) is none
  expect settled_mark(:gorge, Reach.gorge.as_found(), :spring)?.reason == :too_tired
}

test "no salmon can climb a bare channel" {
  expect settled_mark(each(Reach.all), Works {}, each(Season.spring, Season.summer)) is not none
}

test "two boulders that touch across a notch block it in the summer" {
  set_time_limit(120s)
  jam: List<Piece> = [:boulder(vec2(19.1, 5.3), 0.7), :boulder(vec2(19.9, 4.1), 0.7)]
  built = Works { pieces: Reach.brook.example().pieces + jam }
  mark = settled_mark(:brook, built, :summer) else panic("it's open")
  expect 17 < grid.center_of(mark.cell).x < 20
}

// The example with some pieces gone, or else weirs of any height, bow and spacing.
fn drawn_staircase(reach: Reach, edit rng: Rng) -> Works {
  if rng.chance(0.5) {
    var built = reach.example()
    for _ in 0..=rng.below(4) { built = built.without(rng.below(built.pieces.size)) }
    return built
  }

  var built = Works {}, x = 5 + F32(rng.float()) * 3
  while x < 32 {
    (height, bow) = (0.5 + F32(rng.float()), F32(rng.float()) * 3 - 1)
    built.pieces.push(weir_across(reach.valley(), x, height, bow: bow))
    if built.notch_site(reach.place(x, F32(rng.float()) * 4 - 2)) is some(at) {
      built.pieces.push(:notch(at))
    }

    x += 3 + F32(rng.float()) * 7
  }

  built
}

// How many meters a cell is below each weir's stones. It's negative if it's on or above them.
fn meters_below_weirs(built: Works, cell: Cell) -> List<F32> {
  at = grid.center_of(cell)
  built.pieces.filter_map(piece => {
    :weir(line, _) = piece else return none
    crest = try works.finely_divided(line).min_by(it => (it - at).length())
    (crest - at).length() * (if crest.x > at.x { 1 } else { -1 }) - works.wall_radius - 0.01
  })
}

test "whatever is built, a marked leap that ends near a weir's foot has got over another weir" {
  set_time_limit(10m)
  reach = each(Reach.all)
  var rng = random.new(Int(reach)), leaps = 0
  for _ in 0..15 {
    built = drawn_staircase(reach, edit rng)
    with_dam = Works { pieces: reach.dam().pieces + built.pieces }
    var river = reach.flooded(built)
    for season in [Season.spring, :autumn] {
      for _ in 0..600 { river.step(reach.inflow(season.wetness)) }
      for step in Ascent.of(Soundings.of(river)).steps {
        if step is not :blockage(mark) or not mark.move.is_leap() { continue }
        end = mark.move.end(mark.cell) else panic("it lands somewhere")
        (from, to) = (meters_below_weirs(with_dam, mark.cell), meters_below_weirs(with_dam, end))
        gets_over = any k in 0..to.size { from[k] > -2 * works.wall_radius and to[k] < 0 }
        expect gets_over or not to.any(it => 0 < it < 2)
        leaps += 1
      }
    }
  }

  expect leaps >= 20
}

// The example, with so many notches in its first weir.
fn with_notches(reach: Reach, count: Int) -> Works {
  var built = reach.example().without_notch(weir: 1)
  for aside in [F32(1.3), -1.3, 0, 2.4, -2.4][..count] {
    site = built.notch_site(reach.place(5.3, aside)) else panic("it's on the weir")
    built.pieces.push(:notch(site))
  }

  built
}

test "however many notches a weir has, doing what a thin crest's note says opens the way" {
  set_time_limit(5m)
  reach = each(Reach.brook, Reach.mill, Reach.chute)
  var advised = 0
  for count in 0..=4 {
    mark = settled_mark(reach, with_notches(reach, count), :summer) else continue
    if mark.reason is not :crest_too_thin(_) { continue }
    expect words.advice_on(mark.reason).remedy.contains("just one notch")
    advised += 1
  }

  expect advised >= 2 and settled_mark(reach, with_notches(reach, 1), :summer) is none
}
