// Tries: first in made-up water, and then as someone on the bank would see them.
import random
import shading { vec2 }
import ./flumes { Stretch, flume, mark_in, midway, one_weir }
import ./moves { Refusal }
import ./reaches { Reach }
import ./report { Report }
import ./run { Splash }
import ./seasons { Season }
import ./staircases { as_found, changed, line_of, spring_without, thin }
import ./words
import ./works { Piece, Works }
import ./world { World }

// The cell that's so many columns below the cross.
fn below(mark: Blockage, columns: Int) -> Cell { mark.cell - columns }

fn height_tried(depth: Int, height: Int, crest: Int) -> Int? {
  waters = one_weir(depth, height, crest: crest)
  mark = mark_in(waters)
  Try.from(below(mark, 3), waters, mark)?.height
}

// A try is as high as the pool allows, whatever the step's own height.
test height_tried {
  700, 450, 70   => 560
  600, 600, 200  => 480
  1500, 900, 200 => 800
  400, 500, 200  => 320
  399, 500, 200  => none
}

test "a step isn't tried from its very foot, from above it, from afar or under another note" {
  waters = one_weir(depth: 700, height: 450, crest: 70)
  mark = Blockage { ..mark_in(waters), cell: midway(19) }
  columns = List.filled_by(grid.columns, column => column)
  expect columns.filter(it => Try.from(midway(it), waters, mark) is not none) == [13, 14, 15, 16]

  reason =
    each(Refusal.too_tired, :too_fast(3600), :too_shallow(100), :too_steep(200), :no_water_ahead)
  expect Try.from(midway(16), waters, Blockage { ..mark, reason }) is none
}

test "only a salmon in the pool below the step has a way to try it, which ends near the cross" {
  waters = flume([
    Stretch { columns: 10, depth: 800, level: 1600 },
    Stretch { columns: 10, depth: 700, level: 2000 },
    Stretch { columns: 2, depth: 70, level: 2450 },
    Stretch { columns: 1, depth: 1000, level: 2450 },
  ])

  mark = Blockage { ..mark_in(waters), cell: midway(19) }
  stops = approach(waters, midway(11), mark) else panic("it's in that pool")
  expect (grid.center_of(stops[stops.size - 1].cell) - grid.center_of(mark.cell)).length() < 1.5
  expect approach(waters, midway(9), mark) is none
  expect approach(waters, midway(23), mark) is none

  // This one would have to swim away from the cross.
  expect approach(waters, midway(18), mark) is none
}

// No two salmon are just the same length. `note` is what the river's note said at the takeoff.
data Sighting { tick: Int, length: F32, at: Vec2, note: Text, has_landed: Bool = false }

const notes_at_steps: List<Text> = [thin, "Too high to leap", "Pool too shallow"]

fn note_of(world: World) -> Text {
  if world.survey.verdict() is none { return "Not surveyed yet" }
  (world.survey.shown()?.climb.blockage).map(mark => words.advice_on(mark.reason).fault) else "Open"
}

// Goes on by a tick, and checks what has to be true of every try.
fn watch_tick(edit world: World, edit seen: List<Sighting>) {
  world.advance()
  for edit it in seen {
    if it.has_landed { continue }
    fish = salmon_of(it, world)
    expect fish.at == it.at and fish.climber.stop.cell == grid.cell_at(it.at)
    it.has_landed = fish.activity is not :trying(_)
    if it.has_landed {
      expect fish.activity is :resting and world.run.splashes.has(Splash { at: it.at })
    }
  }

  for fish in world.run.fish {
    if fish.activity is not :trying(_) or fish.progress() > 0 { continue }
    expect notes_at_steps.has(note_of(world)) and seen.all(it => world.ticks - it.tick >= 120)
    cross = grid.center_of((world.survey.shown()?.climb.blockage else panic("it has a note")).cell)
    expect (fish.at - cross).length() < 2.5
    for meters in [F32(0), 0.45, 0.85] {
      expect world.waters.at(grid.cell_at(fish.at + toward(fish) * meters)).depth >= 120
    }

    seen.push(Sighting {
      tick: world.ticks,
      length: fish.length,
      at: fish.at,
      note: note_of(world),
    })
  }

  for fish in world.run.fish {
    if fish.activity is :trying(it) {
      expect it.pool.depth >= 400 and fish.height() <= min(F32(it.pool.depth) / 1250, 0.8) + 0.001
    }
  }
}

fn toward(fish: Salmon) -> Vec2 {
  :trying(it) = fish.activity else panic("it's trying")
  it.toward
}

fn salmon_of(it: Sighting, world: World) -> Salmon {
  world.run.fish.first_where(fish => fish.length == it.length) else panic("it's still here")
}

fn watch(edit world: World, ticks: Int) -> List<Sighting> {
  var seen = List<Sighting>()
  for _ in 0..ticks { watch_tick(edit world, edit seen) }
  seen
}

// Winter is clicked after so many ticks.
fn winter_at_once(built: Works, delay: Int = 0) -> World {
  var world = World(:brook, built)
  for _ in 0..delay { world.advance() }
  world.skip_to(:winter)
  world
}

// Whether it's in the pool below one of Alder Brook's weirs, counted from the mouth.
fn is_below(weir: Int, at: Vec2) -> Bool {
  line = line_of(Reach.brook.example(), weir)
  crest = works.finely_divided(line).min_by(it => (it.y - at.y).abs()) else panic("it's long")
  works.wall_radius < crest.x - at.x < 3
}

// Goes on until the next try has been in the air for so many ticks.
fn until_in_air(edit world: World, edit seen: List<Sighting>, ticks: Int) {
  earlier = seen.size
  while seen.size == earlier {
    expect world.seconds() < 60
    watch_tick(edit world, edit seen)
  }

  for _ in 0..ticks { watch_tick(edit world, edit seen) }
}

test "in winter Alder Brook is open for 12 seconds, and then its fourth weir is tried" {
  set_time_limit(5m)
  var world = winter_at_once(Reach.brook.as_found(), delay: each(0, 12, 30))
  expect watch(edit world, 12 * 60).is_empty()
  seen = watch(edit world, 18 * 60)
  expect seen.count(it => it.has_landed) >= 3
  expect seen.all(it => it.note == thin and is_below(4, it.at))
}

test "with the second weir's notch removed too, that weir is tried and the fourth isn't" {
  set_time_limit(5m)
  var world = winter_at_once(Reach.brook.as_found(), delay: each(0, 12, 30))
  world.rebuild(world.built.without_notch(weir: 2))
  seen = watch(edit world, 30 * 60)
  expect seen.count(it => it.has_landed) >= 3 and seen.all(it => is_below(2, it.at))
  expect world.run.fish.any(fish => is_below(4, fish.at))
}

test "after Show me a try still comes down, no other begins, and those that waited leap the weir" {
  set_time_limit(5m)
  var world = winter_at_once(Reach.brook.as_found()), seen = List<Sighting>()
  (nth, ticks) = each((1, 0), (1, 55), (3, 30))
  for _ in 0..nth { until_in_air(edit world, edit seen, ticks) }
  waiting = world.run.fish.filter(fish => is_below(4, fish.at)).map(fish => fish.length)
  world.rebuild(Reach.brook.example())
  var has_leaped = false
  for tick in 0..20 * 60 {
    watch_tick(edit world, edit seen)
    if tick >= 10 * 60 { continue }
    if world.run.fish.any(fish => waiting.has(fish.length) and is_below(5, fish.at)) {
      has_leaped = true
    }
  }

  expect has_leaped and note_of(world) == "Open"
  expect seen.size == nth and seen.all(it => it.has_landed)
}

test "no salmon tries in Raven Gorge's spring, where there's nowhere to rest" {
  set_time_limit(5m)
  var world = as_found(:gorge)
  for _ in 0..30 * 60 {
    expect watch(edit world, 1).is_empty() and note_of(world) == "Nowhere to rest"
  }
}

test "a year of Alder Brook's example has no try" {
  set_time_limit(5m)
  var world = World(:brook, Reach.brook.example())
  expect watch(edit world, 7200).is_empty()
}

test "a year of Alder Brook as it's found has tries, and the ledger and record that it had without" {
  set_time_limit(5m)
  var world = as_found(:brook)
  seen = watch(edit world, 7200)
  expect seen.count(it => it.tick > 5400) >= 3
  expect Set.of(seen.map(it => "{it.length}")).size >= 3
  expect Report.of(world, none).ledger.text()
    == "1,153,923 L in − 883,906 L out = 270,017 L in the channel"
  expect Season.all.map(it => world.record.of(it)) == [:passed, :failed, :passed, :failed]
}

test "a step that's too high is tried, and so is one whose pool is too shallow" {
  set_time_limit(5m)
  (reach, note) = each((Reach.mill, "Too high to leap"), (Reach.chute, "Pool too shallow"))
  var world = as_found(reach)
  expect watch(edit world, 30 * 60).any(it => it.note == note)
}

test "while spring is held, salmon try the step of a meter that the first and third weirs leave" {
  set_time_limit(5m)
  var world = spring_without(:brook, 1, 3), seen = List<Sighting>()
  for _ in 0..3 {
    for _ in 0..25 * 60 { watch_tick(edit world, edit seen) }
    world.skip_to(:spring)
  }

  expect seen.count(it => it.has_landed and is_below(2, it.at)) >= 10
}

// A salmon's height at each tick until it's down.
fn flight(take world: World, take seen: List<Sighting>) -> List<F32> {
  var heights = List<F32>()
  while not seen[seen.size - 1].has_landed {
    watch_tick(edit world, edit seen)
    heights.push(salmon_of(seen[seen.size - 1], world).height())
  }

  heights
}

test "a try goes as high as its pool allows, and ends the same whatever is built under it" {
  set_time_limit(5m)
  var world = winter_at_once(Reach.brook.as_found()), seen = List<Sighting>()
  until_in_air(edit world, edit seen, 0)
  (at, alone) = (seen[0].at, flight(world, seen))
  expect (alone.max() else 0).is_near(F32(world.river.depth(grid.cell_at(at))) * 0.8, 0.005)
  for pieces in [List<Piece>(), world.built.pieces + [:boulder(at, 1.2)]] {
    var rebuilt = copy world
    rebuilt.rebuild(Works { pieces })
    expect flight(rebuilt, seen) == alone
  }
}

test "a change just before a takeoff stops it, even one that leaves the step as it was" {
  set_time_limit(5m)
  var world = winter_at_once(Reach.brook.as_found()), seen = List<Sighting>(), before = copy world
  while seen.is_empty() {
    before = copy world
    watch_tick(edit world, edit seen)
  }

  before.rebuild(Works {
    pieces: world.built.pieces + [:boulder(each(seen[0].at, vec2(8, 7)), 0.7)],
  })

  expect watch(edit before, 60).is_empty()
}

test "whatever is built and changed, and whenever, every try keeps its rules" {
  set_time_limit(10m)
  reach = each(Reach.all)
  var rng = random.new(Int(reach)), world = World(reach, reach.example()), seen = List<Sighting>()
  for _ in 0..45 {
    // Taking a piece from the example often leaves a step.
    example = reach.example()
    built = if rng.chance(0.4) { example.without(rng.below(8)) } else { changed(world, edit rng) }
    world.rebuild(built)
    if rng.chance(0.3) { world.skip_to(Season.all[rng.below(4)]) }
    for _ in 0..rng.below(900) { watch_tick(edit world, edit seen) }
  }

  expect seen.size >= 10
}
