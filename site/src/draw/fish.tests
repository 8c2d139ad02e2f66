// Tries on the page, in a window of 1280 by 720.
import test_tabs { BoundingBox, BrowserTab, css, wait }
import ../view { View, section_scale }
import ../staircases { as_found }
import ../visits { catch_up, color_at, draw_frame, open_wide, wide }
import ../world { World }
import ../grid

with test_tabs

// Winter is clicked in a pause, so that a twin can begin it at the same tick.
fn winter_with_twin() -> (BrowserTab, World) {
  tab = open_wide()
  var twin = as_found(:brook)
  pause(tab, edit twin)
  tab.click("Winter")
  wait(100ms)
  twin.skip_to(:winter)
  (tab, twin)
}

fn pause(tab: BrowserTab, edit twin: World) {
  tab.click("Pause")
  wait(100ms)
  catch_up(edit twin, tab)
}

fn trying(world: World) -> Salmon? { world.run.fish.first_where(it => it.activity is :trying(_)) }

// How long it will be until a try is near the top of its jump.
fn time_to_try(take world: World) -> Duration {
  start = world.ticks
  while (trying(world)?.progress() else 0) < 0.5 { world.advance() }
  Duration.from_ms((world.ticks - start) * 1000 / 60)
}

fn is_salmon_near(tab: BrowserTab, place: Vec2) -> Bool {
  any k in 0..12 {
    pixel = wide.pixel_of(place + shading.direction(F32(k) * 2.4) * (F32(k) / 60))
    color = color_at(tab, pixel)
    color.r > 170 and color.r > color.g + 50 and color.r > color.b + 50
  }
}

// The place in the section that's so many meters above the water at `at`.
fn in_section(world: World, at: Vec2, height: F32) -> Vec2 {
  level = F32(world.river.level(grid.cell_at(at)))
  vec2(at.x, wide.section_base() - (level + height) * section_scale)
}

test "a pause holds a try above the pool, from above and in the section, and then it drops back" {
  set_time_limit(10m)
  var (tab, twin) = winter_with_twin()
  times = each(1, 3)

  // With fewer frames, the page would hurry less.
  tab.set_frame_rate(40)
  tab.click(if times == 1 { "Pause" } else { "Hurry" })
  wait(time_to_try(twin) / times)
  pause(tab, edit twin)
  fish = trying(twin) else panic("it's in the air")
  at = Body.of(fish).at
  expect fish.height() > 0.4 and twin.waters.at(grid.cell_at(at)).depth >= 400

  overhead = in_section(twin, at, fish.height())
  for _ in 0..2 {
    draw_frame(tab)
    expect is_salmon_near(tab, at) and is_salmon_near(tab, overhead)
    wait(3s)
  }

  tab.click("Pause")
  wait(800ms)
  pause(tab, edit twin)
  draw_frame(tab)
  expect trying(twin) is none and twin.run.splashes.any(it => it.at == fish.at)
  expect not is_salmon_near(tab, overhead)
  expect tab.texts(css(".tally"))[0].ends_with("by 3 leaps")
}

test "the note doesn't hide a try in the section, even in a low window" {
  set_time_limit(10m)
  var (tab, twin) = winter_with_twin()
  tab.click("Pause")
  wait(time_to_try(twin))
  pause(tab, edit twin)
  fish = trying(twin) else panic("it's in the air")
  at = Body.of(fish).at
  for (width, height) in [(1920, 1080), (1280, 720), (1366, 650), (880, 520), (844, 390)] {
    tab.resize(width, height)
    wait(1s)
    view = View { window: vec2(F32(width), F32(height)) }
    level = F32(twin.river.level(grid.cell_at(at))) + fish.height()
    middle = view.pixel_of(vec2(at.x, view.section_base() - level * section_scale))
    half = F64(view.pixels_per_meter()) * 0.55
    body = BoundingBox {
      x: F64(middle.x) - half,
      y: F64(middle.y) - half,
      width: half * 2,
      height: half * 2,
    }

    note = tab.bounding_box(css(".note"))
    expect not note.overlaps(body) and 0 <= note.x and note.x + note.width <= F64(width)
  }
}

test "a try is drawn going out toward the step and back, with no jump" {
  set_time_limit(2m)
  var world = as_found(:brook)
  world.skip_to(:winter)
  while trying(world) is none { world.advance() }
  start = (trying(world) else panic("it has begun")).at
  var places = List<Vec2>()
  while trying(world) is some(fish) {
    places.push(Body.of(fish).at)
    world.advance()
  }

  places.push(start)
  expect places[0] == start and places.any(it => it.x > start.x + 0.2)
  expect every k in 1..places.size { (places[k] - places[k - 1]).length() < 3.5 / 60 }
}
