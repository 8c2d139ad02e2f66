import shading { vec2 }
import test_tabs { BrowserTab, css, wait }
import ../pools { Pool }
import ../visits { color_of, draw_frame, go_to, open_river, push }
import ../grid

with test_tabs

// The median of several places, since a salmon or some foam may be at any one of them.
fn usual_green(tab: BrowserTab, pool: Pool) -> Int {
  cells = List.filled_by(9, k => pool.cells[k * pool.cells.size / 9])
  cells.map(cell => color_of(tab, grid.center_of(cell)).g).sorted()[4]
}

test "a blocked reach is marked where it fails, with the reason, and the pool beyond is dulled" {
  set_time_limit(10m)
  tab = open_river()
  tab.click("Pause")
  go_to(tab, "Mill Bend")
  mark = visits.first_survey(:mill).climb.blockage else panic("it's open")
  advice = words.advice_on(mark.reason)
  expect tab.texts(css(".verdict")) == ["The way is blocked"]
  expect tab.texts(css(".note p")) == [advice.fault, advice.detail, advice.remedy]

  // The disk is red between the arms of its white cross.
  place = grid.center_of(mark.cell)
  disk = color_of(tab, place + vec2(0.3, 0))
  expect disk.r > 200 and disk.g < 130
  thread = tab.bounding_box(css(".thread"))
  expect (thread.x - F64(place.x) * 22).abs() < 3

  found = visits.first_survey(:mill).pools.filter(pool => pool.cells.size > 30)
  greens = found.map(pool => (pool.is_reachable, usual_green(tab, pool)))
  expect greens.any(it => it.0) and greens.any(it => not it.0)
  expect greens.all(it => it.0 == (it.1 > 107))

  // No pool is dulled until the example is surveyed. It opens the way, once its pools have filled.
  push(tab, "Show me")
  expect every k, pool in found {
    pool.is_reachable or usual_green(tab, pool) > greens[k].1 + 15
  }

  tab.click("Hurry")
  wait(10s)
  expect tab.texts(css(".verdict")) == ["The way is open"] and tab.count(css(".note")) == 0
}
