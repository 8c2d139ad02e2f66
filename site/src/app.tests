// The page as a whole: its first screen, a game, and what a browser may do to it.
import shading { vec2 }
import test_tabs { BrowserTab, TestColor, css, open_tab, wait }
import ./staircases { as_found, thin }
import ./visits {
  click_at, color_of, draw_frame, gold_dots, is_stone, is_water, open_river, open_unseen, point_at,
  push, result_of, small, usual_color,
}

with test_tabs

test "a browser with no GPU is told so" {
  expect open_tab("/").is_visible("This page needs WebGPU.")
}

test "the first screen has green banks, firs, stone weirs, blue pools, white falls and red salmon" {
  set_time_limit(10m)
  tab = open_river()
  grass = color_of(tab, vec2(14, 12.3))
  expect grass.g > grass.r + 20 and grass.g > grass.b + 40
  fir = color_of(tab, vec2(30, 0.2))
  expect fir.r < 75 and fir.b > fir.r and fir.g > fir.b
  stone = color_of(tab, vec2(23.85, 2.4))
  expect stone.r > 130 and stone.r > stone.b + 20
  pool = usual_color(tab, vec2(37.5, 7.5))
  expect pool.b > pool.r + 50 and pool.g > pool.r + 50

  // Foam is mottled, so this looks at several places along the fall.
  falls = [5.0, 5.5, 6.0, 6.5, 7.0].map(y => color_of(tab, vec2(19.2, F32(y))))
  expect falls.count(it => min(it.r, min(it.g, it.b)) > 200) >= 3

  // The page's world begins just as this one does, and its salmon are still resting.
  salmon = as_found(:brook).run.fish.filter(fish => fish.at.x > 16)
  expect salmon.size >= 5
  for fish in salmon { expect is_red(color_of(tab, fish.at)) }
}

fn is_red(color: TestColor) -> Bool { color.r > color.g + 30 and color.r > color.b + 30 }

test "the page says that the way is open, draws the route, and its water adds up" {
  set_time_limit(10m)
  tab = open_river()
  expect tab.texts(css(".verdict")) == ["The way is open"]
  expect tab.texts(css(".tally")) == ["16 of 16 resting places in reach, by 7 leaps"]
  expect gold_dots(tab, small) >= 5

  first = liters(tab)
  wait(2s)
  [entered, left, held] = liters(tab) else panic("there are three figures")
  expect entered - left == held and 250_000 < held < 400_000

  // Six cubic meters come in for each second of the water's time, which runs 2.4 times as fast.
  expect 25_000 < entered - first[0] < 32_000
}

fn liters(tab: BrowserTab) -> List<Int> {
  tab.texts(css(".ledger"))[0].replace(",", "").split(' ').list().filter_map(word => word.to_int())
}

test "a boulder is drawn where it's set, and Undo takes it away" {
  set_time_limit(10m)
  (tab, place) = (open_river(), vec2(30.8, 10.2))
  expect is_water(usual_color(tab, place)) and tab.is_disabled("Undo")
  tab.click("Boulder")
  click_at(tab, small.pixel_of(place))
  draw_frame(tab)
  point_at(tab, small.pixel_of(vec2(10, 14)))
  wait(1s)
  draw_frame(tab)
  expect is_stone(usual_color(tab, place))
  push(tab, "Undo")
  wait(3s)
  draw_frame(tab)
  expect is_water(usual_color(tab, place))
}

test "the land comes back after the GPU is lost, even if it skips its first draws" {
  set_time_limit(10m)
  tab = open_unseen()
  tab.lose_gpu(missing_for: 5s)
  wait(3s)
  expect tab.is_visible("This page needs WebGPU.")
  wait(4s)
  draw_frame(tab)
  grass = color_of(tab, vec2(14, 12.3))
  expect grass.g > grass.r + 20 and grass.g > grass.b + 40
}

test "a season that's been passed is still passed after the GPU is lost" {
  set_time_limit(10m)
  tab = open_unseen()
  wait(31s)
  expect result_of(tab, "Spring") == "passed"
  tab.lose_gpu(missing_for: 1s)
  wait(4s)
  expect result_of(tab, "Spring") == "passed"
}

type Upset = lose_gpu | hide | turn

test "whatever the browser does, a paused river stays as it is, and then goes on from there" {
  set_time_limit(10m)
  tab = open_unseen()
  tab.click("Autumn")
  wait(3s)
  tab.click("Pause")
  wait(300ms)
  (shown, entered) = (tab.texts(css("header, .ledger")), liters(tab)[0])
  for upset in [each(Upset.all), each(Upset.all)] {
    match upset {
      :lose_gpu => tab.lose_gpu(missing_for: 1s)
      :hide => tab.hide()
      :turn => tab.resize(520, 880)
    }

    wait(3s)
  }

  tab.show()
  tab.resize(880, 520)
  wait(1s)
  expect tab.texts(css("header, .ledger")) == shown
  tab.click("Pause")
  wait(500ms)
  expect 0 < liters(tab)[0] - entered < 6000
}

// This is the game that README.md walks through.
test "one notch mends Alder Brook, and a year that's open leads on to the next reach" {
  set_time_limit(10m)
  tab = open_unseen()
  expect tab.texts(css(".verdict")) == ["The way is open"]
  tab.click("Summer")
  wait(10s)
  expect tab.texts(css(".verdict, .note strong")) == ["The way is blocked", thin]
  weir = small.pixel_of(vec2(19.8, 5))
  expect 0 < F64(weir.x) - tab.bounding_box(css(".thread")).x < 2 * F64(small.pixels_per_meter())
  wait(6s)
  expect tab.is_visible(thin)
  expect result_of(tab, "Summer") == "failed"

  tab.click("Notch")
  click_at(tab, weir)
  wait(2s)
  expect tab.texts(css(".verdict")) == ["The way is open"] and tab.count(css(".note")) == 0
  tab.click("Forecast")
  wait(1s)
  expect tab.texts(css("[role=tab] .passed")) == List.filled(4, "Passes")

  wait(107s)
  expect tab.texts(css(".verdict")) == ["The way is open"]
  wait(28s)
  expect tab.texts(css(".verdict")) == ["Open all year round"]
  expect (tab.texts(css(".home strong"))[0].to_int() else 0) > 40
  tab.click("On to Mill Bend")
  wait(500ms)
  expect tab.value("Reach") == "mill" and tab.texts(css(".home strong")) == ["0"]
}
