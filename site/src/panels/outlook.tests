import shading { Vec2, vec2 }
import test_tabs { BoundingBox, BrowserTab, css, wait }
import ../reaches { Reach }
import ../staircases { notch_of, thin }
import ../visits {
  click_at, color_at, covers_channel, draw_frame, open_wide, record_of, remove_at, wide,
}

with test_tabs

const working: List<Text> = ["Working on it…"]

const brook_outlooks: List<Text> = [
  "Spring Passes 0 blockages",
  "Summer Fails 1 blockage",
  "Autumn Passes 0 blockages",
  "Winter Fails 1 blockage",
]

const all_pass = Season.all.map(season => "{season.title} Passes 0 blockages")

// In a test, a worker takes 10 ms by the page's clock.
fn await_forecast() { wait(100ms) }

fn with_forecast() -> BrowserTab {
  tab = open_wide()
  tab.click("Forecast")
  await_forecast()
  tab
}

// The four seasons, or else what's said in their place.
fn outlooks(tab: BrowserTab) -> List<Text> {
  tab.texts(css(".forecast [role=tab], .forecast .progress"))
}

fn waypoints(tab: BrowserTab) -> List<Text> { tab.texts(css(".waypoints li")) }

fn numbers(tab: BrowserTab) -> List<Text> { tab.texts(css(".flags .numeral")) }

// Each blockage's fault, and "Leap" for each leap.
fn outline(tab: BrowserTab) -> List<Text> {
  tab.texts(css(".waypoints li > p, .waypoints strong")).map(it => {
    if it.starts_with("Leap of ") { "Leap" } else { it }
  })
}

fn choose(tab: BrowserTab, season: Str) { tab.click(css("[role=tab]", showing: season)) }

fn listed(tab: BrowserTab) -> List<Text> { tab.texts(css("[role=tab][aria-selected=true] strong")) }

// In Alder Brook's example, counted from the mouth.
fn notch_pixel(weir: Int) -> Vec2 { wide.pixel_of(notch_of(Reach.brook.example(), weir)) }

const one_notch = "Give each weir just one notch, to gather the flow."

test "the forecast starts closed, and then lists Alder Brook's summer while the spring is open" {
  set_time_limit(10m)
  tab = open_wide()
  expect tab.count(css(".forecast")) == 0
  tab.press("y")
  expect outlooks(tab) == working
  await_forecast()
  expect tab.texts(css(".verdict")) == ["The way is open"]
  expect outlooks(tab) == brook_outlooks and listed(tab) == ["Summer"]
  expect outline(tab) == ["Leap", "Leap", "Leap", thin, "Leap", "Leap", "Leap"]
  expect waypoints(tab)[0] == "1 Leap of 44 cm from 87 cm of water"
  expect waypoints(tab)[3]
    == "4 {thin} A salmon needs 12 cm to aim at, and there's 7 cm. {one_notch}"

  choose(tab, "Spring")
  expect outline(tab) == List.filled(7, "Leap")
  expect numbers(tab).size == 7 and tab.count(css(".flags .blockage")) == 0
  tab.press("y")
  expect tab.count(css(".forecast")) == 0 and numbers(tab) == []
  tab.click("Forecast")
  expect outlooks(tab) == brook_outlooks and listed(tab) == ["Spring"]
}

test "a change withdraws the forecast at once, and the next lists both blockages" {
  set_time_limit(10m)
  tab = with_forecast()
  remove_at(tab, notch_pixel(2))
  expect outlooks(tab) == working and waypoints(tab) == [] and numbers(tab) == []
  await_forecast()
  expect outlooks(tab) == brook_outlooks.map(it => it.replace("1 blockage", "2 blockages"))
  for season in ["Summer", "Winter"] {
    choose(tab, season)
    expect outline(tab) == ["Leap", thin, "Leap", thin, "Leap", "Leap", "Leap"]
    expect numbers(tab) == ["1", "2", "3", "4", "5", "6", "7"]
    expect tab.texts(css(".flags .blockage")) == ["2", "4"]

    // The weirs are 153 pixels apart, and a leap is up to 64 long.
    for k, box in tab.bounding_boxes(css(".flags .numeral"))[..6] {
      expect 0 < F64(notch_pixel(k + 1).x) - (box.x + box.width / 2) < 64
    }
  }

  // The real river is still in its spring.
  wait(300ms)
  expect tab.texts(css(".season[aria-current=true] span")) == ["Spring"]
}

// The first figure in a blockage's detail, in centimeters.
fn height_in(detail: Str) -> Int {
  expect detail.starts_with("This step is ") or detail.starts_with("A leap of ")
  detail.words().list().filter_map(word => word.to_int())[0]
}

test "a weir that holds back a meter of water is given as that step, in the note and the list" {
  set_time_limit(10m)
  tab = open_wide()
  tab.click("Show me")
  for pixel in [vec2(172, 300), vec2(478, 230)] { remove_at(tab, pixel) }
  tab.click("Spring")
  wait(15s)

  // A leap is up to 64 pixels long, and may end on the crest's near edge, 10 short of its middle.
  expect 0 < F64(notch_pixel(2).x) - tab.bounding_box(css(".thread")).x < 74
  expect 79 <= height_in(tab.texts(css(".note p"))[1]) <= 123

  tab.click("Forecast")
  await_forecast()
  expect listed(tab) == ["Spring"]
  expect 79 <= height_in(tab.texts(css(".waypoints li:first-child p"))[1]) <= 123
}

test "a weir with three notches isn't told to have another, and one with none is told the same" {
  set_time_limit(10m)
  tab = with_forecast()

  // The note wavers between two faults until the pools have drained.
  tab.click("Summer")
  wait(25s)
  expect tab.texts(css(".note strong, .note em")) == [thin, one_notch]

  tab.click("Show me")
  tab.click("Notch")
  for pixel in [vec2(170, 264), vec2(170, 306)] { click_at(tab, pixel) }
  await_forecast()
  expect listed(tab) == ["Summer"]
  expect tab.texts(css(".waypoints li:first-child :is(strong, em)")) == [thin, one_notch]
}

test "a boulder can be set right under a number" {
  set_time_limit(10m)
  tab = with_forecast()
  box = tab.bounding_box(css(".flags .blockage .numeral"))
  tab.click("Boulder")
  click_at(tab, vec2(F32(box.x + box.width / 2), F32(box.y + box.height / 2)))
  expect tab.is_enabled("Undo") and outlooks(tab) == working
}

test "another reach withdraws it too, and a cleared gorge can't be judged to the top" {
  set_time_limit(10m)
  tab = with_forecast()
  tab.type("Reach", "Raven Gorge")
  expect outlooks(tab) == working
  await_forecast()
  expect outlooks(tab) == ["Spring Fails 1 blockage"] + all_pass[1..]
  expect outline(tab) == List<Text>.filled(5, "Leap") + ["Nowhere to rest", "Leap", "Leap"]
  expect waypoints(tab).size == 8

  tab.click("Clear")
  await_forecast()
  expect outlooks(tab) == Season.all.map(season => "{season.title} Fails 1 blockage")
  expect outline(tab).last() == "Too fast to swim"
  expect waypoints(tab).last() == "The rest couldn't be judged: there's no next pool."

  // The same works in another reach have another forecast.
  tab.type("Reach", "Bare Chute")
  expect outlooks(tab) == working
}

test "the thread of the gorge's note crosses no number, and the 6 stays beside its place" {
  set_time_limit(10m)
  tab = with_forecast()
  tab.type("Reach", "Raven Gorge")
  wait(5s)
  expect tab.texts(css(".note strong")) == ["Nowhere to rest"]
  expect tab.texts(css(".flags .blockage")) == ["6"]
  for (width, height) in [(1280, 720), (1920, 1080), (1024, 768), (844, 390)] {
    tab.resize(width, height)
    wait(1s)
    thread = tab.bounding_box(css(".thread"))
    expect tab.bounding_boxes(css(".flags .numeral")).all(it => not it.overlaps(thread))
    six = tab.bounding_box(css(".flags .blockage .numeral"))
    expect 0 < six.x - thread.x < 10 and thread.y < six.y < thread.y + thread.height
  }
}

test "a season that's chosen stays listed, even if it was listed already" {
  set_time_limit(10m)
  tab = with_forecast()
  choose(tab, "Summer")
  tab.click("Show me")
  await_forecast()
  expect outlooks(tab) == all_pass and listed(tab) == ["Summer"]
}

test "a season that's chosen stays listed in another reach, until the page is reloaded" {
  set_time_limit(10m)
  tab = with_forecast()
  choose(tab, "Winter")
  tab.type("Reach", "Mill Bend")
  await_forecast()
  expect listed(tab) == ["Winter"] and waypoints(tab).size == 4
  expect waypoints(tab)[2]
    .starts_with("3 Too high to leap This step is 100 cm, and a salmon clears 80 cm.")

  tab.reload()
  wait(200ms)
  tab.click("Forecast")
  await_forecast()
  expect tab.value("Reach") == "brook"
    and outlooks(tab) == brook_outlooks
    and listed(tab) == ["Summer"]
}

test "a forecast that passes all year passes no season of the real river, and brings no news" {
  set_time_limit(10m)
  tab = open_wide()
  tab.type("Reach", each(Reach.all).title)
  tab.click("Show me")
  tab.click("Forecast")
  wait(500ms)
  expect outlooks(tab) == all_pass and listed(tab) == ["Spring"]
  expect record_of(tab) == List.filled(4, "untried") and tab.count(css(".toast")) == 0
}

test "a season that's too close to call is neither passed nor failed by a year of the real river" {
  set_time_limit(10m)
  tab = open_wide()
  tab.click("Show me")
  remove_at(tab, notch_pixel(1))
  tab.click("Forecast")
  await_forecast()
  expect tab.texts(css("[role=tab] span[class]"))
    == ["Passes", "Fails", "Too close to call", "Passes"]

  tab.reload()
  wait(121s)
  expect tab.count(css(".forecast")) == 0
  expect record_of(tab) == ["passed", "failed", "untried", "passed"]
}

test "it's made while paused, and never says that works which have gone would pass" {
  set_time_limit(10m)
  tab = with_forecast()
  tab.click("Pause")
  wait(100ms)
  ledger = tab.texts(css(".ledger"))
  tab.click("Show me")
  await_forecast()
  expect outlooks(tab) == all_pass
  expect tab.texts(css(".verdict")) == ["Not surveyed yet"] and tab.texts(css(".ledger")) == ledger

  // Each comes before the last one's forecast is ready.
  for button in ["Undo", "Redo", "Undo"] {
    tab.click(button)
    expect outlooks(tab) == working
    wait(6ms)
    expect outlooks(tab) == working
  }

  await_forecast()
  expect outlooks(tab) == brook_outlooks
    and waypoints(tab)[0] == "1 Leap of 44 cm from 87 cm of water"
}

test "Undo and Redo in another tab withdraw it, and a change to another reach doesn't" {
  set_time_limit(10m)
  (tab, other) = (with_forecast(), open_wide())
  for (button, expected) in [("Show me", all_pass), ("Undo", brook_outlooks), ("Redo", all_pass)] {
    other.click(button)
    expect outlooks(tab) == working
    await_forecast()
    expect outlooks(tab) == expected
  }

  other.type("Reach", "Mill Bend")
  other.click("Clear")
  expect outlooks(tab) == all_pass
}

test "a change while it's closed is forecast only once it's opened" {
  set_time_limit(10m)
  tab = with_forecast()
  tab.click("Forecast")
  tab.click("Show me")
  wait(1s)
  tab.click("Forecast")
  expect outlooks(tab) == working
  await_forecast()
  expect outlooks(tab) == all_pass
}

// What the panels say after a minute, and the colors all along the water, where the salmon are.
fn after_a_minute(is_forecast: Bool) -> (List<Text>, List<Text>, List<test_tabs.TestColor>) {
  tab = open_wide()
  tab.type("Reach", "Raven Gorge")
  for k in 0..12 {
    if is_forecast { tab.press("y") }
    wait(5s)
    if is_forecast and k % 2 == 0 { choose(tab, Season.all[k / 2 % 4].title) }
  }

  // Summer is passed only once it's over.
  wait(1s)
  draw_frame(tab)
  colors =
    List.filled_by(200, k => color_at(tab, vec2(F32(k / 5 * 32 + 10), F32(k % 5 * 30 + 240))))

  seen = (tab.texts(css("header, .ledger")), record_of(tab), colors)
  tab.close()
  seen
}

test "the real river runs just the same whatever is done with the forecast" {
  set_time_limit(10m)
  first = open_wide()
  first.type("Reach", "Raven Gorge")
  first.click("Show me")
  first.close()
  alone = after_a_minute(false)
  expect alone.1 == ["passed", "passed", "untried", "untried"]
  expect after_a_minute(true) == alone
}

// With no notches, the list is long, and the real river has a note to keep clear of.
fn with_long_list() -> BrowserTab {
  tab = open_wide()
  tab.click("Show me")
  for weir in 1..=6 { remove_at(tab, notch_pixel(weir)) }
  tab.click("Summer")
  wait(12s)
  tab.click("Pause")
  tab.click("Forecast")
  await_forecast()
  choose(tab, "Summer")
  expect tab.count(css(".waypoints .blockage")) == 6 and tab.count(css(".note")) == 1
  tab
}

fn is_within(inner: BoundingBox, outer: BoundingBox) -> Bool {
  outer.x <= inner.x + 0.5
    and outer.y <= inner.y + 0.5
    and inner.x + inner.width <= outer.x + outer.width + 0.5
    and inner.y + inner.height <= outer.y + outer.height + 0.5
}

const small_windows: List<(Int, Int)> = [
  (568, 320),
  (667, 375),
  (740, 360),
  (844, 390),
  (800, 500),
  (800, 600),
  (1024, 768),
  (1000, 640),
  (1366, 650),
]

const large_windows: List<(Int, Int)> = [
  (1280, 720),
  (2560, 720),
  (1500, 860),
  (1920, 1080),
  (1280, 1400),
  (1280, 1420),
  (1440, 2560),
  (1280, 3400),
]

test "in any window it covers no panel and can all be read, and in a large one the channel is clear" {
  set_time_limit(10m)
  tab = with_long_list()
  for (width, height) in small_windows + small_windows.map(it => (it.1, it.0)) + large_windows {
    tab.resize(width, height)
    wait(200ms)
    box = tab.bounding_box(css(".forecast"))
    expect is_within(box, BoundingBox { x: 0, y: 0, width: F64(width), height: F64(height) })
    for other in tab.bounding_boxes(css(".panel:not(.forecast), .note, .readings")) {
      expect not box.overlaps(other)
    }

    // The note follows the cross, so the forecast keeps out of the whole band that it may be in.
    expect not box.overlaps(BoundingBox { ..tab.bounding_box(css(".note")), x: box.x })
    if width >= 1280 and height >= 720 {
      expect not covers_channel(box, View { window: vec2(F32(width), F32(height)) })
    }

    list = tab.bounding_box(css("[role=tabpanel]"))
    expect tab.bounding_boxes(css("[role=tab] > *, [role=tabpanel]")).all(it => is_within(it, box))
    expect tab.bounding_boxes(css(".waypoints li")).all(it => it.height <= list.height + 0.5)
    expect not tab.overflows_horizontally(css("[role=tabpanel]"))
    for (distance, end) in [
      (5000.0, ".waypoints li:last-child"),
      (-5000.0, ".waypoints li:first-child"),
    ] {
      tab.scroll_by(css("[role=tabpanel]"), 0, distance)
      expect is_within(tab.bounding_box(css(end)), list)
    }
  }
}
