// The seasons on the page, their results, and the news of an open year.
import shading { vec2 }
import test_tabs { BrowserTab, css, wait }
import ../visits {
  click_at, color_of, draw_frame, open_river, open_unseen, open_wide, record_of, result_of,
}

with test_tabs

test "winter brings snow and low water, and a pause holds the river still" {
  set_time_limit(10m)
  tab = open_river()
  expect tab.texts(css(".season small")) == ["6.0 m³/s", "trickle", "rains", "low water"]

  tab.click("Winter")
  wait(10s)
  draw_frame(tab)
  expect tab.texts(css(".season small")) == ["flood", "trickle", "rains", "1.3 m³/s"]
  snow = color_of(tab, vec2(14, 12.3))
  expect snow.r > 150 and snow.b > snow.r

  tab.press("p")
  wait(500ms)
  ledger = tab.texts(css(".ledger"))
  wait(2s)
  expect tab.texts(css(".ledger")) == ledger
  tab.click("Pause")
  wait(500ms)
  expect tab.texts(css(".ledger")) != ledger
}

// Only the GPU knows where the leaves are, so this trawls the lowest pools for one. The salmon
// there are still pale, and the route's dots are yellower.
test "autumn turns the trees, and drops their leaves on the water" {
  set_time_limit(10m)
  tab = open_river()
  tree = vec2(13.6, 0)
  expect color_of(tab, tree).g > color_of(tab, tree).r

  tab.click("Autumn")
  wait(7s)
  draw_frame(tab)
  expect color_of(tab, tree).r > color_of(tab, tree).g + 20
  expect any k in 0..600 {
    color = color_of(tab, vec2(0.5 + F32(k % 30) * 0.11, 5.2 + F32(k / 30) * 0.25))
    color.r > 150 and color.g < 175 and color.b < 70
  }
}

// The example stands from the moment that the reach is opened, which is 200 ms ago.
fn with_example_standing() -> BrowserTab {
  tab = open_wide()
  tab.click("Show me")
  tab.reload()
  wait(200ms)
  tab
}

fn has_news(tab: BrowserTab) -> Bool {
  tab.is_visible("Open all year round") or tab.count(css(".toast")) > 0
}

test "a staircase that's blocked late in summer never passes it, and isn't called open all year" {
  set_time_limit(10m)
  tab = open_wide()
  tab.click("Show me")
  tab.click("Notch")
  click_at(tab, vec2(635, 271))
  wait(5s)
  tab.click("Autumn")
  wait(500ms)
  for season in ["Autumn", "Winter", "Spring"] {
    wait(29s)
    expect result_of(tab, season) == "untried"
    wait(1s)
    expect result_of(tab, season) == "passed"
  }

  for _ in 0..58 {
    wait(500ms)
    expect result_of(tab, "Summer") != "passed" and not has_news(tab)
  }

  expect result_of(tab, "Summer") == "failed"
  wait(2s)
  expect result_of(tab, "Summer") == "failed" and not has_news(tab)
}

test "spring is passed as it ends, and the news comes as winter does" {
  set_time_limit(10m)
  tab = with_example_standing()
  wait(29s)
  expect result_of(tab, "Spring") == "untried"
  wait(2s)
  expect result_of(tab, "Spring") == "passed"
  for _ in 31..119 {
    wait(1s)
    expect not has_news(tab)
  }

  wait(2s)
  expect tab.is_visible("Open all year round")
  expect tab.is_visible("Alder Brook is open in all four seasons.")
}

test "a spring that's left early, or begun afresh, has no result" {
  set_time_limit(10m)
  tab = with_example_standing()
  wait(25s)
  tab.click(each("Summer", "Spring"))
  wait(7s)
  expect result_of(tab, "Spring") == "untried"
}

test "a look at another reach wipes the record and the count of salmon home" {
  set_time_limit(10m)
  tab = open_wide()
  wait(35s)
  expect result_of(tab, "Spring") == "passed" and tab.texts(css(".home strong")) != ["0"]
  tab.type("Reach", "Mill Bend")
  wait(1s)
  tab.type("Reach", "Alder Brook")
  wait(500ms)
  expect tab.texts(css(".season[aria-current=true] span")) == ["Spring"]
  expect result_of(tab, "Spring") == "untried" and tab.texts(css(".home strong")) == ["0"]
}

test "a staircase that's built in a dry summer fails until its pools have filled" {
  set_time_limit(10m)
  tab = open_wide()
  tab.type("Reach", "Bare Chute")
  tab.click("Summer")
  wait(15s)
  tab.click("Summer")
  tab.click("Show me")
  wait(61s)
  expect record_of(tab) == ["untried", "failed", "failed", "untried"]
  wait(30s)
  expect record_of(tab) == ["untried", "failed", "failed", "passed"]
  wait(30s)
  expect record_of(tab) == ["passed", "failed", "failed", "passed"]
}

test "the news of an open year goes when the works change, in the last reach too" {
  set_time_limit(10m)
  tab = open_unseen()
  tab.click("Pause")
  tab.type("Reach", "Bare Chute")
  tab.click("Show me")
  tab.click("Pause")
  news = "Bare Chute is open in all four seasons."
  expect test_tabs.becomes_true(150s, () => tab.is_visible(news))
  tab.click("Pause")
  tab.press("ctrl+z")
  wait(500ms)
  expect tab.texts(css(".verdict")) == ["Not surveyed yet"] and not tab.is_visible(news)
}
