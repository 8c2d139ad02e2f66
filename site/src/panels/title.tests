import shading { vec2 }
import test_tabs { BrowserTab, css, wait }
import ../visits { drag, open_wide }

with test_tabs

const aim = "Keep the way open all year."

// Only a wide window has room for the sentence.
fn open_in(place: Reach) -> BrowserTab {
  tab = open_wide()
  tab.click("Pause")
  tab.type("Reach", place.title)
  tab
}

fn heading(tab: BrowserTab) -> Text { tab.texts(css(".brief"))[0] }

test "a bare chute's opening sentence goes with a weir, and follows the Undo and Redo buttons" {
  set_time_limit(10m)
  tab = open_in(:chute)
  expect heading(tab) == "Nothing has been built here yet. {aim}" and tab.is_disabled("Redo")
  drag(tab, vec2(400, 160), vec2(400, 440))
  with_weir = tab.stored(:local, "works")
  expect heading(tab) == aim

  tab.click("Undo")
  expect heading(tab) == "Nothing has been built here yet. {aim}"
  tab.click("Redo")
  expect tab.stored(:local, "works") == with_weir and tab.is_disabled("Redo")
  expect heading(tab) == aim
}

test "each reach's opening sentence comes back with Start over, and outlasts a reload" {
  set_time_limit(10m)
  place = each(Reach.all)
  tab = open_in(place)
  tab.click("Show me")
  expect heading(tab) == aim
  tab.click("Start over")
  tab.reload()
  wait(200ms)
  tab.type("Reach", place.title)
  expect heading(tab) == "{place.brief} {aim}"
}
