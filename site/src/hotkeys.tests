import test_tabs
import ./visits { open_unseen }

with test_tabs

test "a key chooses a tool just after a reach is chosen" {
  set_time_limit(10m)
  tab = open_unseen()
  tab.type("Reach", "Raven Gorge")
  tab.press("3")
  expect tab.attribute("Boulder", "aria-pressed") == "true"
}
