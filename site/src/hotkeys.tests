import test_tabs
import ./visits { open_unseen }

with test_tabs

test "a key chooses a tool just after a reach is chosen" {
  set_time_limit(10m)
  tab = open_unseen()
  tab.type("Reach", "Raven Gorge")
  tab.press("3")
  expect tab.attribute("Boulder", "aria-pressed") == "true"
}

test "the keys work whichever control has the focus" {
  set_time_limit(10m)
  tab = open_unseen()

  // This is enough presses of Tab to go all round the page.
  for _ in 0..20 {
    tab.press("tab")
    for tool in Tool.all.reversed() {
      tab.press(tool.shortcut)
      expect tab.attribute(tool.title, "aria-pressed") == "true"
    }

    for (key, button) in [("f", "Hurry"), ("p", "Pause")] {
      tab.press(key)
      expect tab.attribute(button, "aria-pressed") == "true"
    }
  }
}
