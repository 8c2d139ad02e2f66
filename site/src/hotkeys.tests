import shading { vec2 }
import test_tabs
import ./visits { begin_drag, open_unseen, open_wide }

with test_tabs

test "a key chooses a tool just after a reach is chosen" {
  set_time_limit(10m)
  tab = open_unseen()
  tab.type("Reach", "Raven Gorge")
  tab.press("3")
  expect tab.attribute("Boulder", "aria-pressed") == "true"
}

test "the keys work whichever control has the focus" {
  set_time_limit(10m)
  tab = open_unseen()

  // This is enough presses of Tab to go all round the page.
  for _ in 0..20 {
    tab.press("tab")
    for tool in Tool.all.reversed() {
      tab.press(tool.shortcut)
      expect tab.attribute(tool.title, "aria-pressed") == "true"
    }

    for (key, button) in [("f", "Hurry"), ("p", "Pause")] {
      tab.press(key)
      expect tab.attribute(button, "aria-pressed") == "true"
    }
  }
}

test "Escape drops the weir that's being drawn" {
  set_time_limit(10m)
  tab = open_wide()
  begin_drag(tab, vec2(400, 160), vec2(400, 440))
  tab.press("escape")
  tab.pointer_up()
  expect tab.stored(:local, "works") is none and tab.is_disabled("Undo")
}

test "Pause and Hurry each turn the other off, and a second P turns Pause off" {
  set_time_limit(10m)
  tab = open_wide()
  for (key, turned_on) in [
    ("f", "Hurry"), ("p", "Pause"), ("p", ""), ("p", "Pause"), ("f", "Hurry"),
  ] {
    tab.press(key)
    for button in ["Pause", "Hurry"] {
      expect (tab.attribute(button, "aria-pressed") == "true") == (button == turned_on)
    }
  }
}
