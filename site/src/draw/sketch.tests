// The ghost that shows what the pointer is about to build or remove.
import shading { vec2 }
import test_tabs { BrowserTab, css, wait }
import ../visits {
  begin_drag, click_at, color_at, drag, draw_frame, go_to, is_stone, is_water, open_paused,
  open_river, point_at, point_at_bank, small, usual_color, weir_color, wide,
}

with test_tabs

test "a weir shows as a ghost while it's drawn, and a click that builds nothing says why" {
  set_time_limit(10m)
  (tab, place) = (open_river(), vec2(30.8, 10.2))
  expect tab.texts(css(".probe")) == ["Weir: drag from bank to bank"]
  click_at(tab, small.pixel_of(place))
  draw_frame(tab)
  wait(300ms)
  expect tab.has_text(css(".probe"), "m/s: a place to rest")
  expect tab.is_visible("To draw a weir, drag across the channel below the dam.")
  expect is_water(usual_color(tab, place)) and tab.is_disabled("Undo")

  begin_drag(tab, small.pixel_of(vec2(30.8, 2)), small.pixel_of(vec2(30.8, 13)))
  draw_frame(tab)
  expect is_stone(usual_color(tab, place))
  tab.pointer_up()
  draw_frame(tab)
  expect tab.is_enabled("Undo")
}

// The ghost of a piece that would be removed is red.
fn has_ghost(tab: BrowserTab, x: F32) -> Bool {
  colors = List.filled_by(9, k => color_at(tab, vec2(x, 220 + F32(k) * 15)))
  colors.count(it => it.r > it.g + 45) >= 5
}

fn upright(x: Int) -> List<Vec2> {
  [wide.place_under(vec2(F32(x), 100)), wide.place_under(vec2(F32(x), 500))]
}

test "of two weirs side by side, Remove and its ghost take the one that's under it or nearer" {
  set_time_limit(10m)
  tab = open_paused()
  go_to(tab, "Bare Chute")
  for x in [F32(600), 628] { drag(tab, vec2(x, 100), vec2(x, 500)) }
  tab.click("Remove")
  for (x, taken, left) in [(607, 600, 628), (612, 600, 628), (616, 628, 600), (621, 628, 600)] {
    point_at(tab, vec2(F32(x), 300))
    draw_frame(tab)
    expect has_ghost(tab, F32(taken)) and not has_ghost(tab, F32(left))

    click_at(tab, vec2(F32(x), 300))
    point_at_bank(tab)
    draw_frame(tab)
    expect is_stone(weir_color(tab, upright(left)))
    expect not is_stone(weir_color(tab, upright(taken)))
    tab.click("Undo")
  }
}
