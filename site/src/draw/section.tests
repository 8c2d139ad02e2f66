import test_tabs
import ../reaches { Reach }
import ../staircases { as_found }
import ../visits { color_of, draw_frame, open_river, small }

test "the section shows earth, pools, weirs and salmon at their heights" with test_tabs {
  set_time_limit(10m)
  tab = open_river()
  (base, valley) = (small.section_base(), Reach.brook.valley())

  soil = color_of(tab, vec2(32, base - (valley.floor(32) - 1) * section_scale))
  expect 90 > soil.r > soil.g > soil.b
  pool = color_of(tab, vec2(32, base - (valley.floor(32) + 0.35) * section_scale))
  expect pool.b > pool.r + 50
  dam = color_of(tab, vec2(34.2, base - (valley.floor(34.2) + 0.5) * section_scale))
  expect dam.r > 110 and dam.r > dam.b

  // Salmon that are resting behind the dam are a little way under the surface.
  world = as_found(:brook)
  fish = world.run.fish.first_where(it => it.at.x > 35) else panic("some begin there")
  surface = base - F32(world.river.level(fish.climber.stop.cell)) * section_scale
  colors = List.filled_by(8, k => color_of(tab, vec2(fish.at.x, surface + F32(k) * 0.08)))
  expect colors.any(it => it.r > it.g + 30)
}
