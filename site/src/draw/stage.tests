import shading { vec2 }
import test_tabs { BrowserTab, TestColor, css, wait }
import ../staircases { as_found }
import ../visits { catch_up, color_of, draw_frame, open_river }

with test_tabs

fn any_near(tab: BrowserTab, place: Vec2, radius: F32, is_it: fn(TestColor) -> Bool) -> Bool {
  any k in 0..12 {
    is_it(color_of(tab, place + shading.direction(F32(k) * 2.4) * (radius * (F32(k) / 12).sqrt())))
  }
}

test "later on, there are salmon in the air, splashes where they land, and eggs in the gravel" {
  set_time_limit(10m)
  tab = open_river()

  // At this moment a salmon is in the air, and there's a splash that no foam hides.
  wait(16s)
  tab.click("Pause")
  wait(400ms)
  draw_frame(tab)
  var twin = as_found(:brook)
  catch_up(edit twin, tab)
  expect tab.texts(css(".home strong")) == ["{twin.run.home}"]

  leapers =
    twin.run.fish.filter(fish => fish.activity is :leaping(_) and 0.2 < fish.progress() < 0.8)
  expect leapers.size > 0
  for fish in leapers {
    expect any_near(tab, fish.at - vec2(0, 0.2), 0.25, it => it.r > 170 and it.r > it.g + 35)
  }

  splash =
    twin.run.splashes.min_by(it => twin.foam.at(it.at) + it.age) else panic("fish are leaping")
  expect twin.foam.at(splash.at) < 0.1

  // A splash is a pale ring, which has spread by now.
  radius = splashes.radius_of(splash)
  ring =
    List.filled_by(12, k => color_of(tab, splash.at + shading.direction(F32(k) * 0.52) * radius))
  expect ring.count(it => it.r > 80 and it.b > it.r) >= 5

  redds = twin.run.redds.filter(at => twin.run.fish.all(fish => (fish.at - at).length() > 1))
  expect redds.size > 0
  for at in redds {
    expect any_near(tab, at, 0.2, it => it.r > 170 and it.r > it.b + 40)
  }
}
