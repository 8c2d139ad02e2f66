import ./seasons { Season }
import ./staircases { settled_mark }

test "each reach's example is open in each season" {
  set_time_limit(120s)
  (reach, season) = (each(Reach.all), each(Season.all))
  expect settled_mark(reach, reach.example(), season) is none
}

test "Alder Brook is open in spring, and fails in summer at the weir that has no notch" {
  expect settled_mark(:brook, Reach.brook.as_found(), :spring) is none
  mark = settled_mark(:brook, Reach.brook.as_found(), :summer) else panic("it's open")
  expect mark.reason is :crest_too_thin(_)
  expect 18 < grid.center_of(mark.cell).x < 20
}

test "Mill Bend fails where its weirs are gone" {
  mark = settled_mark(:mill, Reach.mill.as_found(), each(Season.all)) else panic("it's open")
  expect 12 < grid.center_of(mark.cell).x < 29
}

test "Raven Gorge is open in summer, and its flood wears the salmon out" {
  expect settled_mark(:gorge, Reach.gorge.as_found(), :summer) is none
  expect settled_mark(:gorge, Reach.gorge.as_found(), :spring)?.reason == :too_tired
}

test "no salmon can climb a bare channel" {
  expect settled_mark(each(Reach.all), Works {}, each(Season.spring, Season.summer)) is not none
}

test "two boulders that touch across a notch block it in the summer" {
  set_time_limit(120s)
  jam: List<Piece> = [:boulder(vec2(19.1, 5.3), 0.7), :boulder(vec2(19.9, 4.1), 0.7)]
  built = Works { pieces: Reach.brook.example().pieces + jam }
  mark = settled_mark(:brook, built, :summer) else panic("it's open")
  expect 17 < grid.center_of(mark.cell).x < 20
}
