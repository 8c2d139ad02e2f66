import ./reaches { Reach }
import ./staircases { midstream, settled_mark }
import ./works { Works }

// The example, with so many notches in its first weir.
fn with_notches(reach: Reach, count: Int) -> Works {
  var built = reach.example().without_notch(weir: 1)
  for aside in [F32(1.3), -1.3, 0, 2.4, -2.4][..count] {
    site = built.notch_site(midstream(reach, 5.3, aside: aside)) else panic("it's on the weir")
    built.pieces.push(:notch(site))
  }

  built
}

test "however many notches a weir has, doing what a thin crest's note says opens the way" {
  set_time_limit(5m)
  reach = each(Reach.brook, Reach.mill, Reach.chute)
  var advised = 0
  for count in 0..=4 {
    mark = settled_mark(reach, with_notches(reach, count), :summer) else continue
    if mark.reason is not :crest_too_thin(_) { continue }
    expect advice_on(mark.reason).remedy.contains("just one notch")
    advised += 1
  }

  expect advised >= 2 and settled_mark(reach, with_notches(reach, 1), :summer) is none
}
