import ./reaches { Reach }
import ./works { Works }

fn foam_in_flood(built: Works, x: F32) -> F32 {
  river = Reach.brook.flooded(built)
  Foam(river, Soundings.of(river)).at(vec2(x, Reach.brook.valley().middle(x)))
}

test "a fast chute is white, and the slow water behind the dam is clear" {
  expect foam_in_flood(Works {}, 20) > 0.5
  expect foam_in_flood(Works {}, 37) < 0.05
}

test "the foot of a weir is white, and the tail of its pool is clearer" {
  expect foam_in_flood(Reach.brook.example(), 19.2) > 0.6
  expect foam_in_flood(Reach.brook.example(), 16.2) < 0.2
}
