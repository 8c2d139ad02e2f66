// What the prover needs in order to follow the rounding of depths, levels and places.
part of salmon

// What the soundings allow, the river does too.
proof fn measured_climb_is_fair(
  river: River,
  waters: Soundings,
  from: Cell,
  to: Cell,
  is_leap: Bool,
) {
  require waters.are_true_of(river)

  spec pool = waters.at(from)
  spec rise = waters.at(to).level - pool.level

  require if is_leap {
    pool.depth >= 400 and rise <= 800 and rise * 5 <= pool.depth * 4
  } else {
    rise <= 120
  }

  claim moves.is_fair_climb(river, from, to, is_leap)

  prove pool.is_true_of(river, from) and waters.at(to).is_true_of(river, to)
}

// The prover needs a range before it can follow sums of floats.
spec fn is_near_channel(place: Vec2) -> Bool { 0 <= place.x <= 41 and 0 <= place.y <= 15 }
