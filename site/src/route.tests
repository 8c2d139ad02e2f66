fn cost(span: moves.Span, speed: Int) -> Int {
  effort(
    Move { heading: grid.Heading { x: 1, y: 0 }, span },
    Sounding { depth: 300, level: 0, speed },
  )
}

test cost {
  1, 0    => 1
  1, 1000 => 3
  1, 3000 => 19
  3, 0    => 46
  5, 1000 => 48
}
