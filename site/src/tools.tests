import shading { vec2 }

const brook = Valley { slope: 0.1, half_width: 3.6, meander: 0, seed: 1 }
const one_weir = Works { pieces: [:weir([vec2(20, 2), vec2(20, 12)], 1)] }

fn dragged(tool: Tool, from: Vec2, to: Vec2, moves: Int = 100) -> Change {
  var stroke = Stroke(from)
  for k in 1..=moves { stroke.move_to(from.mix(to, F32(k) / F32(moves))) }
  tool.change(stroke, one_weir, brook, 1.3)
}

fn clicked(tool: Tool, at: Vec2) -> Change { tool.change(Stroke(at), one_weir, brook, 1.3) }

test "a drag makes a weir of a few points, from where it began to where it ended" {
  :add(:weir(line, height)) = dragged(:weir, vec2(10, 2), vec2(10, 12)) else panic("it's a weir")
  expect height == 1.3 and 10 < line.size < 20
  expect line.first() == vec2(10, 2) and line.last() == vec2(10, 12)
}

test "a flick from bank to bank makes a weir, though none of its points is in the water" {
  expect dragged(:weir, vec2(10, 0), vec2(10, 14), moves: 1) is :add(_)
}

test "a click, or a line on the grass, makes no weir" {
  expect clicked(:weir, vec2(10, 7)) is :hint(_)
  expect dragged(:weir, vec2(10, 1), vec2(20, 1)) is :hint(_)
}

test "a weir stops short of the dam" {
  :add(:weir(line, _)) = dragged(:weir, vec2(30, 7), vec2(39, 7)) else panic("it's a weir")
  expect line.all(point => point.x < valley.dam_x - 0.9)
}

test "a notch goes on the nearest weir" {
  expect clicked(:notch, vec2(20.5, 7)) == :add(:notch(vec2(20, 7)))
  expect clicked(:notch, vec2(10, 7)) is :hint(_)
}

test "a boulder is as large as it's dragged, within limits, and only goes in the channel" {
  expect clicked(:boulder, vec2(10, 7)) == :add(:boulder(vec2(10, 7), 0.7))
  expect dragged(:boulder, vec2(10, 7), vec2(11, 7)) == :add(:boulder(vec2(10, 7), 1))
  expect dragged(:boulder, vec2(10, 7), vec2(19, 7)) == :add(:boulder(vec2(10, 7), 1.2))
  expect clicked(:boulder, each(vec2(10, 0.5), vec2(37, 7), vec2(1, 7))) is :hint(_)
}

test "only a piece can be removed" {
  expect clicked(:remove, vec2(20, 7)) == :remove(0)
  expect clicked(:remove, vec2(10, 7)) is :hint(_)
}
