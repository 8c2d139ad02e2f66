// How cells trade water and momentum: the shallow water equations, on a staggered grid. Speeds
// belong to the faces between cells. They're floats, and only say how much water to ask for.
import ./grid { Cell, cell_count, cell_meters, columns }
import ./water { Water }

// The time that passes for the water in one tick.
pub const water_seconds = 0.04

const gravity = 9.81
const bed_friction = 0.04
const top_speed = 5.0

// Water that's thinner than this, in meters, clings to the stones.
const film = 0.004

// A wave in water deeper than this would cross more than a cell in a tick, and grow without limit.
const deepest_wave = 2.2

// Eddies too small for the grid share this much of a face's speed with each neighbor in a tick.
const stirring = 0.012

// The milliliters that cross a face in one tick, for each square meter a second of `flow`.
const milliliters_per_flow = cell_meters * water_seconds * 1e6

// The faces between each cell and the one that's `stride` further on. `speed` is in meters a
// second, and `flow` is that times the depth of the water that crossed.
pub type Faces {
  stride: Int,
  speed: List<F64> = List.filled(cell_count, 0.0),
  pub readonly flow: List<F64> = List.filled(cell_count, 0.0),
}
  claim @stride == 1 or @stride == columns

// Along x, a positive speed is upstream.
pub type Current { pub readonly along_x: Faces, pub readonly along_y: Faces }

pub fn Current.new() -> Current {
  Current { along_x: Faces { stride: 1 }, along_y: Faces { stride: columns } }
}

// `beds` and `depths` are in meters, for each cell.
pub fn Current.advance(edit self, edit water: Water, beds: [F64], depths: [F64]) {
  // The current only moves water about. None enters or leaves by it.
  claim water.entered == old water.entered and water.left == old water.left

  speeds_x = @along_x.next_speeds(@along_y, beds, depths)
  speeds_y = @along_y.next_speeds(@along_x, beds, depths)
  @along_x.carry(edit water, speeds_x, beds, depths)
  @along_y.carry(edit water, speeds_y, beds, depths)
}

// The flow through the middle of a cell, in square meters a second.
pub fn Faces.flow_through(self, cell: Cell) -> F64 {
  if cell < @stride { @flow[cell] } else { (@flow[cell - @stride] + @flow[cell]) / 2 }
}

// Nothing moves along x from the end of one row to the start of the next.
spec fn Faces.keeps_to_rows(self, speeds: [F64]) -> Bool {
  every near, speed in speeds {
    if @stride == 1 and (near + 1) % columns == 0 { speed == 0 }
  }
}

// The first and last rows are solid bank, and nothing crosses the end of a row.
fn Faces.next_speeds(self, across: Faces, beds: [F64], depths: [F64]) -> List<F64> {
  claim @keeps_to_rows(result)

  var speeds = List.filled(cell_count, 0.0)
  for near in columns..cell_count - columns {
    far = near + @stride
    if depths[near] < film and depths[far] < film { continue }
    if @stride == 1 and far % columns == 0 { continue }

    // Water that spills over an edge is pushed by its depth there, however far it then falls.
    sill = max(beds[near], beds[far])
    near_head = max(beds[near] + depths[near] - sill, 0.0)
    far_head = max(beds[far] + depths[far] - sill, 0.0)
    head = max(near_head, far_head)
    if head < film { continue }

    push = gravity * (near_head - far_head) / cell_meters * water_seconds
    speed = @traded_speed(near, across, (depths[near] + depths[far]) / 2) + push
    sideways = (across.speed[near] + across.speed[far - across.stride]) / 2
    drag = bed_friction * (speed * speed + sideways * sideways).sqrt() / head
    speeds[near] = (speed / (1 + drag * water_seconds)).clamp(-top_speed, top_speed)
  }

  speeds
}

// Water that flows in from a neighboring face brings its momentum with it. So the new speed is the
// average of the speeds here and around, weighted by how much water has each.
fn Faces.traded_speed(self, face: Cell, across: Faces, depth: F64) -> F64 {
  (behind, ahead) = (face - @stride, face + @stride)
  (left, right) = (face - across.stride, face + across.stride)
  from_behind = arriving(@flow[behind] + @flow[face], depth)
  from_ahead = arriving(-@flow[ahead] - @flow[face], depth)
  from_left = arriving(across.flow[left] + across.flow[left + @stride], depth)
  from_right = arriving(-across.flow[face] - across.flow[ahead], depth)
  momentum = @speed[face] * depth
    + @speed[behind] * from_behind
    + @speed[ahead] * from_ahead
    + @speed[left] * from_left
    + @speed[right] * from_right
  momentum / (depth + from_behind + from_ahead + from_left + from_right)
}

// The depth of water that arrives in a tick, given the sum of the two flows that bring it.
fn arriving(flows: F64, depth: F64) -> F64 {
  max(flows, 0.0) * (water_seconds / cell_meters / 2) + depth * stirring
}

fn Faces.carry(edit self, edit water: Water, take speeds: List<F64>, beds: [F64], depths: [F64]) {
  proved require @keeps_to_rows(speeds)

  for near in columns..cell_count - columns {
    speed = speeds[near]
    if speed == 0 {
      @flow[near] = 0
      continue
    }

    far = near + @stride
    (from, to) = if speed > 0 { (near, far) } else { (far, near) }
    head = (beds[from] + depths[from] - max(beds[near], beds[far])).clamp(0, deepest_wave)
    wanted = (speed.abs() * head * milliliters_per_flow).to_int_clamped(0, 1_000_000)
    crossed = F64(water.trade(from, to, wanted)) / milliliters_per_flow
    @flow[near] = if speed > 0 { crossed } else { -crossed }
  }

  @speed = speeds
}
