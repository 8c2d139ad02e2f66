// How a salmon's body moves. The climber goes from cell to cell, and the body follows it smoothly.
part of salmon

// How fast a salmon swims to the place that it will leap or try from, in meters a second.
const run_up_speed: F32 = 2

// How the body is held. `tail` is the angle that its beat has reached.
pub type Pose {
  pub readonly facing: Vec2 = vec2(1, 0),
  pub readonly bend: F32 = 0,
  pub readonly tail: F32 = 0,
  pub readonly vigor: F32 = 0,
}

// A thrown stone's curve, which is 0 at each end of the activity and `peak` in the middle.
pub fn Salmon.arc(self, peak: F32 = 1.0) -> F32 { peak * 4 * @progress() * (1 - @progress()) }

// How high a leap or a try has carried it above the pool that it left, in meters.
pub fn Salmon.height(self) -> F32 {
  match @activity {
    :leaping(rise) => rise * @progress() + @arc(0.5 + rise * 0.6)
    :trying(it) => @arc(F32(it.height) / 1000)
    else => 0
  }
}

fn Salmon.next_place(self, waters: Soundings, room: Vec2, seconds: F32) -> Vec2 {
  claim if @activity is :leaping(_) and @progress() == 0 and is_near_channel(@from) {
    result == @from
  }

  goal = grid.center_of(@climber.stop.cell)
  if @activity is :leaping(_) { return @from.mix(goal, @progress()) }
  if @activity is :leaving | :gone { return @at + vec2(@progress() * 2 * seconds, 0) }
  if @activity is :running_up | :lining_up {
    (distance, stroke) = ((goal - @at).length(), run_up_speed * seconds)
    return if distance <= stroke { goal } else { @at.mix(goal, stroke / distance) }
  }

  // It keeps its snout and its tail off the stones, and makes room only within its own pool.
  var aside = room
  for end in [vec2(0.7, 0), vec2(-0.7, 0)] {
    if @activity is :resting and not @is_in_own_pool(waters, goal + end) { aside -= end * 0.7 }
  }

  eagerness: F32 = if @activity is :resting | :spawning { 2 } else { 6 }
  @at.mix(
    if @is_in_own_pool(waters, goal + aside * 1.4) { goal + aside } else { goal },
    eagerness * seconds,
  )
}

fn Salmon.is_in_own_pool(self, waters: Soundings, place: Vec2) -> Bool {
  (own, there) = (waters.at(@climber.stop.cell), waters.at(grid.cell_at(place)))
  there.depth >= moves.rest_depth and (there.level - own.level).abs() < 60
}

// A fish points the way that it moves through the water, and beats its tail to match.
fn Pose.turn(edit self, activity: Activity, velocity: Vec2, current: Vec2, seconds: F32) {
  through_water = match activity {
    :leaping(_) => velocity * 3
    :trying(it) => it.toward * 4
    :sliding => vec2(1, 0)
    else => velocity - current * 0.6 + vec2(0.12, 0)
  }

  wanted = through_water.normalize() else @facing
  rate = @facing.cross(wanted).atan2(@facing.dot(wanted)) * min(1 + through_water.length() * 3, 12)
  @facing = @facing.rotate(shading.direction(rate * seconds)).normalize() else wanted
  @bend = mix(@bend, (rate * 0.3).clamp(-1, 1), seconds * 8)
  effort = if activity is :spawning { 1 } else { saturate(through_water.length() / 2.5) }
  @vigor = mix(@vigor, effort, seconds * 6)
  @tail = shading.modulo(@tail + (4 + @vigor * 18) * seconds, math.tau)
}
