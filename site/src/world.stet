// One reach of river, with all that lives and moves in it. Nothing here needs a GPU.
import ./foam { Foam }
import ./reaches { Reach }
import ./record { Record }
import ./river { River }
import ./run { Run }
import ./seasons { Season, Year }
import ./soundings { Soundings }
import ./survey { Survey }
import ./works { Works }

// The time that passes for the viewer in one step. The water runs a little faster than life, so
// that a new pool fills while someone is still watching.
pub const tick_seconds = 1.0 / 60.0
const ticks_between_surveys = 30

pub type World {
  pub readonly reach: Reach,
  pub readonly built: Works,
  pub readonly river: River,
  pub readonly waters: Soundings,
  pub readonly foam: Foam,
  pub readonly survey: Survey,
  pub readonly run: Run,
  pub readonly year: Year = Year(),
  pub readonly record: Record = Record(),
  pub readonly ticks: Size = 0,
}

pub fn World.new(reach: Reach, take built: Works) -> World {
  river = reach.flooded(built)
  waters = Soundings.of(river)
  survey = Survey.of(waters)
  World { reach, built, foam: Foam(river, waters), run: Run(survey), river, waters, survey }
}

pub fn World.seconds(self) -> F64 { F64(@ticks) * tick_seconds }

pub fn World.inflow(self) -> F64 { @reach.inflow(@year.wetness) }

pub fn World.rebuild(edit self, take built: Works) {
  @river.reshape(@reach.beds(built))
  (@built, @record) = (built, Record())
}

pub fn World.skip_to(edit self, season: Season) { @year.skip_to(season) }

pub fn World.step(edit self) {
  @ticks += 1
  @year.step(tick_seconds)
  @river.step(@inflow())
  @waters = Soundings.of(@river)
  @run.step(@river, @waters, F32(tick_seconds))
  if @ticks % 4 == 1 { @foam.step(@river, @waters, F32(tick_seconds * 4)) }
  if @ticks % ticks_between_surveys == 0 { @survey = Survey.of(@waters) }

  // A season isn't blamed for a blockage that's left over from the one before.
  is_open = @survey.climb.blockage is none
  if is_open or @year.seconds > seasons.changing_seconds {
    @record.note(@year.season, is_open, tick_seconds)
  }
}
