// One reach of river, with all that lives and moves in it. Nothing here needs a GPU.
import ./foam { Foam }
import ./grid { Cell }
import ./heaps { Heaps }
import ./last_survey { LastSurvey, is_survey_of }
import ./reaches { Reach }
import ./record { Record }
import ./river { River }
import ./run { Run }
import ./seasons { Season, Year, tick_seconds }
import ./soundings { Soundings }
import ./survey { Survey, ticks_between_surveys }
import ./works { Works }

pub type World {
  pub readonly reach: Reach,
  pub readonly built: Works,
  pub readonly river: River,
  pub readonly waters: Soundings,
  heaps: Heaps = Heaps(),
  pub readonly foam: Foam,
  pub readonly survey: LastSurvey,
  pub readonly run: Run,
  pub readonly year: Year = Year(),
  pub readonly record: Record = Record(),
  pub readonly ticks: Size = 0,
  pub readonly is_paused: Bool = false,
}
  // The river runs over just what has been built.
  claim identical(@river.beds, @reach.beds(@built))
  // The record owes nothing to a survey of other works.
  claim @survey is :fresh(_) or @record.is_blank()
  // Nor does it count any time from before this season began.
  claim 0 <= @record.open_seconds <= @year.seconds
  // A fresh survey is of the standing works, and the water has been sounded since they changed.
  claim if @survey is :fresh(_) { @survey.is_of_beds(@reach.beds(@built)) }
  claim if @survey is :fresh(_) { @waters.are_true_of(@river) }
  // A paused world has no verdict, route or cross that belongs to other works than its own.
  claim if @is_paused and @survey.shown() is not none { @survey.is_of_beds(@reach.beds(@built)) }

pub fn World.new(reach: Reach, take built: Works) -> World {
  claim result.reach == reach and identical(result.built, built)
  claim result.survey.shown() is some(found) and is_survey_of(found, result.river)
  claim result.survey is :fresh(_)

  river = reach.flooded(built)
  waters = Soundings.of(river)
  found = Survey.of(waters)
  (foam, run) = (Foam(river, waters), Run(found))
  survey = LastSurvey(found, river)
  World { reach, built, river, waters, foam, survey, run }
}

pub fn World.seconds(self) -> F64 { F64(@ticks) * tick_seconds }

pub fn World.inflow(self) -> F64 { @reach.inflow(@year.wetness) }

// The water as the viewer is shown it, in meters. Where a new stone stands out of a paused pool,
// the level is still the pool's, and there's no depth.
pub fn World.shown_level(self, cell: Cell) -> F64 { @river.level(cell) - @hidden_heap(cell) }

pub fn World.shown_depth(self, cell: Cell) -> F64 {
  max(@river.depth(cell) - @hidden_heap(cell), 0.0)
}

// Whether a pause holds a stone here that the water hasn't settled around.
pub fn World.is_newly_set(self, cell: Cell) -> Bool { @ceiling(cell) is not none }

fn World.hidden_heap(self, cell: Cell) -> F64 {
  max(@river.level(cell) - (@ceiling(cell) else return 0), 0.0)
}

fn World.ceiling(self, cell: Cell) -> F64? {
  if @is_paused { @heaps.level_before(cell) } else { none }
}

pub fn World.set_paused(edit self, is_paused: Bool) {
  claim @is_paused == is_paused and (@survey is :fresh(_)) == (old @survey is :fresh(_))

  // Pausing alone takes nothing away.
  claim identical(self, World { ..old self, is_paused, survey: @survey })
  claim if not is_paused or @survey is :fresh(_) { identical(@survey, old @survey) }

  if is_paused { @survey.withdraw_if_stale() }
  @is_paused = is_paused
}

pub fn World.rebuild(edit self, take built: Works) {
  claim @reach == old @reach and identical(@built, built)
  claim @record.is_blank()
  claim if @is_paused {
    @survey.shown() is none
  } else {
    identical(@survey.shown(), (old @survey).shown())
  }

  // Setting or removing a stone neither makes nor loses water, and takes no time.
  claim identical(@river.water, old @river.water)
  claim identical(@year, old @year) and identical(@run, old @run)

  // The soundings are from the last tick, so they hold however many changes a pause has seen.
  beds = @reach.beds(built)
  for cell, bed in beds {
    if bed > @river.beds[cell] { @heaps.lift(cell, F64(@waters.at(cell).level) / 1000) }
  }

  @river.reshape(beds)
  (@built, @record) = (built, Record())
  @survey.go_stale()
  if @is_paused { @survey.withdraw_if_stale() }
}

pub fn World.skip_to(edit self, season: Season) {
  claim identical(self, World { ..old self, year: @year, record: @record })
  claim every it: Season { @record.of(it) == (old @record).of(it) }

  @year.skip_to(season)
  @record.begin_season()
}

pub fn World.advance(edit self) {
  require not @is_paused

  // The salmon move once, in the river as this tick leaves it.
  claim Run.advance.calls.size == 1
  claim every Run.advance(_, swum_in, _, lifted, _) returned _ {
    identical(swum_in, @river) and identical(lifted, @heaps)
  }

  // They may try only the blockage of the standing works' own survey, in the water as it is now.
  claim Run.take_turns.calls.size == 1
  claim every Run.take_turns(_, waters, lifted, blocked) returned _ {
    waters.are_true_of(@river)
      and identical(lifted, @heaps)
      and if blocked is not none {
        @survey is :fresh(_) and @survey.shown()?.climb.blockage == blocked
      }
  }

  // Only a change makes a survey stale, and there's a new one twice a second, of the world's own
  // water.
  claim if old @survey is :fresh(_) { @survey is :fresh(_) }
  claim @ticks == old @ticks + 1
  claim if @ticks % 30 == 0 {
    @survey.shown() is some(found) and is_survey_of(found, @river) and @survey is :fresh(_)
  } else {
    identical(@survey, old @survey)
  }

  // The record gets the survey's verdict for this season, one tick at a time.
  claim Record.count.calls.size <= 1
  claim every Record.count(_, season, is_open, seconds) returned _ {
    season == @year.season
      and seconds == tick_seconds
      and @survey.shown() is some(found)
      and is_open == (found.climb.blockage is none)
      and (is_open or @year.seconds > 9)
  }

  // No season is passed before it has run its whole length.
  claim every season: Season {
    if @record.of(season) == :passed and (old @record).of(season) != :passed {
      season == old @year.season and old @year.seconds + tick_seconds >= 30
    }
  }

  // As it ends, it's passed if it has had 20 seconds of open water, and otherwise keeps its result.
  claim if old @year.seconds + tick_seconds >= 30 {
    @record.of(old @year.season)
      == if old @record.open_seconds >= 20 { :passed } else { (old @record).of(old @year.season) }
  }

  // Time changes nothing that was built, and the ledger carries on.
  claim @reach == old @reach and identical(@built, old @built)
  claim @river.water.entered >= old @river.water.entered
    and @river.water.left >= old @river.water.left

  @ticks += 1
  @river.advance(@inflow())
  @heaps.advance()
  @waters = Soundings.of(@river)
  @run.advance(@river, @waters, @heaps, F32(tick_seconds))
  if @ticks % 4 == 1 { @foam.advance(@river, @waters, F32(tick_seconds * 4)) }
  if @ticks % ticks_between_surveys == 0 { @survey = LastSurvey(Survey.of(@waters), @river) }

  // This comes after the survey, so that a try goes by the cross that's shown with it.
  @run.take_turns(@waters, @heaps, @survey.blockage())
  @record.advance(edit @year, @survey.verdict())
}
