// One reach of river, with all that lives and moves in it. Nothing here needs a GPU.
import ./foam { Foam }
import ./grid { Cell }
import ./heaps { Heaps }
import ./reaches { Reach }
import ./record { Record }
import ./river { River }
import ./run { Run }
import ./seasons { Season, Year, tick_seconds }
import ./soundings { Soundings }
import ./survey { Survey, ticks_between_surveys }
import ./works { Works }

// `surveyed` is the river as it was at the last survey, which is old once the works have changed.
pub type World {
  pub readonly reach: Reach,
  pub readonly built: Works,
  pub readonly river: River,
  pub readonly waters: Soundings,
  heaps: Heaps = Heaps(),
  pub readonly foam: Foam,
  pub readonly survey: Survey?,
  surveyed: ProofOnly<River>,
  is_survey_old: Bool = false,
  pub readonly run: Run,
  pub readonly year: Year = Year(),
  pub readonly record: Record = Record(),
  pub readonly ticks: Size = 0,
  pub readonly is_paused: Bool = false,
}
  // The river runs over just what has been built.
  claim identical(@river.beds, @reach.beds(@built))
  // The record owes nothing to a survey of other works.
  claim if @is_survey_old { @record.is_blank() }
  // Nor does it count any time from before this season began.
  claim 0 <= @record.open_seconds <= @year.seconds
  claim @is_survey_old or @waters.are_true_of(@river)
  claim if @survey is some(found) { is_survey_of(found, @surveyed) }
  // A paused world has no verdict, route or cross that belongs to other works than its own.
  claim if @is_paused and @survey is not none { identical(@surveyed.beds, @reach.beds(@built)) }
  claim @is_survey_old or identical(@surveyed.beds, @reach.beds(@built))

pub spec fn is_survey_of(found: Survey, river: River) -> Bool {
  identical(found, Survey.of(Soundings.of(river)))
}

pub fn World.new(reach: Reach, take built: Works) -> World {
  claim result.reach == reach and identical(result.built, built)
  claim result.survey is some(found) and is_survey_of(found, result.river)
  claim not result.is_survey_old

  river = reach.flooded(built)
  waters = Soundings.of(river)
  survey = Survey.of(waters)
  (foam, run) = (Foam(river, waters), Run(survey))
  World { reach, surveyed: proof_only(river), built, river, waters, foam, survey, run }
}

pub fn World.seconds(self) -> F64 { F64(@ticks) * tick_seconds }

pub fn World.inflow(self) -> F64 { @reach.inflow(@year.wetness) }

// The water as the viewer is shown it, in meters. Where a new stone stands out of a paused pool,
// the level is still the pool's, and there's no depth.
pub fn World.shown_level(self, cell: Cell) -> F64 { @river.level(cell) - @hidden_heap(cell) }

pub fn World.shown_depth(self, cell: Cell) -> F64 {
  max(@river.depth(cell) - @hidden_heap(cell), 0.0)
}

// Whether a pause holds a stone here that the water hasn't settled around.
pub fn World.is_newly_set(self, cell: Cell) -> Bool { @ceiling(cell) is not none }

fn World.hidden_heap(self, cell: Cell) -> F64 {
  max(@river.level(cell) - (@ceiling(cell) else return 0), 0.0)
}

fn World.ceiling(self, cell: Cell) -> F64? {
  if @is_paused { @heaps.level_before(cell) } else { none }
}

pub fn World.set_paused(edit self, is_paused: Bool) {
  claim @is_paused == is_paused and @is_survey_old == old @is_survey_old

  // Pausing alone takes nothing away.
  claim identical(self, World { ..old self, is_paused, survey: @survey })
  claim if not is_paused or not @is_survey_old { identical(@survey, old @survey) }

  if is_paused and @is_survey_old { @survey = none }
  @is_paused = is_paused
}

// A running river keeps its old survey for the moment until the next, so that nothing flickers.
pub fn World.rebuild(edit self, take built: Works) {
  claim @reach == old @reach and identical(@built, built)
  claim @record.is_blank()
  claim if @is_paused { @survey is none } else { identical(@survey, old @survey) }

  // Setting or removing a stone neither makes nor loses water, and takes no time.
  claim identical(@river.water, old @river.water)
  claim identical(@year, old @year) and identical(@run, old @run)

  // The soundings are from the last tick, so they hold however many changes a pause has seen.
  beds = @reach.beds(built)
  for cell, bed in beds {
    if bed > @river.beds[cell] { @heaps.lift(cell, F64(@waters.at(cell).level) / 1000) }
  }

  @river.reshape(beds)
  (@built, @record, @is_survey_old) = (built, Record(), true)
  if @is_paused { @survey = none }
}

pub fn World.skip_to(edit self, season: Season) {
  claim identical(self, World { ..old self, year: @year, record: @record })
  claim every it: Season { @record.of(it) == (old @record).of(it) }

  @year.skip_to(season)
  @record.begin_season()
}

pub fn World.advance(edit self) {
  require not @is_paused

  // The salmon move once, in the river as this tick leaves it.
  claim Run.advance.calls.size == 1
  claim every Run.advance(_, swum_in, _, lifted, _) returned _ {
    identical(swum_in, @river) and identical(lifted, @heaps)
  }

  // They may try only the blockage of the standing works' own survey, in the water as it is now.
  claim Run.take_turns.calls.size == 1
  claim every Run.take_turns(_, waters, lifted, blocked) returned _ {
    waters.are_true_of(@river)
      and identical(lifted, @heaps)
      and if blocked is not none { not @is_survey_old and @survey?.climb.blockage == blocked }
  }

  // Only a change makes a survey old, and there's a new one twice a second, of the world's own
  // water.
  claim if @is_survey_old { old @is_survey_old }
  claim @ticks == old @ticks + 1
  claim if @ticks % 30 == 0 {
    @survey is some(found) and is_survey_of(found, @river) and not @is_survey_old
  } else {
    identical(@survey, old @survey)
  }

  // The record gets the survey's verdict for this season, one tick at a time.
  claim Record.count.calls.size <= 1
  claim every Record.count(_, season, is_open, seconds) returned _ {
    season == @year.season
      and seconds == tick_seconds
      and @survey is some(found)
      and is_open == (found.climb.blockage is none)
      and (is_open or @year.seconds > 9)
  }

  // No season is passed before it has run its whole length.
  claim every season: Season {
    if @record.of(season) == :passed and (old @record).of(season) != :passed {
      season == old @year.season and old @year.seconds + tick_seconds >= 30
    }
  }

  // As it ends, it's passed if it has had 20 seconds of open water, and otherwise keeps its result.
  claim if old @year.seconds + tick_seconds >= 30 {
    @record.of(old @year.season)
      == if old @record.open_seconds >= 20 { :passed } else { (old @record).of(old @year.season) }
  }

  // Time changes nothing that was built, and the ledger carries on.
  claim @reach == old @reach and identical(@built, old @built)
  claim @river.water.entered >= old @river.water.entered
    and @river.water.left >= old @river.water.left

  @ticks += 1
  @river.advance(@inflow())
  @heaps.advance()
  @waters = Soundings.of(@river)
  @run.advance(@river, @waters, @heaps, F32(tick_seconds))
  if @ticks % 4 == 1 { @foam.advance(@river, @waters, F32(tick_seconds * 4)) }
  if @ticks % ticks_between_surveys == 0 {
    (@survey, @surveyed, @is_survey_old) = (Survey.of(@waters), proof_only(@river), false)
  }

  // This comes after the survey, so that a try goes by the cross that's shown with it.
  @run.take_turns(@waters, @heaps, if @is_survey_old { none } else { @survey?.climb.blockage })
  @record.advance(edit @year, @verdict())
}

// Whether the way is open, if the works have been surveyed.
pub fn World.verdict(self) -> Bool? {
  if @is_survey_old { none } else { @survey.map(found => found.climb.blockage is none) }
}
