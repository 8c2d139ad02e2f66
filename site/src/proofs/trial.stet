// A trial begins as a reach does when it's opened, and keeps pace with it for as long as both run.
// So it has the same water and the same record after any number of ticks. Nothing calls these.
part of trial

spec fn Trial.mirrors(self, real: World) -> Bool {
  @reach == real.reach
    and identical(@river, real.river)
    and identical(@year, real.year)
    and identical(@record, real.record)
    and @ticks == real.ticks
    and not real.is_paused
    and real.survey.verdict() == some(@is_open)
}

pub fn begins_as_the_river_does(reach: Reach, built: Works) -> ProofOnly<Bool> {
  claim result

  (tried, real) = (Trial(reach, built), World(reach, built))
  proof_only(tried.mirrors(real))
}

pub fn keeps_pace_with_the_river(take tried: Trial, take real: World) -> ProofOnly<Bool> {
  proved require tried.mirrors(real)
  claim result

  tried.advance()
  real.advance()
  proof_only(tried.mirrors(real))
}
