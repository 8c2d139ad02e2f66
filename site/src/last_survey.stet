// A river's last survey, and whether it still counts.
import ./blockage { Blockage }
import ./river { River }
import ./soundings { Soundings }
import ./survey { Survey }

// `river` is the river as it was when it was surveyed.
pub type Surveyed { found: Survey, river: ProofOnly<River> }
  claim is_survey_of(@found, @river)

// A survey is `fresh` until the works change. Then it's `stale`, and counts for nothing, but a
// running river shows it for the moment until the next, so that nothing flickers. A pause would
// leave it on show, so then it's `withdrawn`.
pub type LastSurvey = fresh(Surveyed) | stale(Surveyed) | withdrawn

pub spec fn is_survey_of(found: Survey, river: River) -> Bool {
  identical(found, Survey.of(Soundings.of(river)))
}

pub fn LastSurvey.new(take found: Survey, river: River) -> LastSurvey {
  proved require is_survey_of(found, river)

  :fresh(Surveyed { found, river: proof_only(river) })
}

pub spec fn LastSurvey.is_of_beds(self, beds: List<F64>) -> Bool {
  self is :fresh(it) | :stale(it) and identical(it.river.beds, beds)
}

// The survey that the player sees.
pub fn LastSurvey.shown(self) -> read Survey? {
  if self is :fresh(it) | :stale(it) { it.found } else { none }
}

// The survey that the record and the salmon go by.
fn LastSurvey.counted(self) -> read Survey? {
  if self is :fresh(it) { it.found } else { none }
}

// Whether the way is open, if the standing works have been surveyed.
pub fn LastSurvey.verdict(self) -> Bool? { @counted().map(found => found.climb.blockage is none) }

// Where the standing works are known to be blocked.
pub fn LastSurvey.blockage(self) -> Blockage? { @counted()?.climb.blockage }

pub fn LastSurvey.go_stale(edit self) {
  if self is :fresh(it) { self = :stale(it) }
}

pub fn LastSurvey.withdraw_if_stale(edit self) {
  if self is :stale(_) { self = :withdrawn }
}
