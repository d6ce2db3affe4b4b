// What earlier inspections found in a building.
import ./layouts { Failure, Fault }

// What was checked. A roof is always checked as a whole.
pub type Scope = at(Fault) | whole(Failure, Text)

pub type Outcome = clear | found | mended(Moment)

pub data Result { id: Text, scope: Scope, outcome: Outcome, checked_at: Moment }
