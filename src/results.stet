// What earlier inspections found in a building.
import ./layouts { Failure, Fault }

// What was checked. A roof is always checked as a whole.
pub type Scope = at(Fault) | whole(Failure, Text)

pub type Outcome = clear | found | mended(Moment)

pub data Result { id: Text, scope: Scope, outcome: Outcome, checked_at: Moment }

// Sorts the earliest checked first.
pub fn Result.place_in_time(self) -> (Moment, Str) { (@checked_at, @id[..]) }

// One building's results.
pub type Results { pub readonly by_scope: Map<Scope, List<Result>> }

pub fn Results.of(all: [Result]) -> Results {
  Results { by_scope: all.group_by(result => result.scope) }
}
