// What earlier inspections found in a building.
import ./layouts { Failure, Fault }
import ./requests { Request }

// What was checked. A roof is always checked as a whole.
pub type Scope = at(Fault) | whole(Failure, Text)

pub type Outcome = clear | found | mended(Moment)

pub data Result { id: Text, scope: Scope, outcome: Outcome, checked_at: Moment }

// Sorts the earliest checked first.
pub fn Result.place_in_time(self) -> (Moment, Str) { (@checked_at, @id[..]) }

// One building's results.
pub type Results {
  pub readonly by_scope: Map<Scope, List<Result>>,
  pub readonly found: List<Result>,  // mended or not
  last_clear: Map<Scope, Moment>,
}

pub fn Results.of(all: [Result]) -> Results {
  var last_clear = Map<Scope, Moment>()
  for result in all {
    if result.outcome is not :clear { continue }
    last_clear[result.scope] =
      max(result.checked_at, last_clear.get(result.scope) else result.checked_at)
  }

  found = all.filter(result => result.outcome is not :clear)
  Results { by_scope: all.group_by(result => result.scope), found, last_clear }
}

// Whether this fault was checked clear at or after the report.
pub fn Results.rules_out(self, fault: Fault, request: Request) -> Bool {
  not @last_clear.is_empty()
    and (@is_clear_since(:at(fault), request.reported_at)
      or @is_clear_since(:whole(fault.failure, fault.system), request.reported_at))
}

fn Results.is_clear_since(self, scope: Scope, moment: Moment) -> Bool {
  @last_clear.get(scope) is some(checked_at) and checked_at >= moment
}
