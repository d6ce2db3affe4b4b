// What earlier inspections found in a building.
import ./layouts { Failure, Fault }
import ./requests { Request }

// What was checked: one place, or every place in a system.
pub type Scope = at(Fault) | whole(Failure, Text)

pub spec fn Scope.covers(self, fault: Fault) -> Bool {
  match self {
    :at(place) => fault == place
    :whole(failure, system) => fault.failure == failure and fault.system == system
  }
}

pub type Outcome = clear | found | mended(Moment)

// Whether it was checked clear, or mended, before that moment. A fault that was found stays until
// it's mended, however long ago that was.
pub fn Outcome.is_over_before(self, moment: Moment, checked_at: Moment) -> Bool {
  match self {
    :clear => checked_at < moment
    :found => false
    :mended(mended_at) => mended_at < moment
  }
}

// A roof is one place, so it's always checked as a whole.
pub data Result { id: Text, scope: Scope, outcome: Outcome, checked_at: Moment }
  where not (scope is :at(fault) and fault.failure is :roof_leak)

// Sorts the earliest checked first.
pub fn Result.place_in_time(self) -> (Moment, Str) { (@checked_at, @id[..]) }

// One building's results.
pub type Results {
  pub readonly all: List<Result>,
  pub readonly by_scope: Map<Scope, List<Result>>,
  last_clear: Map<Scope, Moment>,
}
  claim is_by_scope(@by_scope, @all)
  claim has_last_clears(@last_clear, @all)

pub spec fn is_by_scope(groups: Map<Scope, List<Result>>, all: [Result]) -> Bool {
  opaque
  (every check in all { groups.get(check.scope) is some(group) and group.has(check) })
    and every scope, group in groups {
      every check in group { check.scope == scope and all.has(check) }
    }
}

spec fn has_last_clears(last_clear: Map<Scope, Moment>, all: [Result]) -> Bool {
  opaque
  (every check in all {
    if check.outcome is :clear {
      last_clear.get(check.scope) is some(last) and last >= check.checked_at
    }
  })
    and every scope, last in last_clear {
      any check in all {
        check.outcome is :clear and check.scope == scope and check.checked_at == last
      }
    }
}

pub fn Results.of(all: [Result]) -> Results {
  claim result.all == all

  var last_clear = Map<Scope, Moment>()
  for check in all {
    if check.outcome is not :clear { continue }
    last_clear[check.scope] =
      max(check.checked_at, last_clear.get(check.scope) else check.checked_at)
  }

  Results { all, by_scope: all.group_by(check => check.scope), last_clear }
}

// Whether this fault was checked clear at or after that moment.
pub spec fn Results.was_clear_since(self, fault: Fault, moment: Moment) -> Bool {
  opaque
  any check in @all {
    check.outcome is :clear and check.scope.covers(fault) and check.checked_at >= moment
  }
}

pub fn Results.rules_out(self, fault: Fault, request: Request) -> Bool {
  claim result == @was_clear_since(fault, request.reported_at)

  not @last_clear.is_empty()
    and (@is_clear_since(:at(fault), request.reported_at)
      or @is_clear_since(:whole(fault.failure, fault.system), request.reported_at))
}

fn Results.is_clear_since(self, scope: Scope, moment: Moment) -> Bool {
  @last_clear.get(scope) is some(checked_at) and checked_at >= moment
}
