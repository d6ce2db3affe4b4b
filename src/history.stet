// Finds the results that a worker should know of before a visit.
import ./layouts { Layout }
import ./requests { Request }
import ./results { Result }

// Whether it was clear or mended before both `since` and the report.
spec fn is_stale(check: Result, request: Request, since: Moment) -> Bool {
  match check.outcome {
    :clear => check.checked_at < since and check.checked_at < request.reported_at
    :found => false
    :mended(mended_at) => mended_at < since and mended_at < request.reported_at
  }
}

// Whether this result's fault could cause one of these requests, and isn't stale for that one.
spec fn is_relevant(layout: Layout, check: Result, open: [Request], since: Moment) -> Bool {
  opaque
  layout.results.all.has(check) and any request in open {
    layout.could_come_from(check.scope, request) and not is_stale(check, request, since)
  }
}

// Returns them in the order that they were checked.
pub fn of(layout: Layout, open: [Request], since: Moment) -> List<Result> {
  claim every check: Result { result.has(check) == is_relevant(layout, check, open, since) }

  if layout.results.all.is_empty() { return [] }
  oldest_first = open.sorted_by(request => request.reported_at)
  var relevant = List<Result>()
  for scope, results in layout.results.by_scope {
    invariant every check: Result {
      relevant.has(check)
        == (not _rest.has(check.scope) and is_relevant(layout, check, open, since))
    }

    oldest =
      oldest_first.first_where(request => layout.could_come_from(scope, request)) else continue
    prove every request in open {
      if layout.could_come_from(scope, request) { oldest.reported_at <= request.reported_at }
    }

    start = min(since, oldest.reported_at)
    recent = results.filter(check => not check.outcome.is_over_before(start, check.checked_at))
    prove every check: Result {
      if check.scope == scope and is_relevant(layout, check, open, since) { recent.has(check) }
    } by {
      prove results.has(check)
    }

    relevant.append(recent)
  }

  relevant.sorted_by(check => check.place_in_time())
}
