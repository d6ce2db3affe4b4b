// Finds the results that a worker should know of before a visit.
import ./layouts { Layout }
import ./requests { Request }
import ./results { Result }

// Whether this result's fault could cause any of these requests, whatever their dates.
spec fn is_relevant(layout: Layout, check: Result, open: [Request]) -> Bool {
  layout.results.all.has(check)
    and any request in open { layout.could_come_from(check.scope, request) }
}

// Returns them in the order that they were checked.
pub fn of(layout: Layout, open: [Request]) -> List<Result> {
  claim every check: Result { result.has(check) == is_relevant(layout, check, open) }

  var relevant = List<Result>()
  for scope, results in layout.results.by_scope {
    invariant every check: Result {
      relevant.has(check) == (not _rest.has(check.scope) and is_relevant(layout, check, open))
    }

    if open.any(request => layout.could_come_from(scope, request)) { relevant.extend(results) }
  }

  relevant.sorted_by(check => check.place_in_time())
}
