// Finds the results that a worker should know of before a visit.
import ./layouts { Layout }
import ./requests { Request }
import ./results { Result }

// Returns each result whose fault could cause any of these requests, whatever their dates, in the
// order that they were checked.
pub fn of(layout: Layout, open: [Request]) -> List<Result> {
  var relevant = List<Result>()
  for scope, results in layout.results.by_scope {
    if open.any(request => layout.could_come_from(scope, request)) { relevant.extend(results) }
  }

  relevant.sorted_by(result => result.place_in_time())
}
