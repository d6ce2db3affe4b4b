// Gives each fault that was found its requests, before any inspection is formed.
import ./layouts { Layout }
import ./requests { Call, Repair, Request }
import ./results { Result }

// How long before its check a fault is taken to have begun.
const lead_time: Duration = 24h * 30

pub type KnownFault {
  pub readonly found: Result,
  pub readonly open: List<Request>,  // oldest first
}
  claim @open.size > 0

// The known faults that have open requests, and what no found fault took.
pub data Division { known: List<KnownFault>, open: List<Request>, repairs: List<Repair> }

pub fn divide(layout: Layout, open: [Request], repairs: [Repair], reopened: Set<Call>) -> Division {
  faults =
    layout.results.found.sorted_by(found => (found.outcome is :mended(_), found.place_in_time()))
  var known = List<KnownFault>(), left = open.sorted_by(request => request.place_in_time())
  for found in faults {
    fitting = left.filter(request => fits(layout, found, request, reopened))
    start = earliest_taken(fitting, found.checked_at - lead_time)
    taken = fitting.filter(request => request.reported_at >= start)
    if taken.is_empty() { continue }

    left.retain(
      request => request.reported_at < start or not fits(layout, found, request, reopened)
    )
    known.push(KnownFault { found, open: taken })
  }

  // A repair goes with its open request, which may be older than the repairs that the fault takes.
  taken_calls = Set.of(known.flat_map(fault => fault.open.map(request => request.call())))
  free = repairs.filter(repair => {
    not taken_calls.has(repair.request.call()) and not faults.any(found => {
      repair.request.reported_at >= found.checked_at - lead_time
        and fits(layout, found, repair.request, reopened)
    })
  })

  Division { known, open: left, repairs: free }
}

// Whether this fault may take the request, if that isn't too old. No clear check counts against it.
fn fits(layout: Layout, found: Result, request: Request, reopened: Set<Call>) -> Bool {
  :mended(mended_at) = found.outcome else return layout.could_come_from(found.scope, request)
  request.reported_at <= mended_at
    and layout.could_come_from(found.scope, request)
    and not reopened.has(request.call())
}

// Moves `start` back over the older requests that run on into the first one from then on. `open` is
// oldest first.
fn earliest_taken(open: [Request], start: Moment) -> Moment {
  var first: Size = 0, latest: Size = 0  // the run's first request, and the wait that ends last
  for at, request in open {
    if not request.is_near(open[latest]) { first = at }
    if request.reported_at >= start { return min(open[first].reported_at, start) }
    if request.waited_until > open[latest].waited_until { latest = at }
  }

  start
}
