// Gives each fault that was found its requests, before any inspection is formed.
import ./layouts { Layout }
import ./requests { Call, Repair, Request, times_in }
import ./results { Result }

// How long before its check a fault is taken to have begun.
const lead_time: Duration = 24h * 30

pub type KnownFault {
  pub readonly found: Result,
  pub readonly open: List<Request>,  // oldest first
}
  claim @open.size > 0

pub spec fn KnownFault.has_call(self, call: Call) -> Bool {
  any request in @open { request.call() == call }
}

// Whether this result's fault was found, could cause the request, and isn't known to have been
// mended before it.
spec fn may_take(layout: Layout, found: Result, request: Request, reopened: Set<Call>) -> Bool {
  layout.could_come_from(found.scope, request) and match found.outcome {
    :clear => false
    :found => true
    :mended(mended_at) => request.reported_at <= mended_at and not reopened.has(request.call())
  }
}

pub spec fn KnownFault.fits(self, layout: Layout, reopened: Set<Call>) -> Bool {
  opaque
  layout.results.all.has(@found)
    and every request in @open { may_take(layout, @found, request, reopened) }
}

// Whether the request is recent enough for some found fault to take it. This has its own number, so
// that a slip in `lead_time` can't change it too.
pub spec fn is_accounted_for(layout: Layout, request: Request, reopened: Set<Call>) -> Bool {
  opaque
  any found in layout.results.all {
    may_take(layout, found, request, reopened)
      and found.checked_at.micros() - request.reported_at.micros() <= 30 * 86_400_000_000
  }
}

pub spec fn times_known(known: [KnownFault], request: Request) -> Int {
  known.sum(fault => times_in(fault.open, request))
}

// The known faults that have open requests, and what no found fault took.
pub data Division { known: List<KnownFault>, open: List<Request>, repairs: List<Repair> }

pub fn divide(layout: Layout, open: [Request], repairs: [Repair], reopened: Set<Call>) -> Division {
  claim every r: Request {
    times_known(result.known, r) + times_in(result.open, r) == times_in(open, r)
  }

  claim every fault in result.known { fault.fits(layout, reopened) }
  claim every request in result.open { not is_accounted_for(layout, request, reopened) }
  claim every repair: Repair {
    result.repairs.has(repair)
      == (repairs.has(repair)
        and not is_accounted_for(layout, repair.request, reopened)
        and not any fault in result.known { fault.has_call(repair.request.call()) })
  }

  faults = layout.results.all
    .filter(check => check.outcome is not :clear)
    .sorted_by(found => (found.outcome is :mended(_), found.place_in_time()))
  var known = List<KnownFault>(), left = open.sorted_by(request => request.place_in_time())
  for at, found in faults {
    invariant every r: Request {
      times_known(known, r) + times_in(left, r) == times_in(open, r)
    }

    invariant every done in faults[..at] {
      every request in left {
        request.reported_at < done.checked_at - lead_time
          or not may_take(layout, done, request, reopened)
      }
    }

    fitting = left.filter(request => is_eligible(layout, found, request, reopened))
    start = earliest_taken(fitting, found.checked_at - lead_time)
    taken = fitting.filter(request => request.reported_at >= start)
    if taken.is_empty() { continue }

    left.retain(
      request => request.reported_at < start or not is_eligible(layout, found, request, reopened)
    )
    known.push(KnownFault { found, open: taken })
  }

  // A repair goes with its open request, which may be older than the repairs that the fault takes.
  taken_calls = calls_of(known)
  free = repairs.filter(repair => {
    not taken_calls.has(repair.request.call()) and not faults.any(found => {
      repair.request.reported_at >= found.checked_at - lead_time
        and is_eligible(layout, found, repair.request, reopened)
    })
  })

  Division { known, open: left, repairs: free }
}

fn calls_of(known: [KnownFault]) -> Set<Call> {
  claim every call: Call {
    result.has(call) == any fault in known { fault.has_call(call) }
  }

  var calls = Set<Call>()
  for at, fault in known {
    invariant every call: Call {
      calls.has(call) == any done in known[..at] { done.has_call(call) }
    }

    calls.extend(fault.open.map(request => request.call()))
  }

  calls
}

// Whether this fault may take the request, if that isn't too old. No clear check counts against it.
fn is_eligible(layout: Layout, found: Result, request: Request, reopened: Set<Call>) -> Bool {
  claim if found.outcome is not :clear { result == may_take(layout, found, request, reopened) }

  :mended(mended_at) = found.outcome else return layout.could_come_from(found.scope, request)
  request.reported_at <= mended_at
    and layout.could_come_from(found.scope, request)
    and not reopened.has(request.call())
}

// Moves `start` back over the older requests that run on into the first one from then on. `open` is
// oldest first.
fn earliest_taken(open: [Request], start: Moment) -> Moment {
  claim result <= start

  var first: Size = 0, latest: Size = 0  // the run's first request, and the wait that ends last
  for at, request in open {
    if not request.is_near(open[latest]) { first = at }
    if request.reported_at >= start { return min(open[first].reported_at, start) }
    if request.waited_until > open[latest].waited_until { latest = at }
  }

  start
}
