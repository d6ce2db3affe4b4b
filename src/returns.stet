// Notices complaints that came back after a repair.
import ./layouts { Fault, Layout }
import ./requests { Repair, Request, have_same_trouble }
import ./single_visits { SingleVisit }

// For each open request that came back, the repairs that didn't last, oldest first.
pub type Returns = Map<Request, List<Repair>>

fn is_return(request: Request, repair: Repair) -> Bool {
  claim result == did_not_last(repair, request)

  if repair.is_reopened and repair.request == request { return true }
  request.building == repair.request.building
    and request.apartment == repair.request.apartment
    and repair.repaired_at <= request.reported_at
    and request.topic() is some(topic)
    and repair.request.topic() == topic
}

// The rule in README.md, written without `is_return` or the table of symptoms.
spec fn did_not_last(repair: Repair, request: Request) -> Bool {
  opaque
  mended = repair.request
  is_reported_again = have_same_trouble(request, mended)
    and mended.building == request.building
    and mended.apartment == request.apartment
    and repair.repaired_at <= request.reported_at
  is_reported_again or (repair.is_reopened and mended == request)
}

pub spec fn came_back(request: Request, repairs: [Repair]) -> Bool {
  any repair in repairs { did_not_last(repair, request) }
}

// Whether `named` has every repair that didn't last, and blames no other.
spec fn are_failed_repairs(named: [Repair], request: Request, repairs: [Repair]) -> Bool {
  (every repair in named { repairs.has(repair) and did_not_last(repair, request) })
    and every repair in repairs {
      if did_not_last(repair, request) { named.has(repair) }
    }
}

pub fn find(open: [Request], repairs: [Repair]) -> Returns {
  claim every request in open { result.has(request) == came_back(request, repairs) }
  claim every request, named in result { are_failed_repairs(named, request, repairs) }

  repairs_at = repairs.group_by(
    repair => (repair.request.building, repair.request.apartment, repair.request.topic())
  )
  var found: Returns = Map()
  for at, request in open {
    invariant every done in open[..at] {
      if came_back(done, repairs) { found.has(done) }
    }

    invariant every key, _ in found { came_back(key, repairs) }

    nearby = repairs_at.get((request.building, request.apartment, request.topic())) else continue
    failed = nearby.filter(repair => is_return(request, repair))
    prove every repair in repairs {
      if did_not_last(repair, request) { nearby.has(repair) }
    }

    prove every repair: Repair {
      failed.has(repair) == (repairs.has(repair) and did_not_last(repair, request))
    }

    if failed.is_empty() { continue }

    found[request] = failed.sorted_by(repair => (repair.repaired_at, repair.request.id[..]))
  }

  found
}

// The shared faults that a repair may have missed, the likeliest first.
pub fn faults_to_rule_out(layout: Layout, single: SingleVisit, return_of: Returns) -> List<Fault> {
  // Nobody is told to rule out a fault that was checked clear since any of the visit's reports.
  claim every fault in result {
    every request in single.open {
      not layout.results.was_clear_since(fault, request.reported_at)
    }
  }

  latest = single.open.last_where(request => return_of.has(request)) else return []

  // A check may have come between two calls, and nobody is sent to repeat it (rule 10 in NOTES.md).
  oldest = single.open[0]
  layout.likely_sources([latest]).filter(fault => not layout.results.rules_out(fault, oldest))
}
