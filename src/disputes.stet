// Finds the requests that the desk has put in more than one apartment, as it does when an address
// is corrected between two pages. There's no telling which is right, so none can be a witness.
import ./requests { Repair, Request }

spec fn contradicts(one: Request, other: Request) -> Bool {
  one.building == other.building and one.id == other.id and one.apartment != other.apartment
}

pub spec fn is_disputed(request: Request, open: [Request], repairs: [Repair]) -> Bool {
  (any other in open { contradicts(request, other) })
    or any repair in repairs { contradicts(request, repair.request) }
}

// Returns every version of each such request, whether it's open or repaired.
pub fn find(open: [Request], repairs: [Repair]) -> Set<Request> {
  claim every request in open { result.has(request) == is_disputed(request, open, repairs) }
  claim every repair in repairs {
    result.has(repair.request) == is_disputed(repair.request, open, repairs)
  }

  contradicted(open + repairs.map(repair => repair.request))
}

fn contradicted(requests: [Request]) -> Set<Request> {
  claim every one in requests {
    result.has(one) == any other in requests { contradicts(one, other) }
  }

  versions = requests.group_by(request => (request.building, request.id))
  var found = Set<Request>()
  for at, one in requests {
    invariant every done in requests[..at] {
      if any other in requests { contradicts(done, other) } { found.has(done) }
    }

    invariant every done in found {
      any other in requests { contradicts(done, other) }
    }

    if versions[(one.building, one.id)].any(other => other.apartment != one.apartment) {
      found.add(one)
    }
  }

  found
}
