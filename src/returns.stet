// Notices complaints that came back after a repair.
import ./layouts { Fault, Layout }
import ./requests { Repair, Request }

pub data Return {
  repairs: List<Repair>,  // the ones that didn't last, oldest first
  sources: List<Fault>,   // shared faults that could cause it, the likeliest first
}

// A ceiling that was patched and comes back as a damp wall is the same trouble.
fn is_return(request: Request, repair: Repair) -> Bool {
  request.building == repair.request.building
    and request.apartment == repair.request.apartment
    and request.symptom.trouble is not none
    and request.symptom.trouble == repair.request.symptom.trouble
    and repair.repaired_at <= request.reported_at
}

spec fn came_back(request: Request, repairs: [Repair]) -> Bool {
  any repair in repairs { is_return(request, repair) }
}

// Returns an entry for each open request that came back. `layouts` is by building.
pub fn find(
  open: [Request],
  repairs: [Repair],
  layouts: Map<Text, Layout>,
) -> Map<Request, Return> {
  claim every request in open { result.has(request) == came_back(request, repairs) }

  repairs_at = repairs.group_by(repair => (repair.request.building, repair.request.apartment))
  var found = Map<Request, Return>()
  for at, request in open {
    invariant every done in open[..at] {
      if came_back(done, repairs) { found.has(done) }
    }

    invariant every key, _ in found { came_back(key, repairs) }

    nearby = repairs_at.get((request.building, request.apartment)) else continue
    failed = nearby.filter(repair => is_return(request, repair))
    if failed.is_empty() { continue }

    found[request] = Return {
      repairs: failed.sorted_by(repair => (repair.repaired_at, repair.request.id[..])),
      sources: layouts.get(request.building)?.likely_sources([request]) else [],
    }
  }

  found
}
