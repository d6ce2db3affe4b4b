// What it takes for requests to share an inspection. Only this module can make one.
import ./layouts { Fault, Layout }
import ./requests { Repair, Request, are_close }

pub type Inspection {
  pub readonly open: List<Request>,    // oldest first
  pub readonly repairs: List<Repair>,  // of requests that the same fault could have caused
  pub readonly sources: List<Fault>,   // the likeliest first
  pub readonly witnesses: Set<Text>,   // apartments
}
  claim @open.size > 0 and @sources.size > 0
  // The witnesses are the apartments that called, and there are at least two.
  claim @witnesses.size >= 2
  claim every request in @open { @witnesses.has(request.apartment) }
  claim every repair in @repairs { @witnesses.has(repair.request.apartment) }
  claim every apartment in @witnesses {
    (any request in @open { request.apartment == apartment })
      or (any repair in @repairs { repair.request.apartment == apartment })
  }
  // There's no long silence between the open requests, and each repair is close to one of them.
  claim is_unbroken(@open)
  claim every repair in @repairs {
    any request in @open { are_close(repair.request, request) }
  }

pub spec fn is_unbroken(open: [Request]) -> Bool {
  every later in 1..open.size {
    any earlier in 0..later { are_close(open[later], open[earlier]) }
  }
}

// It looks from the end, since a report is usually close to the one before it.
fn is_near_any(request: Request, open: [Request]) -> Bool {
  claim result == any other in open { are_close(request, other) }

  open.find_last_where(other => request.is_near(other)) is not none
}

pub spec fn is_cause(layout: Layout, fault: Fault, open: [Request], repairs: [Repair]) -> Bool {
  layout.explains(fault, open)
    and every repair in repairs { layout.could_cause(fault, repair.request) }
}

// Whether each of the sources could, by itself, have caused everything in the inspection.
pub spec fn Inspection.fits(self, layout: Layout) -> Bool {
  every fault in @sources { is_cause(layout, fault, @open, @repairs) }
}

// Whether these may share an inspection, given a fault that could cause them all: they're close
// enough in time, and they aren't all from one apartment.
pub spec fn is_enough_evidence(open: [Request], repairs: [Repair]) -> Bool {
  first = open.first() else return false
  is_unbroken(open)
    and (every repair in repairs {
      any request in open { are_close(repair.request, request) }
    })
    and ((any request in open { request.apartment != first.apartment })
      or (any repair in repairs { repair.request.apartment != first.apartment }))
}

// Whether these are from different apartments, and one fault could have caused both.
pub spec fn are_witnesses(layout: Layout, fault: Fault, one: Request, other: Request) -> Bool {
  one.apartment != other.apartment
    and layout.could_cause(fault, one)
    and layout.could_cause(fault, other)
}

// Whether none of these requests could share an inspection with another of them, or with a repair.
pub spec fn are_unrelated(layout: Layout, open: [Request], repairs: [Repair]) -> Bool {
  every fault: Fault {
    every one in open {
      (every other in open {
        not (are_witnesses(layout, fault, one, other) and are_close(one, other))
      })
        and every repair in repairs {
          not (are_witnesses(layout, fault, one, repair.request) and are_close(repair.request, one))
        }
    }
  }
}

// Returns none unless these requests may share an inspection. `open` is oldest first.
pub fn Inspection.of(layout: Layout, open: [Request], repairs: [Repair]) -> Inspection? {
  claim if result is some(inspection) {
    inspection.open == open and inspection.repairs == repairs and inspection.fits(layout)
  }

  // Nothing that keeps the rules is refused, and no fault that fits is left out of the sources.
  claim every fault: Fault {
    if is_cause(layout, fault, open, repairs) and is_enough_evidence(open, repairs) {
      result is some(inspection) and inspection.sources.has(layout.as_listed(fault))
    }
  }

  if open.is_empty() or not repairs.all(repair => is_near_any(repair.request, open)) { return none }
  for i in 1..open.size {
    if not is_near_any(open[i], open[..i]) { return none }
  }

  requests = open + repairs.map(repair => repair.request)
  witnesses = Set.of(requests.map(request => request.apartment))
  sources = layout.likely_sources(requests)
  prove every fault: Fault {
    if is_cause(layout, fault, open, repairs) { sources.has(layout.as_listed(fault)) }
  }

  if witnesses.size < 2 or sources.is_empty() { return none }
  Inspection { open, repairs, sources, witnesses }
}
