// The terms that the claims on `plan` are stated in.
part of visits

// ## Every request is listed, the most urgent first

pub spec fn times_listed(visits: [Visit], request: Request) -> Int {
  visits.sum(visit => times_in(visit.requests(), request))
}

// Whether nothing waits behind a less urgent visit.
pub spec fn is_by_urgency(visits: [Visit]) -> Bool {
  every later in 0..visits.size {
    every earlier in 0..later {
      every request in visits[later].requests() {
        request.urgency.level <= visits[earlier].urgency().level
      }
    }
  }
}

// ## Requests that share a visit belong together

spec fn is_explained(
  visit: Visit,
  reopened: Set<requests.Call>,
  layouts: Map<Text, Layout>,
) -> Bool {
  match visit {
    :alone(_) => true
    :joint(inspection) => any _, layout in layouts { inspection.fits(layout) }
    :known(fault) => any _, layout in layouts { fault.fits(layout, reopened) }
  }
}

// Whether nobody is told to look for a fault that was checked clear since one of these requests was
// reported, or to make good after a mend that didn't put a stop to one.
pub spec fn Visit.heeds_results(
  self,
  reopened: Set<requests.Call>,
  layouts: Map<Text, Layout>,
) -> Bool {
  opaque
  match self {
    :alone(_) => true
    :joint(inspection) => (every request in inspection.open {
      heeds_checks(inspection.sources, request, layouts)
    })
      and every repair in inspection.repairs {
        heeds_checks(inspection.sources, repair.request, layouts)
      }
    :known(fault) => if fault.found.outcome is :mended(mended_at) {
      every request in fault.open {
        request.reported_at <= mended_at and not reopened.has(request.call())
      }
    }
  }
}

spec fn cites_only(visit: Visit, repairs: [Repair]) -> Bool {
  if visit is :joint(inspection) {
    every repair in inspection.repairs { repairs.has(repair) }
  }
}

// Whether no request speaks for two of this visit's witnesses.
spec fn counts_each_call_once(visit: Visit) -> Bool {
  if visit is :joint(inspection) {
    evidence = inspection.open + inspection.repairs.map(repair => repair.request)
    every one in evidence {
      every other in evidence {
        if one.building == other.building and one.id == other.id {
          one.apartment == other.apartment
        }
      }
    }
  }
}

// ## No trip is wasted

spec fn left_alone(visits: [Visit]) -> [Request] {
  visits.flat_map(visit => if visit is :alone(single) { single.open } else { [] })
}

spec fn is_at_known_fault(call: requests.Call, visits: [Visit]) -> Bool {
  any visit in visits { visit is :known(fault) and fault.has_call(call) }
}

spec fn is_taken(
  layout: Layout,
  repair: Repair,
  reopened: Set<requests.Call>,
  visits: [Visit],
) -> Bool {
  is_accounted_for(layout, repair.request, reopened)
    or is_at_known_fault(repair.request.call(), visits)
}

// Whether none of `alone` could share an inspection with another of them, or with a repair that no
// found fault takes.
spec fn misses_no_group(
  layout: Layout,
  alone: [Request],
  repairs: [Repair],
  reopened: Set<requests.Call>,
  visits: [Visit],
) -> Bool {
  opaque
  are_unrelated(
    layout,
    alone,
    repairs.filter(repair => not is_taken(layout, repair, reopened, visits)),
  )
}

spec fn has_every_repeat(visit: Visit, alone: [Request]) -> Bool {
  if visit is :alone(single) { single.has_every_repeat(alone) }
}

spec fn saves_trips(visit: Visit, alone: [Request], open: [Request], repairs: [Repair]) -> Bool {
  opaque
  if any request in visit.requests() { is_disputed(request, open, repairs) } {
    visit is :alone(single) and single.open.size == 1
  } else {
    has_every_repeat(visit, alone.filter(request => not is_disputed(request, open, repairs)))
  }
}

spec fn Visit.cites_repair_of(self, request: Request) -> Bool {
  self is :joint(inspection)
    and any repair in inspection.repairs { repair.request.call() == request.call() }
}

spec fn cites_no_lone_request(visits: [Visit]) -> Bool {
  opaque
  every request in left_alone(visits) {
    every visit in visits { not visit.cites_repair_of(request) }
  }
}
