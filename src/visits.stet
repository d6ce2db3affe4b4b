// Turns the open requests into the desk's list of visits.
import ./inspections { Inspection, are_unrelated }
import ./layouts { Layout }
import ./requests { Repair, Request, Urgency, times_in }
import ./search { Group, times_among }

pub type Visit = alone(Request) | joint(Inspection)

pub spec fn Visit.requests(self) -> [Request] {
  match self {
    :alone(request) => [request]
    :joint(inspection) => inspection.open
  }
}

// The request that sets this visit's urgency and its place in the list.
pub fn Visit.lead(self) -> read Request {
  claim @requests().has(result)
  claim every request in @requests() { result.place_in_queue() <= request.place_in_queue() }

  match self {
    :alone(request) => request
    :joint(inspection) => inspection.open.min_by(request => request.place_in_queue())
      else panic("an inspection has an open request")
  }
}

pub fn Visit.urgency(self) -> Urgency {
  claim every request in @requests() { request.urgency.level <= result.level }

  @lead().urgency
}

pub spec fn times_listed(visits: [Visit], request: Request) -> Int {
  visits.sum(visit => times_in(visit.requests(), request))
}

// Whether nothing waits behind a less urgent visit.
pub spec fn is_by_urgency(visits: [Visit]) -> Bool {
  every later in 0..visits.size {
    every earlier in 0..later {
      every request in visits[later].requests() {
        request.urgency.level <= visits[earlier].urgency().level
      }
    }
  }
}

spec fn is_explained(visit: Visit, layouts: Map<Text, Layout>) -> Bool {
  match visit {
    :alone(_) => true
    :joint(inspection) => any _, layout in layouts { inspection.fits(layout) }
  }
}

spec fn cites_only(visit: Visit, repairs: [Repair]) -> Bool {
  if visit is :joint(inspection) {
    every repair in inspection.repairs { repairs.has(repair) }
  }
}

// Whether no request speaks for two of this visit's witnesses.
spec fn counts_each_call_once(visit: Visit) -> Bool {
  if visit is :joint(inspection) {
    evidence = inspection.open + inspection.repairs.map(repair => repair.request)
    every one in evidence {
      every other in evidence {
        if one.building == other.building and one.id == other.id {
          one.apartment == other.apartment
        }
      }
    }
  }
}

spec fn left_alone(visits: [Visit]) -> [Request] {
  visits.filter_map(visit => if visit is :alone(request) { some(request) } else { none })
}

// `layouts` is by building. A request is visited alone if its building isn't there.
pub fn plan(open: [Request], repairs: [Repair], layouts: Map<Text, Layout>) -> List<Visit> {
  // No request is lost, repeated or altered.
  claim every request: Request { times_listed(result, request) == times_in(open, request) }

  claim every visit in result { is_explained(visit, layouts) }

  // No witness is made up.
  claim every visit in result { cites_only(visit, repairs) }
  claim every visit in result { counts_each_call_once(visit) }

  // No request is visited alone if it could share an inspection with another that is, or with a
  // repair.
  claim every building, layout in layouts {
    if layout.building == building { are_unrelated(layout, left_alone(result), repairs) }
  }

  claim is_by_urgency(result)

  repairs_in = repairs.group_by(repair => repair.request.building)
  open_in = open.group_by(request => request.building)
  var visits = List<Visit>()
  for building, requests in open_in {
    invariant every visit in visits { cites_only(visit, repairs) }
    invariant every visit in visits { is_explained(visit, layouts) }
    invariant every r: Request {
      times_listed(visits, r) == if _rest.has(r.building) { 0 } else { times_in(open, r) }
    }

    invariant every r in left_alone(visits) {
      open_in.has(r.building) and not _rest.has(r.building)
    }

    invariant every name, layout in layouts {
      if layout.building == name { are_unrelated(layout, left_alone(visits), repairs) }
    }

    planned = match layouts.get(building) {
      some(layout) => plan_building(layout, requests, repairs_in.get(building) else [])
      none => each_alone(requests)
    }

    prove every r in left_alone(planned) { r.building == building } by {
      prove times_listed(planned, r) > 0
    }

    prove if layouts.get(building) is some(layout) and layout.building == building {
      are_unrelated(layout, left_alone(planned), repairs)
    }

    prove left_alone(visits + planned) == left_alone(visits) + left_alone(planned)
    visits.append(planned)
  }

  visits.sort_by(visit => visit.lead().place_in_queue())
  visits
}

fn each_alone(requests: [Request]) -> List<Visit> {
  claim every r: Request { times_listed(result, r) == times_in(requests, r) }
  claim left_alone(result) == requests

  requests.map(request => Visit.alone(request))
}

fn plan_building(layout: Layout, open: [Request], repairs: [Repair]) -> List<Visit> {
  claim every r: Request { times_listed(result, r) == times_in(open, r) }
  claim every visit in result {
    if visit is :joint(inspection) { inspection.fits(layout) }
  }

  claim every visit in result { cites_only(visit, repairs) }
  claim are_unrelated(layout, left_alone(result), repairs)

  found = search.find_groups(layout, open, repairs)
  var visits = each_alone(found.left_over)
  for at, group in found.groups {
    invariant left_alone(visits) == found.left_over
    invariant every r: Request {
      times_listed(visits, r) == times_in(found.left_over, r) + times_among(found.groups[..at], r)
    }

    visits.push(:joint(inspect(layout, group)))
  }

  visits
}

// The check still runs, since it works out the sources and the witnesses, but it's proved to pass.
fn inspect(layout: Layout, group: Group) -> Inspection {
  proved require group.keeps_rules(layout)
  claim result.open == group.open and result.repairs == group.repairs and result.fits(layout)

  Inspection.of(layout, group.open, group.repairs)
    else panic("the search proposed a group that breaks the rules")
}
