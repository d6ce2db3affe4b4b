// Turns the open requests into the desk's list of visits.
import ./inspections { Inspection }
import ./layouts { Layout }
import ./requests { Repair, Request, Urgency }
import ./search

pub type Visit = alone(Request) | joint(Inspection)

pub spec fn Visit.requests(self) -> [Request] {
  match self {
    :alone(request) => [request]
    :joint(inspection) => inspection.open
  }
}

// The request that sets this visit's urgency and its place in the list.
pub fn Visit.lead(self) -> read Request {
  claim @requests().has(result)
  claim every request in @requests() { result.place_in_queue() <= request.place_in_queue() }

  match self {
    :alone(request) => request
    :joint(inspection) => inspection.open.min_by(request => request.place_in_queue())
      else panic("an inspection has an open request")
  }
}

pub fn Visit.urgency(self) -> Urgency {
  claim every request in @requests() { request.urgency.level <= result.level }

  @lead().urgency
}

spec fn times_in(requests: [Request], request: Request) -> Int {
  requests.count(other => other == request)
}

spec fn times_among(groups: [List<Request>], request: Request) -> Int {
  groups.sum(group => times_in(group, request))
}

spec fn times_listed(visits: [Visit], request: Request) -> Int {
  visits.sum(visit => times_in(visit.requests(), request))
}

spec fn is_explained(visit: Visit, layouts: Map<Text, Layout>) -> Bool {
  match visit {
    :alone(_) => true
    :joint(inspection) => any _, layout in layouts { inspection.fits(layout) }
  }
}

// `layouts` is by building. A request is visited alone if its building isn't there.
pub fn plan(open: [Request], repairs: [Repair], layouts: Map<Text, Layout>) -> List<Visit> {
  // No request is lost, repeated or altered.
  claim every request: Request { times_listed(result, request) == times_in(open, request) }

  claim every visit in result { is_explained(visit, layouts) }

  // Nothing waits behind a less urgent visit.
  claim every later in 0..result.size {
    every earlier in 0..later {
      every request in result[later].requests() {
        request.urgency.level <= result[earlier].urgency().level
      }
    }
  }

  proposals = propose(open, repairs, layouts)
  (members, left_over) = divide(open.sorted_by(request => request.place_in_time()), proposals)
  var visits = List<Visit>()
  for at, request in left_over {
    invariant every visit in visits { is_explained(visit, layouts) }
    invariant every r: Request { times_listed(visits, r) == times_in(left_over[..at], r) }

    visits.push(:alone(request))
  }

  for at, requests in members {
    invariant every visit in visits { is_explained(visit, layouts) }
    invariant every r: Request {
      times_listed(visits, r) == times_in(left_over, r) + times_among(members[..at], r)
    }

    group = proposals.groups[at]
    inspection = Inspection.of(layouts[group.building], requests, group.repairs)
      else panic("the search proposed a group that breaks the rules")
    visits.push(:joint(inspection))
  }

  visits.sort_by(visit => visit.lead().place_in_queue())
  visits
}

// Returns the requests of each proposed group, and those that are in none.
fn divide(open: [Request], proposals: Proposals) -> (List<List<Request>>, List<Request>) {
  claim every r: Request {
    times_among(result.0, r) + times_in(result.1, r) == times_in(open, r)
  }

  var members = List.filled(proposals.groups.size, List<Request>()), left_over = List<Request>()
  for at, request in open {
    invariant every r: Request {
      times_among(members, r) + times_in(left_over, r) == times_in(open[..at], r)
    }

    match proposals.group_of.get(request) {
      some(group) => members[group].push(request)
      none => left_over.push(request)
    }
  }

  (members, left_over)
}

// The search only labels requests, so a mistake in it can't lose one.
data Proposals { groups: List<Proposal> = [], group_of: Map<Request, Size> = Map() }
data Proposal { building: Text, repairs: List<Repair> }

fn propose(open: [Request], repairs: [Repair], layouts: Map<Text, Layout>) -> Proposals {
  repairs_in = repairs.group_by(repair => repair.request.building)
  var proposals = Proposals {}
  for building, requests in open.group_by(request => request.building) {
    layout = layouts.get(building) else continue
    for group in search.find_groups(layout, requests, repairs_in.get(building) else []) {
      for request in group.open { proposals.group_of[request] = proposals.groups.size }
      proposals.groups.push(Proposal { building, repairs: group.repairs })
    }
  }

  proposals
}
