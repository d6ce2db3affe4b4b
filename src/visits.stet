// Turns the open requests into the desk's list of visits.
part visit_rules, proofs/visits

import ./disputes { is_disputed }
import ./history
import ./inspections { Inspection, are_unrelated }
import ./known_faults { KnownFault, is_accounted_for }
import ./layouts { Layout, heeds_checks }
import ./requests { Repair, Request, Urgency, are_of_others, times_in }
import ./results { Result }
import ./search { Group, times_among }
import ./single_visits { SingleVisit }
import ./waits

pub type Visit = alone(SingleVisit) | joint(Inspection) | known(KnownFault)

// The claims use this and not `open`, so that a slip in that can't change them too.
pub spec fn Visit.requests(self) -> [Request] {
  match self {
    :alone(single) => single.open
    :joint(inspection) => inspection.open
    :known(fault) => fault.open
  }
}

pub fn Visit.open(self) -> [Request] {
  claim result == @requests()

  match self {
    :alone(single) => single.open
    :joint(inspection) => inspection.open
    :known(fault) => fault.open
  }
}

// The request that sets this visit's urgency and its place in the list.
pub fn Visit.lead(self) -> read Request {
  claim @requests().has(result)
  claim every request in @requests() { result.place_in_queue() <= request.place_in_queue() }

  @open().min_by(request => request.place_in_queue()) else panic("a visit has an open request")
}

pub fn Visit.urgency(self) -> Urgency {
  claim every request in @requests() { request.urgency.level <= result.level }

  @lead().urgency
}

// The results to list above its requests. A known fault's own result has a line already.
pub fn Visit.history(self, layout: Layout, since: Moment) -> List<Result> {
  var relevant = history.of(layout, @open(), since)
  if self is :known(fault) { relevant.retain(other => other != fault.found) }
  relevant
}

// `layouts` is by building. A request is visited alone if its building isn't there.
pub fn plan(
  open: [Request],
  repairs: [Repair],
  reopened: Set<requests.Call>,
  layouts: Map<Text, Layout>,
) -> List<Visit> {
  // No request is lost, repeated or altered.
  claim every request: Request { times_listed(result, request) == times_in(open, request) }

  claim every visit in result { is_explained(visit, reopened, layouts) }
  claim every visit in result { visit.heeds_results(reopened, layouts) }

  // No witness is made up.
  claim every visit in result { cites_only(visit, repairs) }
  claim every visit in result { counts_each_call_once(visit) }

  // No request is visited alone if it could share an inspection with another that is, or with a
  // repair that no found fault takes, unless the apartment of one of them is in dispute.
  claim every building, layout in layouts {
    if layout.building == building {
      misses_no_group(
        layout,
        left_alone(result).filter(request => not is_disputed(request, open, repairs)),
        repairs.filter(repair => not is_disputed(repair.request, open, repairs)),
        reopened,
        result,
      )
    }
  }

  // Nobody is sent to a request alone while an inspection is looking into its repair.
  claim if waits.are_right(open, repairs) { cites_no_lone_request(result) }

  // No apartment gets two single visits for one trouble, but a disputed request has one to itself.
  claim every visit in result { saves_trips(visit, left_alone(result), open, repairs) }

  claim is_by_urgency(result)

  disputed = disputes.find(open, repairs)
  undisputed_open = open.filter(request => not disputed.has(request))
  undisputed_repairs = repairs.filter(repair => not disputed.has(repair.request))
  var visits = plan_buildings(undisputed_open, undisputed_repairs, reopened, layouts)
  disputed_visits = each_alone(open.filter(request => disputed.has(request)))
  spec planned = visits
  spec held_back = disputed_visits
  visits.append(disputed_visits)
  visits.sort_by(visit => visit.lead().place_in_queue())

  proof lists_no_others(planned, undisputed_open)
  proof holding_back_keeps_rules(
    visits, planned, held_back, undisputed_repairs, open, repairs, reopened, layouts,
  )
  visits
}

fn plan_buildings(
  open: [Request],
  repairs: [Repair],
  reopened: Set<requests.Call>,
  layouts: Map<Text, Layout>,
) -> List<Visit> {
  claim every request: Request { times_listed(result, request) == times_in(open, request) }
  claim every visit in result { is_explained(visit, reopened, layouts) }
  claim every visit in result { visit.heeds_results(reopened, layouts) }
  claim every visit in result { cites_only(visit, repairs) }
  claim misses_none_anywhere(result, repairs, reopened, layouts)
  claim every visit in result { cites_none_of(visit, left_alone(result)) }
  claim every visit in result { has_every_repeat(visit, left_alone(result)) }

  repairs_in = repairs.group_by(repair => repair.request.building)
  open_in = open.group_by(request => request.building)
  var visits = List<Visit>()
  for building, requests in open_in {
    invariant every visit in visits { cites_only(visit, repairs) }
    invariant every visit in visits { is_explained(visit, reopened, layouts) }
    invariant every visit in visits { visit.heeds_results(reopened, layouts) }
    invariant every visit in visits { cites_none_of(visit, left_alone(visits)) }
    invariant every visit in visits { has_every_repeat(visit, left_alone(visits)) }
    invariant every visit in visits {
      if visit is :joint(inspection) {
        every repair in inspection.repairs { not _rest.has(repair.request.building) }
      }
    }

    invariant every r: Request {
      times_listed(visits, r) == if _rest.has(r.building) { 0 } else { times_in(open, r) }
    }

    invariant every r in left_alone(visits) {
      open_in.has(r.building) and not _rest.has(r.building)
    }

    invariant misses_none_anywhere(visits, repairs, reopened, layouts)

    repairs_here = repairs_in.get(building) else []
    planned = match layouts.get(building) {
      some(layout) => plan_building(layout, requests, repairs_here, reopened)
      none => share_visits(requests)
    }

    proof lists_no_others(planned, requests)
    proof explained_heed_results(planned, building, reopened, layouts)
    proof next_building_misses_none(
      visits, planned, building, repairs_here, repairs, reopened, layouts,
    )
    visits.append(planned)
  }

  visits
}

fn plan_building(
  layout: Layout,
  open: [Request],
  repairs: [Repair],
  reopened: Set<requests.Call>,
) -> List<Visit> {
  claim every r: Request { times_listed(result, r) == times_in(open, r) }
  claim every visit in result {
    if visit is :joint(inspection) { inspection.fits(layout) }
  }

  claim every visit in result {
    if visit is :known(fault) { fault.fits(layout, reopened) }
  }

  claim every visit in result { cites_only(visit, repairs) }
  claim misses_no_group(layout, left_alone(result), repairs, reopened, result)
  claim every visit in result { cites_none_of(visit, left_alone(result)) }
  claim every visit in result { has_every_repeat(visit, left_alone(result)) }

  division = known_faults.divide(layout, open, repairs, reopened)
  group_requests(layout, division.open, division.repairs) + each_known(division.known)
}

fn group_requests(layout: Layout, open: [Request], repairs: [Repair]) -> List<Visit> {
  claim every r: Request { times_listed(result, r) == times_in(open, r) }
  claim every visit in result {
    visit is not :known(_) and if visit is :joint(inspection) { inspection.fits(layout) }
  }

  claim every visit in result { cites_only(visit, repairs) }
  claim are_unrelated(layout, left_alone(result), repairs)
  claim every visit in result { cites_none_of(visit, left_alone(result)) }
  claim every visit in result { has_every_repeat(visit, left_alone(result)) }

  // Sharing single visits adds no inspection to those that the search found, and alters none.
  claim any search.find_groups(_, _, _) returned searched { groups_of(result) == searched.groups }

  found = search.find_groups(layout, open, repairs)
  var visits = share_visits(found.left_over)
  for at, group in found.groups {
    invariant groups_of(visits) == found.groups[..at]
    invariant every r: Request {
      times_listed(visits, r) == times_in(found.left_over, r) + times_among(found.groups[..at], r)
    }

    visits.push(:joint(inspect(layout, group)))
  }

  visits
}

fn each_alone(requests: [Request]) -> List<Visit> {
  claim every r: Request { times_listed(result, r) == times_in(requests, r) }
  claim left_alone(result) == requests
  claim every visit in result {
    visit is :alone(single) and single.open.size == 1 and requests.has(single.open[0])
  }

  requests.map(request => Visit.alone(SingleVisit.of(request)))
}

fn share_visits(requests: [Request]) -> List<Visit> {
  claim every r: Request { times_listed(result, r) == times_in(requests, r) }
  claim every r in left_alone(result) { requests.has(r) }
  claim every visit in result { visit is :alone(_) and has_every_repeat(visit, requests) }

  single_visits.share(requests).map(single => Visit.alone(single))
}

fn each_known(faults: [KnownFault]) -> List<Visit> {
  claim every r: Request {
    times_listed(result, r) == known_faults.times_known(faults, r)
  }

  claim left_alone(result).is_empty()
  claim every visit in result { visit is :known(fault) and faults.has(fault) }
  claim every fault in faults { result.has(:known(fault)) }

  faults.map(fault => Visit.known(fault))
}

// The check still runs, since it works out the sources and the witnesses, but it's proved to pass.
fn inspect(layout: Layout, group: Group) -> Inspection {
  proved require group.keeps_rules(layout)
  claim result.open == group.open and result.repairs == group.repairs and result.fits(layout)

  Inspection.of(layout, group.open, group.repairs)
    else panic("the search proposed a group that breaks the rules")
}
