// Turns the open requests into the desk's list of visits.
import ./disputes { is_disputed }
import ./history
import ./inspections { Inspection, are_unrelated }
import ./known_faults { KnownFault, is_accounted_for }
import ./layouts { Layout, heeds_checks }
import ./requests { Repair, Request, Urgency, are_of_others, times_in }
import ./results { Result }
import ./search { Group, times_among }
import ./single_visits { SingleVisit }
import ./waits

pub type Visit = alone(SingleVisit) | joint(Inspection) | known(KnownFault)

// The claims use this and not `open`, so that a slip in that can't change them too.
pub spec fn Visit.requests(self) -> [Request] {
  match self {
    :alone(single) => single.open
    :joint(inspection) => inspection.open
    :known(fault) => fault.open
  }
}

pub fn Visit.open(self) -> [Request] {
  claim result == @requests()

  match self {
    :alone(single) => single.open
    :joint(inspection) => inspection.open
    :known(fault) => fault.open
  }
}

// The request that sets this visit's urgency and its place in the list.
pub fn Visit.lead(self) -> read Request {
  claim @requests().has(result)
  claim every request in @requests() { result.place_in_queue() <= request.place_in_queue() }

  @open().min_by(request => request.place_in_queue()) else panic("a visit has an open request")
}

pub fn Visit.urgency(self) -> Urgency {
  claim every request in @requests() { request.urgency.level <= result.level }

  @lead().urgency
}

// The results to list above its requests. A known fault's own result has a line already.
pub fn Visit.history(self, layout: Layout, since: Moment) -> List<Result> {
  var relevant = history.of(layout, @open(), since)
  if self is :known(fault) { relevant.retain(other => other != fault.found) }
  relevant
}

pub spec fn times_listed(visits: [Visit], request: Request) -> Int {
  visits.sum(visit => times_in(visit.requests(), request))
}

// Whether nothing waits behind a less urgent visit.
pub spec fn is_by_urgency(visits: [Visit]) -> Bool {
  every later in 0..visits.size {
    every earlier in 0..later {
      every request in visits[later].requests() {
        request.urgency.level <= visits[earlier].urgency().level
      }
    }
  }
}

spec fn is_explained(
  visit: Visit,
  reopened: Set<requests.Call>,
  layouts: Map<Text, Layout>,
) -> Bool {
  match visit {
    :alone(_) => true
    :joint(inspection) => any _, layout in layouts { inspection.fits(layout) }
    :known(fault) => any _, layout in layouts { fault.fits(layout, reopened) }
  }
}

// Whether nobody is told to look for a fault that was checked clear since one of these requests was
// reported, or to make good after a mend that didn't put a stop to one.
pub spec fn Visit.heeds_results(
  self,
  reopened: Set<requests.Call>,
  layouts: Map<Text, Layout>,
) -> Bool {
  opaque
  match self {
    :alone(_) => true
    :joint(inspection) => (every request in inspection.open {
      heeds_checks(inspection.sources, request, layouts)
    })
      and every repair in inspection.repairs {
        heeds_checks(inspection.sources, repair.request, layouts)
      }
    :known(fault) => if fault.found.outcome is :mended(mended_at) {
      every request in fault.open {
        request.reported_at <= mended_at and not reopened.has(request.call())
      }
    }
  }
}

spec fn is_at_known_fault(call: requests.Call, visits: [Visit]) -> Bool {
  any visit in visits { visit is :known(fault) and fault.has_call(call) }
}

spec fn is_taken(
  layout: Layout,
  repair: Repair,
  reopened: Set<requests.Call>,
  visits: [Visit],
) -> Bool {
  is_accounted_for(layout, repair.request, reopened)
    or is_at_known_fault(repair.request.call(), visits)
}

// Whether none of `alone` could share an inspection with another of them, or with a repair that no
// found fault takes.
spec fn misses_no_group(
  layout: Layout,
  alone: [Request],
  repairs: [Repair],
  reopened: Set<requests.Call>,
  visits: [Visit],
) -> Bool {
  opaque
  are_unrelated(
    layout,
    alone,
    repairs.filter(repair => not is_taken(layout, repair, reopened, visits)),
  )
}

proof fn still_misses_none(
  layout: Layout,
  reopened: Set<requests.Call>,
  alone: [Request],
  repairs: [Repair],
  visits: [Visit],
  new_alone: [Request],
  new_repairs: [Repair],
  new_visits: [Visit],
) {
  require misses_no_group(layout, alone, repairs, reopened, visits)
  require every r in new_alone { r.building != layout.building or alone.has(r) }
  require every r in new_repairs { r.request.building != layout.building or repairs.has(r) }
  require every visit in visits { new_visits.has(visit) }
  claim misses_no_group(layout, new_alone, new_repairs, reopened, new_visits)

  prove every repair in repairs {
    if is_taken(layout, repair, reopened, visits) { is_taken(layout, repair, reopened, new_visits) }
  }
}

proof fn explained_heeds_results(
  visit: Visit,
  building: Text,
  reopened: Set<requests.Call>,
  layouts: Map<Text, Layout>,
) {
  require every r in visit.requests() { r.building == building }
  require if visit is :joint(inspection) {
    layouts.get(building) is some(layout) and inspection.fits(layout)
  }

  require if visit is :known(fault) {
    layouts.get(building) is some(layout) and fault.fits(layout, reopened)
  }

  claim visit.heeds_results(reopened, layouts)
}

spec fn cites_only(visit: Visit, repairs: [Repair]) -> Bool {
  if visit is :joint(inspection) {
    every repair in inspection.repairs { repairs.has(repair) }
  }
}

// Whether no request speaks for two of this visit's witnesses.
spec fn counts_each_call_once(visit: Visit) -> Bool {
  if visit is :joint(inspection) {
    evidence = inspection.open + inspection.repairs.map(repair => repair.request)
    every one in evidence {
      every other in evidence {
        if one.building == other.building and one.id == other.id {
          one.apartment == other.apartment
        }
      }
    }
  }
}

proof fn settled_counts_once(visit: Visit, open: [Request], repairs: [Repair]) {
  require every r in visit.requests() { open.has(r) and not is_disputed(r, open, repairs) }
  require if visit is :joint(inspection) {
    every repair in inspection.repairs {
      repairs.has(repair) and not is_disputed(repair.request, open, repairs)
    }
  }

  claim counts_each_call_once(visit)
}

spec fn left_alone(visits: [Visit]) -> [Request] {
  visits.flat_map(visit => if visit is :alone(single) { single.open } else { [] })
}

spec fn has_every_repeat(visit: Visit, alone: [Request]) -> Bool {
  if visit is :alone(single) { single.has_every_repeat(alone) }
}

spec fn saves_trips(visit: Visit, alone: [Request], open: [Request], repairs: [Repair]) -> Bool {
  opaque
  if any request in visit.requests() { is_disputed(request, open, repairs) } {
    visit is :alone(single) and single.open.size == 1
  } else {
    has_every_repeat(visit, alone.filter(request => not is_disputed(request, open, repairs)))
  }
}

proof fn settled_saves_trips(
  visit: Visit,
  settled: [Request],
  alone: [Request],
  open: [Request],
  repairs: [Repair],
) {
  require every r in visit.requests() { not is_disputed(r, open, repairs) }
  require every r in alone { is_disputed(r, open, repairs) or settled.has(r) }
  require has_every_repeat(visit, settled)
  claim saves_trips(visit, alone, open, repairs)
}

proof fn disputed_saves_trips(visit: Visit, alone: [Request], open: [Request], repairs: [Repair]) {
  require visit is :alone(single)
    and single.open.size == 1
    and is_disputed(single.open[0], open, repairs)
  claim saves_trips(visit, alone, open, repairs)
}

spec fn Visit.cites_repair_of(self, request: Request) -> Bool {
  self is :joint(inspection)
    and any repair in inspection.repairs { repair.request.call() == request.call() }
}

spec fn cites_none_of(visit: Visit, requests: [Request]) -> Bool {
  if visit is :joint(inspection) { are_of_others(inspection.repairs, requests) }
}

spec fn cites_no_lone_request(visits: [Visit]) -> Bool {
  opaque
  every request in left_alone(visits) {
    every visit in visits { not visit.cites_repair_of(request) }
  }
}

// A disputed request is alone, but its repairs are disputed too, so they're never cited.
proof fn alone_is_not_cited(
  visits: [Visit],
  settled: [Request],
  open: [Request],
  repairs: [Repair],
) {
  require every r: Request { times_listed(visits, r) == times_in(open, r) }
  require every r in left_alone(visits) { is_disputed(r, open, repairs) or settled.has(r) }
  require every visit in visits { cites_none_of(visit, settled) }
  require every visit in visits {
    cites_only(visit, repairs.filter(repair => not is_disputed(repair.request, open, repairs)))
  }

  claim if waits.are_right(open, repairs) { cites_no_lone_request(visits) }

  prove every r in left_alone(visits) { open.has(r) } by { prove times_listed(visits, r) > 0 }
  prove every visit in visits { cites_none_of(visit, left_alone(visits)) }

  waits.open_shares_wait(open, repairs)
}

// `layouts` is by building. A request is visited alone if its building isn't there.
pub fn plan(
  open: [Request],
  repairs: [Repair],
  reopened: Set<requests.Call>,
  layouts: Map<Text, Layout>,
) -> List<Visit> {
  // No request is lost, repeated or altered.
  claim every request: Request { times_listed(result, request) == times_in(open, request) }

  claim every visit in result { is_explained(visit, reopened, layouts) }
  claim every visit in result { visit.heeds_results(reopened, layouts) }

  // No witness is made up.
  claim every visit in result { cites_only(visit, repairs) }
  claim every visit in result { counts_each_call_once(visit) }

  // No request is visited alone if it could share an inspection with another that is, or with a
  // repair that no found fault takes, unless the apartment of one of them is in dispute.
  claim every building, layout in layouts {
    if layout.building == building {
      misses_no_group(
        layout,
        left_alone(result).filter(request => not is_disputed(request, open, repairs)),
        repairs.filter(repair => not is_disputed(repair.request, open, repairs)),
        reopened,
        result,
      )
    }
  }

  // Nobody is sent to a request alone while an inspection is looking into its repair.
  claim if waits.are_right(open, repairs) { cites_no_lone_request(result) }

  // No apartment gets two single visits for one trouble, but a disputed request has one to itself.
  claim every visit in result { saves_trips(visit, left_alone(result), open, repairs) }

  claim is_by_urgency(result)

  disputed = disputes.find(open, repairs)
  settled_open = open.filter(request => not disputed.has(request))
  settled_repairs = repairs.filter(repair => not disputed.has(repair.request))
  var visits = plan_buildings(settled_open, settled_repairs, reopened, layouts)
  prove every visit in visits {
    every r in visit.requests() { settled_open.has(r) }
  } by {
    prove times_listed(visits, r) > 0
  }

  prove every visit in visits { counts_each_call_once(visit) } by {
    proof settled_counts_once(visit, open, repairs)
  }

  held_back = each_alone(open.filter(request => disputed.has(request)))
  prove left_alone(visits + held_back) == left_alone(visits) + left_alone(held_back)
  spec unsorted = visits + held_back
  spec settled = left_alone(visits)
  spec planned = visits
  visits.append(held_back)
  visits.sort_by(visit => visit.lead().place_in_queue())
  prove every r in left_alone(visits) { left_alone(unsorted).has(r) }
  prove every r in left_alone(visits) { is_disputed(r, open, repairs) or settled.has(r) }
  proof alone_is_not_cited(visits, settled, open, repairs)
  prove every visit in visits { saves_trips(visit, left_alone(visits), open, repairs) } by {
    if planned.has(visit) {
      proof settled_saves_trips(visit, settled, left_alone(visits), open, repairs)
    } else {
      proof disputed_saves_trips(visit, left_alone(visits), open, repairs)
    }
  }

  spec undisputed = left_alone(visits).filter(request => not is_disputed(request, open, repairs))
  spec witnesses = repairs.filter(repair => not is_disputed(repair.request, open, repairs))
  prove every building, layout in layouts {
    if layout.building == building {
      misses_no_group(layout, undisputed, witnesses, reopened, visits)
    }
  } by {
    proof still_misses_none(
      layout, reopened, settled, settled_repairs, planned, undisputed, witnesses, visits,
    )
  }

  visits
}

fn plan_buildings(
  open: [Request],
  repairs: [Repair],
  reopened: Set<requests.Call>,
  layouts: Map<Text, Layout>,
) -> List<Visit> {
  claim every request: Request { times_listed(result, request) == times_in(open, request) }
  claim every visit in result { is_explained(visit, reopened, layouts) }
  claim every visit in result { visit.heeds_results(reopened, layouts) }
  claim every visit in result { cites_only(visit, repairs) }
  claim every building, layout in layouts {
    if layout.building == building {
      misses_no_group(layout, left_alone(result), repairs, reopened, result)
    }
  }

  claim every visit in result { cites_none_of(visit, left_alone(result)) }
  claim every visit in result { has_every_repeat(visit, left_alone(result)) }

  repairs_in = repairs.group_by(repair => repair.request.building)
  open_in = open.group_by(request => request.building)
  var visits = List<Visit>()
  for building, requests in open_in {
    invariant every visit in visits { cites_only(visit, repairs) }
    invariant every visit in visits { is_explained(visit, reopened, layouts) }
    invariant every visit in visits { visit.heeds_results(reopened, layouts) }
    invariant every visit in visits { cites_none_of(visit, left_alone(visits)) }
    invariant every visit in visits { has_every_repeat(visit, left_alone(visits)) }
    invariant every visit in visits {
      if visit is :joint(inspection) {
        every repair in inspection.repairs { not _rest.has(repair.request.building) }
      }
    }

    invariant every r: Request {
      times_listed(visits, r) == if _rest.has(r.building) { 0 } else { times_in(open, r) }
    }

    invariant every r in left_alone(visits) {
      open_in.has(r.building) and not _rest.has(r.building)
    }

    invariant every name, layout in layouts {
      if layout.building == name {
        misses_no_group(layout, left_alone(visits), repairs, reopened, visits)
      }
    }

    planned = match layouts.get(building) {
      some(layout) => plan_building(layout, requests, repairs_in.get(building) else [], reopened)
      none => share_visits(requests)
    }

    prove every r in left_alone(planned) { r.building == building } by {
      prove times_listed(planned, r) > 0
    }

    prove every visit in planned {
      every r in visit.requests() { r.building == building }
    } by {
      prove times_listed(planned, r) > 0
    }

    prove every visit in planned { visit.heeds_results(reopened, layouts) } by {
      proof explained_heeds_results(visit, building, reopened, layouts)
    }

    prove left_alone(visits + planned) == left_alone(visits) + left_alone(planned)
    spec all = visits + planned
    prove every name, layout in layouts {
      if layout.building == name {
        misses_no_group(layout, left_alone(all), repairs, reopened, all)
      }
    } by {
      if name == building {
        proof still_misses_none(
          layout,
          reopened,
          left_alone(planned),
          repairs_in.get(building) else [],
          planned,
          left_alone(all),
          repairs,
          all,
        )
      } else {
        proof still_misses_none(
          layout,
          reopened,
          left_alone(visits),
          repairs,
          visits,
          left_alone(all),
          repairs,
          all,
        )
      }
    }

    visits.append(planned)
  }

  visits
}

fn each_alone(requests: [Request]) -> List<Visit> {
  claim every r: Request { times_listed(result, r) == times_in(requests, r) }
  claim left_alone(result) == requests
  claim every visit in result {
    visit is :alone(single) and single.open.size == 1 and requests.has(single.open[0])
  }

  requests.map(request => Visit.alone(SingleVisit.of(request)))
}

fn share_visits(requests: [Request]) -> List<Visit> {
  claim every r: Request { times_listed(result, r) == times_in(requests, r) }
  claim every r in left_alone(result) { requests.has(r) }
  claim every visit in result { visit is :alone(_) and has_every_repeat(visit, requests) }

  single_visits.share(requests).map(single => Visit.alone(single))
}

fn plan_building(
  layout: Layout,
  open: [Request],
  repairs: [Repair],
  reopened: Set<requests.Call>,
) -> List<Visit> {
  claim every r: Request { times_listed(result, r) == times_in(open, r) }
  claim every visit in result {
    if visit is :joint(inspection) { inspection.fits(layout) }
  }

  claim every visit in result {
    if visit is :known(fault) { fault.fits(layout, reopened) }
  }

  claim every visit in result { cites_only(visit, repairs) }
  claim misses_no_group(layout, left_alone(result), repairs, reopened, result)
  claim every visit in result { cites_none_of(visit, left_alone(result)) }
  claim every visit in result { has_every_repeat(visit, left_alone(result)) }

  division = known_faults.divide(layout, open, repairs, reopened)
  grouped = group_requests(layout, division.open, division.repairs)
  known = each_known(division.known)
  prove left_alone(grouped + known) == left_alone(grouped)

  grouped + known
}

spec fn groups_of(visits: [Visit]) -> [Group] {
  visits.filter_map(visit => {
    if visit is :joint(inspection) {
      some(Group { open: inspection.open, repairs: inspection.repairs })
    } else {
      none
    }
  })
}

fn group_requests(layout: Layout, open: [Request], repairs: [Repair]) -> List<Visit> {
  claim every r: Request { times_listed(result, r) == times_in(open, r) }
  claim every visit in result {
    visit is not :known(_) and if visit is :joint(inspection) { inspection.fits(layout) }
  }

  claim every visit in result { cites_only(visit, repairs) }
  claim are_unrelated(layout, left_alone(result), repairs)
  claim every visit in result { cites_none_of(visit, left_alone(result)) }
  claim every visit in result { has_every_repeat(visit, left_alone(result)) }

  // Sharing single visits adds no inspection to those that the search found, and alters none.
  claim any search.find_groups(_, _, _) returned searched { groups_of(result) == searched.groups }

  found = search.find_groups(layout, open, repairs)
  var visits = share_visits(found.left_over)
  for at, group in found.groups {
    invariant groups_of(visits) == found.groups[..at]
    invariant every r: Request {
      times_listed(visits, r) == times_in(found.left_over, r) + times_among(found.groups[..at], r)
    }

    visits.push(:joint(inspect(layout, group)))
  }

  visits
}

fn each_known(faults: [KnownFault]) -> List<Visit> {
  claim every r: Request {
    times_listed(result, r) == known_faults.times_known(faults, r)
  }

  claim left_alone(result).is_empty()
  claim every visit in result { visit is :known(fault) and faults.has(fault) }
  claim every fault in faults { result.has(:known(fault)) }

  faults.map(fault => Visit.known(fault))
}

// The check still runs, since it works out the sources and the witnesses, but it's proved to pass.
fn inspect(layout: Layout, group: Group) -> Inspection {
  proved require group.keeps_rules(layout)
  claim result.open == group.open and result.repairs == group.repairs and result.fits(layout)

  Inspection.of(layout, group.open, group.repairs)
    else panic("the search proposed a group that breaks the rules")
}
