// The terms and lemmas that the plan's claims are proved with.
part of visits

spec fn cites_none_of(visit: Visit, requests: [Request]) -> Bool {
  if visit is :joint(inspection) { are_of_others(inspection.repairs, requests) }
}

spec fn groups_of(visits: [Visit]) -> [Group] {
  visits.filter_map(visit => {
    if visit is :joint(inspection) {
      some(Group { open: inspection.open, repairs: inspection.repairs })
    } else {
      none
    }
  })
}

proof fn lists_no_others(visits: [Visit], open: [Request]) {
  require every r: Request { times_listed(visits, r) == times_in(open, r) }
  claim every r in left_alone(visits) { open.has(r) } by { prove times_listed(visits, r) > 0 }
  claim every visit in visits {
    every r in visit.requests() { open.has(r) }
  }
}

proof fn still_misses_none(
  layout: Layout,
  reopened: Set<requests.Call>,
  alone: [Request],
  repairs: [Repair],
  visits: [Visit],
  new_alone: [Request],
  new_repairs: [Repair],
  new_visits: [Visit],
) {
  require misses_no_group(layout, alone, repairs, reopened, visits)
  require every r in new_alone { r.building != layout.building or alone.has(r) }
  require every r in new_repairs { r.request.building != layout.building or repairs.has(r) }
  require every visit in visits { new_visits.has(visit) }
  claim misses_no_group(layout, new_alone, new_repairs, reopened, new_visits)

  prove every repair in repairs {
    if is_taken(layout, repair, reopened, visits) { is_taken(layout, repair, reopened, new_visits) }
  }
}

// ## Adding one building's visits to the others

proof fn explained_heed_results(
  visits: [Visit],
  building: Text,
  reopened: Set<requests.Call>,
  layouts: Map<Text, Layout>,
) {
  require every visit in visits {
    every r in visit.requests() { r.building == building }
  }

  require every visit in visits {
    if visit is :joint(inspection) {
      layouts.get(building) is some(layout) and inspection.fits(layout)
    }
  }

  require every visit in visits {
    if visit is :known(fault) {
      layouts.get(building) is some(layout) and fault.fits(layout, reopened)
    }
  }

  claim every visit in visits { visit.heeds_results(reopened, layouts) }
}

spec fn misses_none_anywhere(
  visits: [Visit],
  repairs: [Repair],
  reopened: Set<requests.Call>,
  layouts: Map<Text, Layout>,
) -> Bool {
  every building, layout in layouts {
    if layout.building == building {
      misses_no_group(layout, left_alone(visits), repairs, reopened, visits)
    }
  }
}

proof fn next_building_misses_none(
  visits: [Visit],
  planned: [Visit],
  building: Text,
  repairs_here: [Repair],
  repairs: [Repair],
  reopened: Set<requests.Call>,
  layouts: Map<Text, Layout>,
) {
  require every r in left_alone(visits) { r.building != building }
  require every r in left_alone(planned) { r.building == building }
  require every r in repairs { r.request.building != building or repairs_here.has(r) }
  require misses_none_anywhere(visits, repairs, reopened, layouts)
  require if layouts.get(building) is some(layout) {
    misses_no_group(layout, left_alone(planned), repairs_here, reopened, planned)
  }

  claim left_alone(visits + planned) == left_alone(visits) + left_alone(planned)
  claim misses_none_anywhere(visits + planned, repairs, reopened, layouts)

  spec all = visits + planned
  spec alone = left_alone(all)
  prove every name, layout in layouts {
    if layout.building == name { misses_no_group(layout, alone, repairs, reopened, all) }
  } by {
    if name == building {
      still_misses_none(
        layout,
        reopened,
        left_alone(planned),
        repairs_here,
        planned,
        alone,
        repairs,
        all,
      )
    } else {
      still_misses_none(layout, reopened, left_alone(visits), repairs, visits, alone, repairs, all)
    }
  }
}

// ## Adding the disputed requests, each alone

proof fn undisputed_counts_once(visit: Visit, open: [Request], repairs: [Repair]) {
  require every r in visit.requests() { open.has(r) and not is_disputed(r, open, repairs) }
  require if visit is :joint(inspection) {
    every repair in inspection.repairs {
      repairs.has(repair) and not is_disputed(repair.request, open, repairs)
    }
  }

  claim counts_each_call_once(visit)
}

proof fn undisputed_saves_trips(
  visit: Visit,
  undisputed: [Request],
  alone: [Request],
  open: [Request],
  repairs: [Repair],
) {
  require every r in visit.requests() { not is_disputed(r, open, repairs) }
  require every r in alone { is_disputed(r, open, repairs) or undisputed.has(r) }
  require has_every_repeat(visit, undisputed)
  claim saves_trips(visit, alone, open, repairs)
}

// A disputed request is alone, but its repairs are disputed too, so they're never cited.
proof fn alone_is_not_cited(
  visits: [Visit],
  undisputed: [Request],
  open: [Request],
  repairs: [Repair],
) {
  require every r: Request { times_listed(visits, r) == times_in(open, r) }
  require every r in left_alone(visits) { is_disputed(r, open, repairs) or undisputed.has(r) }
  require every visit in visits { cites_none_of(visit, undisputed) }
  require every visit in visits {
    cites_only(visit, repairs.filter(repair => not is_disputed(repair.request, open, repairs)))
  }

  claim if waits.are_right(open, repairs) { cites_no_lone_request(visits) }

  lists_no_others(visits, open)
  prove every visit in visits { cites_none_of(visit, left_alone(visits)) }

  waits.open_shares_wait(open, repairs)
}

// `planned` is the plan for what's undisputed, and `held_back` has a visit for each other request.
proof fn holding_back_keeps_rules(
  visits: [Visit],
  planned: [Visit],
  held_back: [Visit],
  undisputed_repairs: [Repair],
  open: [Request],
  repairs: [Repair],
  reopened: Set<requests.Call>,
  layouts: Map<Text, Layout>,
) {
  spec alone = left_alone(visits).filter(request => not is_disputed(request, open, repairs))
  spec witnesses = repairs.filter(repair => not is_disputed(repair.request, open, repairs))

  require every repair: Repair { undisputed_repairs.has(repair) == witnesses.has(repair) }
  require is_permutation(visits, planned + held_back)
  require every r: Request { times_listed(visits, r) == times_in(open, r) }
  require every visit in held_back {
    visit is :alone(single) and single.open.size == 1 and is_disputed(single.open[0], open, repairs)
  }

  require every visit in planned {
    every r in visit.requests() { open.has(r) and not is_disputed(r, open, repairs) }
  }

  require every visit in planned { cites_only(visit, undisputed_repairs) }
  require every visit in planned { cites_none_of(visit, left_alone(planned)) }
  require every visit in planned { has_every_repeat(visit, left_alone(planned)) }
  require misses_none_anywhere(planned, undisputed_repairs, reopened, layouts)

  claim every visit in visits { counts_each_call_once(visit) }
  claim if waits.are_right(open, repairs) { cites_no_lone_request(visits) }
  claim every visit in visits { saves_trips(visit, left_alone(visits), open, repairs) } by {
    if planned.has(visit) {
      undisputed_saves_trips(visit, left_alone(planned), left_alone(visits), open, repairs)
    }
  }

  claim every building, layout in layouts {
    if layout.building == building { misses_no_group(layout, alone, witnesses, reopened, visits) }
  } by {
    still_misses_none(
      layout,
      reopened,
      left_alone(planned),
      undisputed_repairs,
      planned,
      alone,
      witnesses,
      visits,
    )
  }

  prove every visit in planned { counts_each_call_once(visit) } by {
    undisputed_counts_once(visit, open, repairs)
  }

  alone_is_not_cited(visits, left_alone(planned), open, repairs)
}
