// All that a run has to tell the desk.
import ./disputes
import ./layouts { Fault, Layout, heeds_checks }
import ./registry { Survey }
import ./requests { Backlog, Request, Unreadable, times_in }
import ./results { Result }
import ./returns { Return }
import ./single_visits { SingleVisit }
import ./visits { Visit }

pub data Findings {
  visits: List<Visit>,
  returns: Map<Request, Return>,
  to_rule_out: Map<SingleVisit, List<Fault>>,  // if it has any
  histories: Map<Request, List<Result>>,       // by a visit's lead request, if it has any results
  unreadable: List<Unreadable>,
  warnings: List<Text>,
}

// The buildings that have an open request which a shared system could have caused.
pub fn affected_buildings(backlog: Backlog) -> List<Text> {
  spreading = backlog.open.filter(request => request.symptom.trouble is not none)
  Set.of(spreading.map(request => request.building)).keys()
}

// Whether these findings have all of this backlog, in order of urgency and with its returns.
pub spec fn Findings.covers(self, backlog: Backlog) -> Bool {
  (every r: Request { visits.times_listed(@visits, r) == times_in(backlog.open, r) })
    and visits.is_by_urgency(@visits)
    and (every r in backlog.open { @returns.has(r) == returns.came_back(r, backlog.repairs) })
    and @unreadable == backlog.unreadable
}

// Whether nobody is told to rule out a fault that was checked clear since one of that visit's
// requests was reported.
spec fn heeds_every_check(
  faults_of: Map<SingleVisit, List<Fault>>,
  layouts: Map<Text, Layout>,
) -> Bool {
  every single, faults in faults_of {
    every request in single.open { heeds_checks(faults, request, layouts) }
  }
}

pub fn Findings.of(backlog: Backlog, survey: Survey, since: Moment) -> Findings {
  claim result.covers(backlog)
  claim every visit in result.visits {
    visit.heeds_results(backlog.reopened_calls(), survey.layouts)
  }

  claim heeds_every_check(result.to_rule_out, survey.layouts)

  planned = visits.plan(backlog.open, backlog.repairs, backlog.reopened_calls(), survey.layouts)
  return_of = returns.find(backlog.open, backlog.repairs)
  Findings {
    to_rule_out: to_rule_out(planned, return_of, survey.layouts),
    histories: histories(planned, survey.layouts, since),
    visits: planned,
    returns: return_of,
    unreadable: backlog.unreadable,
    warnings: warnings(backlog, survey),
  }
}

fn to_rule_out(
  planned: [Visit],
  return_of: Map<Request, Return>,
  layouts: Map<Text, Layout>,
) -> Map<SingleVisit, List<Fault>> {
  claim heeds_every_check(result, layouts)

  var found = Map<SingleVisit, List<Fault>>()
  for visit in planned {
    :alone(single) = visit else continue
    layout = layouts.get(visit.lead().building) else continue
    faults = returns.faults_to_rule_out(layout, single, return_of)
    if not faults.is_empty() { found[single] = faults }
  }

  found
}

fn histories(
  planned: [Visit],
  layouts: Map<Text, Layout>,
  since: Moment,
) -> Map<Request, List<Result>> {
  var found = Map<Request, List<Result>>()
  for visit in planned {
    layout = layouts.get(visit.lead().building) else continue
    results = visit.history(layout, since)
    if not results.is_empty() { found[visit.lead()] = results }
  }

  found
}

pub fn Findings.needs_checking(self) -> Bool { @unreadable.size > 0 or @warnings.size > 0 }

// Without these, a request that couldn't be compared would look like one that has no shared cause.
fn warnings(backlog: Backlog, survey: Survey) -> List<Text> {
  var lines = survey.missing.map((building, reason) => {
    "no layout for {building}, so its requests aren't grouped: {reason}"
  })

  lines.extend(survey.result_warnings)
  disputed = disputes.find(backlog.open, backlog.repairs)
  for (building, id) in Set.of(disputed.map(request => (request.building, request.id))) {
    lines.push("{id} in {building} is recorded for more than one apartment, so it isn't grouped")
  }

  for request in backlog.open {
    layout = survey.layouts.get(request.building) else continue
    if request.symptom.trouble is not none and not layout.floors.has(request.apartment) {
      lines.push(
        "{request.apartment} isn't in the layout of {request.building}, so {request.id} isn't grouped"
      )
    }
  }

  lines
}
