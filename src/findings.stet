// All that a run has to tell the desk.
import ./disputes
import ./layouts { Fault, Layout, heeds_checks }
import ./requests { Backlog, Request, Unreadable, times_in }
import ./results { Result }
import ./returns { Returns }
import ./surveys { Survey }
import ./visits { Visit }

// A visit, and what its worker should know beforehand.
pub data Briefing {
  visit: Visit,
  to_rule_out: List<Fault> = [],  // only for a single visit
  history: List<Result> = [],
}

pub data Findings {
  briefings: List<Briefing>,
  returns: Returns,
  unreadable: List<Unreadable>,
  warnings: List<Text>,
}

pub spec fn visits_of(briefings: [Briefing]) -> [Visit] {
  briefings.map(briefing => briefing.visit)
}

// The buildings that have an open request which a shared system could have caused.
pub fn affected_buildings(backlog: Backlog) -> List<Text> {
  spreading = backlog.open.filter(request => request.symptom.trouble is not none)
  Set.of(spreading.map(request => request.building)).keys()
}

// Whether these findings have all of this backlog, in order of urgency and with its returns.
pub spec fn Findings.covers(self, backlog: Backlog) -> Bool {
  (every r: Request {
    visits.times_listed(visits_of(@briefings), r) == times_in(backlog.open, r)
  })
    and visits.is_by_urgency(visits_of(@briefings))
    and (every r in backlog.open { @returns.has(r) == returns.came_back(r, backlog.repairs) })
    and @unreadable == backlog.unreadable
}

// Whether nobody is told to rule out a fault that was checked clear since one of this visit's
// requests was reported.
spec fn Briefing.heeds_every_check(self, layouts: Map<Text, Layout>) -> Bool {
  every request in @visit.requests() { heeds_checks(@to_rule_out, request, layouts) }
}

pub fn Findings.of(backlog: Backlog, survey: Survey, since: Moment) -> Findings {
  claim result.covers(backlog)
  claim every visit in visits_of(result.briefings) {
    visit.heeds_results(backlog.reopened_calls(), survey.layouts)
  }

  claim every briefing in result.briefings { briefing.heeds_every_check(survey.layouts) }

  planned = visits.plan(backlog.open, backlog.repairs, backlog.reopened_calls(), survey.layouts)
  return_of = returns.find(backlog.open, backlog.repairs)
  Findings {
    briefings: brief_all(planned, return_of, survey.layouts, since),
    returns: return_of,
    unreadable: backlog.unreadable,
    warnings: warnings(backlog, survey),
  }
}

fn brief_all(
  take planned: List<Visit>,
  return_of: Returns,
  layouts: Map<Text, Layout>,
  since: Moment,
) -> List<Briefing> {
  claim identical(visits_of(result), old planned)
  claim every briefing in result { briefing.heeds_every_check(layouts) }

  var briefings = List<Briefing>()
  for visit in take planned { briefings.push(brief(visit, return_of, layouts, since)) }
  briefings
}

fn brief(
  take visit: Visit,
  return_of: Returns,
  layouts: Map<Text, Layout>,
  since: Moment,
) -> Briefing {
  claim identical(result.visit, old visit)
  claim result.heeds_every_check(layouts)

  layout = layouts.get(visit.lead().building) else return Briefing { visit }
  Briefing {
    to_rule_out: if visit is :alone(single) {
      returns.faults_to_rule_out(layout, single, return_of)
    } else {
      []
    },
    history: visit.history(layout, since),
    visit,
  }
}

pub fn Findings.needs_checking(self) -> Bool { @unreadable.size > 0 or @warnings.size > 0 }

// Without these, a request that couldn't be compared would look like one that has no shared cause.
fn warnings(backlog: Backlog, survey: Survey) -> List<Text> {
  var lines = survey.warnings
  disputed = disputes.find(backlog.open, backlog.repairs)
  for (building, id) in Set.of(disputed.map(request => (request.building, request.id))) {
    lines.push("{id} in {building} is recorded for more than one apartment, so it isn't grouped")
  }

  for request in backlog.open {
    layout = survey.layouts.get(request.building) else continue
    if request.symptom.trouble is not none and not layout.floors.has(request.apartment) {
      lines.push(
        "{request.apartment} isn't in the layout of {request.building}, so {request.id} isn't grouped"
      )
    }
  }

  lines
}
