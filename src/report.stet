// The list that the desk reads.
import time
import ./findings { Briefing, Findings, visits_of }
import ./inspections { Inspection }
import ./layouts { Failure, Fault }
import ./lines { Line }
import ./requests { Backlog, Request, times_in }
import ./results { Result, Scope }
import ./returns { Returns, came_back }
import ./visits { Visit, is_by_urgency, times_listed }

const max_places_shown = 5

spec fn times_shown(lines: [Line], request: Request) -> Int {
  lines.count(line => line is :open(shown) and shown == request)
}

// Whether each open request has a heading above it, and every heading above it is at least as
// urgent as it is.
spec fn keeps_urgency(lines: [Line]) -> Bool {
  every at, line in lines {
    if line is :open(request) {
      (any above in 0..at { lines[above] is :heading(_, _) }) and every above in 0..at {
        if lines[above] is :heading(urgency, _) { urgency.level >= request.urgency.level }
      }
    }
  }
}

spec fn is_marked(lines: [Line], at: Int) -> Bool { lines.get(at + 1) is some(:came_back(_)) }

spec fn marks_returns(lines: [Line], return_of: Returns) -> Bool {
  every at, line in lines {
    if line is :open(request) { is_marked(lines, at) == return_of.has(request) }
  }
}

// What the desk can rely on a list for.
pub spec fn is_whole_list(lines: [Line], backlog: Backlog) -> Bool {
  (every request: Request {
    times_shown(lines, request) == times_in(backlog.open, request)
  })
    and (every entry in backlog.unreadable { lines.has(:unreadable(entry.record)) })
    and keeps_urgency(lines)
    and every at, line in lines {
      if line is :open(request) { is_marked(lines, at) == came_back(request, backlog.repairs) }
    }
}

pub fn lines_of(findings: Findings) -> List<Line> {
  claim every backlog: Backlog {
    if findings.covers(backlog) { is_whole_list(result, backlog) }
  }

  listing = visits_lines(findings.briefings, findings.returns)
  top_lines(findings, listing) + listing
}

fn top_lines(findings: Findings, listing: [Line]) -> List<Line> {
  claim every line in result { line is :note(_) | :unreadable(_) }
  claim every entry in findings.unreadable { result.has(:unreadable(entry.record)) }

  var lines: List<Line> = [:note(summary(findings.briefings, listing))]
  for warning in findings.warnings { lines.push(:note("Warning: {warning}")) }
  for entry in findings.unreadable {
    lines.append([:note(""), :note("CHECK BY HAND: {entry.problem}"), :unreadable(entry.record)])
  }

  lines
}

fn visits_lines(briefings: [Briefing], return_of: Returns) -> List<Line> {
  spec visits = visits_of(briefings)
  claim every r: Request { times_shown(result, r) == times_listed(visits, r) }
  claim if is_by_urgency(visits) { keeps_urgency(result) }
  claim marks_returns(result, return_of)

  var lines = List<Line>()
  for at, briefing in briefings {
    invariant every r: Request { times_shown(lines, r) == times_listed(visits[..at], r) }
    invariant every line in lines {
      if line is :heading(urgency, _) {
        any done in 0..at { visits[done].urgency() == urgency }
      }
    }

    lines.append([:note(""), :heading(briefing.visit.urgency(), describe_visit(briefing.visit))])
    lines.append(body_lines(briefing, return_of))
  }

  lines
}

fn describe_visit(visit: Visit) -> Text {
  building = visit.lead().building
  match visit {
    :alone(_) => "{building}, single visit"
    :joint(inspection) =>
      "{building}, joint inspection of {inspection.witnesses.size.with_commas()} apartments"
    :known(fault) => {
      apartments = Set.of(fault.open.map(request => request.apartment)).size
      "{building}, known fault, {apartments.with_noun("apartment", "apartments")}"
    }
  }
}

// Whether these lines show just these open requests, with their returns and no heading.
spec fn shows(lines: [Line], open: [Request], return_of: Returns) -> Bool {
  (every r: Request { times_shown(lines, r) == times_in(open, r) })
    and (every line in lines {
      line is not :heading(_, _) and if line is :open(r) { open.has(r) }
    })
    and marks_returns(lines, return_of)
}

fn body_lines(briefing: Briefing, return_of: Returns) -> List<Line> {
  claim shows(result, briefing.visit.requests(), return_of)

  match briefing.visit {
    :alone(single) => source_lines("Rule out", briefing.to_rule_out)
      + history_lines(briefing.history)
      + open_lines(single.open, return_of)
    :joint(inspection) => source_lines("Look for", inspection.sources)
      + history_lines(briefing.history)
      + open_lines(inspection.open, return_of)
      + inspection.repairs.map(repair => Line.repaired(repair))
    :known(fault) => [Line.note(describe_work(fault.found))]
      + history_lines(briefing.history)
      + open_lines(fault.open, return_of)
  }
}

fn open_lines(open: [Request], return_of: Returns) -> List<Line> {
  claim shows(result, open, return_of)

  var lines = List<Line>()
  for request in open {
    lines.push(:open(request))
    if return_of.get(request) is some(repairs) { lines.push(:came_back(repairs)) }
  }

  lines
}

fn summary(briefings: [Briefing], listing: [Line]) -> Text {
  total = listing.count(line => line is :open(_))
  alone =
    briefings.flat_map(entry => if entry.visit is :alone(single) { single.open } else { [] }).size
  joint = briefings.count(entry => entry.visit is :joint(_))
  known = briefings.count(entry => entry.visit is :known(_))
  at_known =
    briefings.flat_map(entry => if entry.visit is :known(fault) { fault.open } else { [] }).size
  grouped = total - alone - at_known
  "{total.with_noun("open request", "open requests")}: "
    + "{grouped.with_commas()} in {joint.with_noun("joint inspection", "joint inspections")}, "
    + (if known > 0 {
      "{at_known.with_commas()} at {known.with_noun("known fault", "known faults")}, "
    } else {
      ""
    })
    + "{alone.with_commas()} alone."
}

fn source_lines(advice: Str, sources: [Fault]) -> List<Line> {
  claim every line in result { line is :note(_) }

  var lines = List<Line>()
  for at, source in describe_sources(sources) {
    lines.push(:note(if at == 0 { "  {advice} {source}" } else { "  or {source}" }))
  }

  lines
}

fn describe_work(found: Result) -> Text {
  fault = describe_scope(found.scope)
  if found.outcome is :mended(mended_at) {
    "  Make good after {fault}, mended {time.date(mended_at)} ({found.id})"
  } else {
    "  Mend {fault}, found {time.date(found.checked_at)} ({found.id})"
  }
}

fn history_lines(history: [Result]) -> List<Line> {
  claim every line in result { line is :note(_) }

  history.map(entry => {
    (word, day) = match entry.outcome {
      :clear => ("Clear", entry.checked_at)
      :found => ("Found", entry.checked_at)
      :mended(mended_at) => ("Mended", mended_at)
    }

    Line.note("  {word} on {time.date(day)}: {describe_scope(entry.scope)} ({entry.id})")
  })
}

table wording(failure: Failure) -> (Str, Str?) {
  :leak            => ("a leak in", "at")
  :rain_down_pipe  => ("rain running down", "from the roof over")
  :roof_leak       => ("a leak in", none)
  :blockage        => ("a blockage in", "below")
  :supply_failure  => ("a supply failure in", "before")
  :heating_failure => ("a heating failure in", "before")
}

fn describe_failure(failure: Failure, system: Str, places: Str) -> Text {
  (what, relation) = wording(failure)
  preposition = relation else return "{what} {system}"
  "{what} {system}, {preposition} {places}"
}

fn describe_scope(scope: Scope) -> Text {
  match scope {
    :at(fault) => describe_failure(fault.failure, fault.system, fault.apartment)
    :whole(failure, system) => "{wording(failure).0} {system}"
  }
}

// Gives a phrase for each way that a system may have failed, with the places to try in order.
fn describe_sources(sources: [Fault]) -> List<Text> {
  sources.group_by(fault => (fault.failure, fault.system)).map(((failure, system), faults) => {
    places = faults.first_items(max_places_shown).map(fault => fault.apartment).join(", then ")
    hidden = faults.size - max_places_shown
    describe_failure(
      failure,
      system,
      places + if hidden > 0 { ", and {hidden.with_commas()} more" } else { "" },
    )
  })
}
