// The list that the desk reads.
import printf
import time
import ./findings { Findings }
import ./inspections { Inspection }
import ./layouts { Failure, Fault }
import ./requests { Repair, Request }
import ./returns { Return }
import ./visits { Visit }

const max_places_shown = 5

pub fn as_text(findings: Findings) -> Text {
  var lines: List<Text> = [summary(findings.visits)]
  for warning in findings.warnings { lines.push("Warning: {warning}") }
  for unreadable in findings.unreadable {
    lines.append(["", "CHECK BY HAND: {unreadable.problem}", "  {unreadable.record}"])
  }

  for visit in findings.visits {
    heading = "{visit.urgency().name.upper_ascii()}: {visit.lead().building}"
    match visit {
      :alone(request) => {
        lines.append(["", "{heading}, single visit"])
        lines.append(source_lines("Rule out", findings.returns.get(request)?.sources else []))
        lines.append(open_lines(request, findings.returns))
      }
      :joint(inspection) => {
        lines.append(["", "{heading}, joint inspection of {inspection.witnesses.size} apartments"])
        lines.append(inspection_lines(inspection, findings.returns))
      }
    }
  }

  // Other people wrote the names, so they mustn't be able to add a line or move the cursor.
  lines.map(line => printf.replace_control_chars(line) + "\n").join("")
}

fn summary(visits: [Visit]) -> Text {
  joint = visits.count(visit => visit is :joint(_))
  grouped = visits.sum(visit => if visit is :joint(inspection) { inspection.open.size } else { 0 })
  alone = visits.size - joint
  "{(grouped + alone).with_noun("open request", "open requests")}: "
    + "{grouped} in {joint.with_noun("joint inspection", "joint inspections")}, {alone} alone."
}

fn inspection_lines(inspection: Inspection, returns: Map<Request, Return>) -> List<Text> {
  source_lines("Look for", inspection.sources)
    + inspection.open.flat_map(request => open_lines(request, returns))
    + inspection.repairs.map(repair_line)
}

fn source_lines(advice: Str, sources: [Fault]) -> List<Text> {
  var lines = List<Text>()
  for at, source in describe_sources(sources) {
    lines.push(if at == 0 { "  {advice} {source}" } else { "  or {source}" })
  }

  lines
}

table wording(failure: Failure) -> (Str, Str?) {
  :leak            => ("a leak in", "at")
  :rain_down_pipe  => ("rain running down", "from the roof over")
  :roof_leak       => ("a leak in", none)
  :blockage        => ("a blockage in", "below")
  :supply_failure  => ("a supply failure in", "before")
  :heating_failure => ("a heating failure in", "before")
}

// Gives a phrase for each way that a system may have failed, with the places to try in order.
fn describe_sources(sources: [Fault]) -> List<Text> {
  sources.group_by(fault => (fault.failure, fault.system)).map(((failure, system), faults) => {
    (what, relation) = wording(failure)
    preposition = relation else return "{what} {system}"
    places = faults.first_items(max_places_shown).map(fault => fault.apartment).join(", then ")
    hidden = faults.size - max_places_shown
    "{what} {system}, {preposition} {places}" + if hidden > 0 { ", and {hidden} more" } else { "" }
  })
}

fn open_lines(request: Request, returns: Map<Request, Return>) -> List<Text> {
  line = "{describe(request)}, {request.urgency.name}"
  came_back = returns.get(request) else return [line]
  repairs =
    came_back.repairs.map(repair => { "{repair.request.id} on {time.date(repair.repaired_at)}" })
  [line, "    CAME BACK after the repair of {repairs.join(", and of ")}"]
}

fn repair_line(repair: Repair) -> Text {
  "{describe(repair.request)}, repaired {time.date(repair.repaired_at)}"
}

fn describe(request: Request) -> Text {
  symptom = request.wording.replace("_", " ")
  "  - {request.id}: {symptom} in {request.apartment}, reported {time.date(request.reported_at)}"
}
