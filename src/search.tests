import ./draws { Choices, Draw, Pick }
import ./layouts { Failure }
import ./requests { Symptom }
import ./results { Result, Results }
import ./samples { alder, repair, request }

// Gives each group's requests as APARTMENT@DAY, with its repairs after a plus sign.
fn groups(open: [Request], repairs: [Repair] = []) -> List<Text> {
  find_groups(alder(), open, repairs).groups.map(group => {
    ids = group.open.map(request => request.id)
    (ids + group.repairs.map(repair => "+{repair.request.id}")).join(" ")
  })
}

test "separate faults get separate groups, the best supported first" {
  open = [
    request("3A", :no_heat),
    request("1A", :damp_ceiling, 2),
    request("4B", :no_heat),
    request("4A", :leaking_pipe, 1),
    request("1B", :damp_ceiling),
    request("2A", :damp_wall),
  ]
  expect groups(open) == ["2A@0 4A@1 1A@2", "3A@0 4B@0"]
}

test "a group goes on for as long as reports keep coming, and ends at a long silence" {
  open =
    [0, 3, 6, 10, 11].map(day => request(if day % 2 == 0 { "1A" } else { "1B" }, :no_heat, day))
  expect groups(open) == ["1A@0 1B@3 1A@6", "1A@10 1B@11"]
}

test "repairs support a group, but don't bridge a silence" {
  open = [request("1A", :no_heat, 0), request("1B", :no_heat, 6)]
  repairs = [repair("2A", :no_heat, 3, 3), repair("2B", :no_heat, 20, 20)]
  expect groups(open, repairs).sorted() == ["1A@0 +2A@3", "1B@6 +2A@3"]
}

test "a group runs on from the wait that ends last, and not from the last report" {
  reopened = Repair { ..repair("1A", :no_heat, 0, 20), is_reopened: true }
  open = [reopened.request] + [1, 10].map(day => request("1B", :no_heat, day))
  repairs = [reopened, repair("2A", :no_heat, 23, 23), repair("2B", :no_heat, 24, 24)]
  expect groups(open, repairs) == ["1A@0 1B@1 1B@10 +1A@0 +2A@23"]
}

test "one persistent caller doesn't outweigh two neighbors" {
  calls = [1, 2, 3, 4, 5].map(day => request("4B", :damp_ceiling, day))
  neighbors = ["4A", "3A", "2A"].map(apartment => request(apartment, :damp_ceiling))
  expect groups(calls + neighbors) == ["2A@0 3A@0 4A@0"]
  expect groups(calls).is_empty()
}

test "a request that fits two faults goes to the one with more witnesses" {
  open = ["4A", "3A", "2A", "1A", "4B", "3B", "2B"].map(name => request(name, :damp_ceiling))
  expect groups(open) == ["1A@0 2A@0 3A@0 4A@0", "2B@0 3B@0 4B@0"]
}

test "no number of repairs or calls outweighs another apartment with an open request" {
  repairs = ["1A", "2A", "3A"].map(name => repair(name, :damp_ceiling, 0, 1))
  calls = [1, 2, 3].map(day => request("4A", :damp_ceiling, day))
  expect groups(calls + [request("4B", :damp_ceiling, 4)], repairs) == ["4A@1 4A@2 4A@3 4B@4"]

  reopened = Repair { ..repair("4B", :damp_ceiling, 4, 5), is_reopened: true }
  expect groups(calls + [reopened.request], repairs + [reopened]) == ["4A@1 4A@2 4A@3 4B@4 +4B@4"]
}

test "a repair breaks a tie between groups with as many apartments waiting" {
  open = ["4A", "4B", "3A"].map(name => request(name, :damp_ceiling))
  expect groups(open) == ["4A@0 4B@0"]
  expect groups(open, [repair("1A", :damp_ceiling, 0, 1)]) == ["3A@0 4A@0 +1A@0"]
}

// A leak in 4A would explain all four ceilings, but the one in 3A has as many witnesses and is
// closer to them.
test "what's left of a group that lost requests is grouped again" {
  open = [
    request("3A", :leaking_pipe, 0),
    request("2A", :damp_ceiling, 1),
    request("1A", :damp_ceiling, 20),
    request("3A", :damp_ceiling, 40),
    request("2A", :damp_ceiling, 45),
  ]
  expect groups(open) == ["3A@0 2A@1 1A@20", "3A@40 2A@45"]
}

// ## Against a slow model
//
// The claims would let one leak be split among several inspections, so this checks that each group
// is the best that could be made of what was left. The model only calls functions that are proved
// to follow README.md's table and the clear checks.

const choices = Choices {
  apartments: alder().floors.keys(),
  symptoms: Symptom.all,
  last_report: 60,
  last_repair: 60,
}

type Day = Int where 0 <= it <= 60
type Check { fault: u8, on: Day, is_whole: Bool }

fn Check.result(self) -> Result {
  layout = alder()
  faults = layout.systems.keys().flat_map(system => layout.faults_in(system))
  fault = faults[Int(@fault) % faults.size]
  is_whole = @is_whole or fault.failure is :roof_leak
  Result {
    id: "V",
    scope: if is_whole { :whole(fault.failure, fault.system) } else { :at(fault) },
    outcome: :clear,
    checked_at: samples.day(@on),
  }
}

// The highest score is best: apartments with open requests, then all the witnesses, then different
// complaints, then a short reach.
data Option { group: Group, score: (Int, Int, Int, Int) }

fn every_fault(layout: Layout) -> List<Fault> {
  layout.systems.keys().flat_map(system => {
    layout.systems[system].apartments.keys().flat_map(apartment => {
      Failure.all.map(failure => Fault { failure, system, apartment })
    })
  })
}

fn runs_of(open: [Request]) -> List<List<Request>> {
  var runs = List<List<Request>>()
  for at, next in open {
    if not open[..at].any(earlier => next.is_near(earlier)) { runs.push([]) }
    runs[runs.size - 1].push(next)
  }

  runs
}

fn options(layout: Layout, fault: Fault, open: [Request], repairs: [Repair]) -> List<Option> {
  runs_of(open.filter(call => layout.could_cause(fault, call))).filter_map(run => {
    support = repairs.filter(
      made => layout.could_cause(fault, made.request)
        and run.any(call => call.is_near(made.request))
    )
    calls = run + support.map(made => made.request)
    witnesses = layout.floors.count((name, _) => calls.any(call => call.apartment == name))
    if witnesses < 2 { return none }

    waiting = layout.floors.count((name, _) => run.any(call => call.apartment == name))
    complaints = Set.of(calls.map(call => "{call.apartment} {call.symptom.name}")).size
    reach = layout.floors.count((name, _) => {
      Symptom.all.any(symptom => layout.spreads_to(fault, request(name, symptom)))
    })

    some(Option {
      group: Group { open: run, repairs: support },
      score: (waiting, witnesses, complaints, -reach),
    })
  })
}

test "each group is the best supported of those that were left" (
  draws: [Draw; 20],
  mended: [(Draw, Pick); 4],
  reopened: [(Draw, Pick); 4],
  checks: [Check?; 6],
) {
  layout = Layout { ..alder(), results: Results.of(checks.filter_map(check => check?.result())) }
  faults = every_fault(layout)
  undone = List.filled_by(reopened.size, at => {
    (draw, on) = reopened[at]
    choices.repair(choices.request(draw, "again {at}"), on, is_reopened: true)
  })

  open = List.filled_by(draws.size, at => choices.request(draws[at], "R{at}"))
    + undone.map(made => made.request)
  closed =
    mended.map(((draw, on)) => choices.repair(choices.request(draw, "old"), on, is_reopened: false))
  repairs = closed + undone

  found = find_groups(layout, open, repairs)

  var left = open.sorted_by(call => (call.reported_at, call.id))
  for group in found.groups {
    possible = faults.flat_map(fault => options(layout, fault, left, repairs))
    best = possible.map(option => option.score).max()
    expect possible.any(option => option.group == group and option.score == best)
    left.retain(call => not group.open.has(call))
  }

  expect found.left_over == left
  expect faults.all(fault => options(layout, fault, left, repairs).is_empty())
}
