// Compares the use of results with a slow model, on generated requests. The model calls only
// `spreads_to` and `is_near`, which are proved to follow README.md's table.
import ./draws { Choices, Draw }
import ./layouts { Failure, Fault }
import ./results { Outcome, Results }
import ./samples { alder, day, listed }
import ./search

const choices = Choices {
  apartments: ["1A", "2A", "3A", "4A", "4B"],
  symptoms: [:damp_ceiling, :damp_wall, :no_heat, :drain_backup],
  last_report: 70,
  last_repair: 95,
}

type OneOfFour = Int where 0 <= it <= 3
type Day = Int where 0 <= it <= 70
type Delay = Int where 0 <= it <= 25

const failures: [(Failure, Str)] = [
  (:leak, "riser-A"),
  (:roof_leak, "roof"),
  (:heating_failure, "loop-low"),
  (:blockage, "stack-A"),
]

type Check {
  failure: OneOfFour,
  place: OneOfFour,
  on: Day,
  is_clear: Bool,
  is_whole: Bool,
  mended_after: Delay?,
}

fn Check.result(self, id: Str) -> Result {
  (failure, system) = failures[@failure]
  places = alder().systems[system].apartments.keys()
  outcome: Outcome = match @mended_after {
    _ if @is_clear => :clear
    some(days) => :mended(day(@on + days))
    none => :found
  }

  Result {
    id,
    scope: if system == "roof" or (@is_clear and @is_whole) {
      :whole(failure, system)
    } else {
      :at(Fault { failure, system, apartment: places[@place] })
    },
    outcome,
    checked_at: day(@on),
  }
}

data World { layout: Layout, backlog: Backlog, results: List<Result>, findings: Findings }

fn world_of(draws: [Draw], checks: [Check], since: Day = 0) -> World {
  results = List.filled_by(checks.size, at => checks[at].result("V{at}"))
  layout = Layout { ..alder(), results: Results.of(results) }
  backlog = choices.backlog(draws)
  findings = Findings.of(backlog, Survey { layouts: Map.of_pairs([("alder", layout)]) }, day(since))
  World { layout, backlog, results, findings }
}

fn World.visits(self) -> List<Visit> { @findings.briefings.map(briefing => briefing.visit) }

fn World.faults_of(self, result: Result) -> List<Fault> {
  match result.scope {
    :at(fault) => [fault]
    :whole(failure, system) =>
      @layout.floors.keys().map(apartment => Fault { failure, system, apartment })
  }
}

fn World.could_cause(self, result: Result, call: Request) -> Bool {
  @faults_of(result).any(fault => @layout.spreads_to(fault, call))
}

// Returns the found result that takes each request, by the request's id.
fn World.takers(self) -> Map<Text, Result> {
  found = @results
    .filter(result => result.outcome is not :clear)
    .sorted_by(result => (result.checked_at, result.id))
  in_turn = found.filter(result => result.outcome is :found)
    + found.filter(result => result.outcome is not :found)
  var takers = Map<Text, Result>()
  for fault in in_turn {
    free = (@backlog.open + @backlog.repairs.map(repair => repair.request)).filter(call => {
      is_reopened =
        @backlog.repairs.any(repair => repair.is_reopened and repair.request.id == call.id)
      is_too_late =
        fault.outcome is :mended(mended_at) and (call.reported_at > mended_at or is_reopened)
      @could_cause(fault, call) and not takers.has(call.id) and not is_too_late
    })

    var taken = free.filter(call => fault.checked_at - call.reported_at <= 720h)
    while free.first_where(call => {
      @backlog.open.has(call)
        and not taken.has(call)
        and taken.any(other => @backlog.open.has(other) and call.is_near(other))
    }) is some(older) {
      taken.push(older)
    }

    for call in taken { takers[call.id] = fault }
  }

  takers
}

test "each found fault has the requests that the model gives it, and its repairs aren't cited" (
  draws: [Draw; 24],
  checks: [Check; 5],
) {
  world = world_of(draws, checks)
  takers = world.takers()
  planned = world.visits()
  expect planned.flat_map(listed).sorted_by(r => r.id) == world.backlog.open.sorted_by(r => r.id)
  expect planned.is_sorted_by(visit => listed(visit).map(r => -Int(r.urgency)).min() else 0)

  for visit in planned {
    if visit is :known(fault) {
      expect fault.open
        == world.backlog.open
          .filter(call => takers.get(call.id) == fault.found)
          .sorted_by(call => (call.reported_at, call.id))
    } else {
      expect not listed(visit).any(call => takers.has(call.id))
    }

    if visit is :joint(inspection) {
      expect not inspection.repairs.any(repair => takers.has(repair.request.id))
    }
  }
}

// So sharing single visits changes none of them. search.tests has the model for the search itself.
test "the inspections are just the groups among what no found fault takes" (
  draws: [Draw; 24],
  checks: [Check; 5],
) {
  world = world_of(draws, checks)
  takers = world.takers()
  groups = search.find_groups(
    world.layout,
    world.backlog.open.filter(call => not takers.has(call.id)),
    world.backlog.repairs.filter(repair => not takers.has(repair.request.id)),
  ).groups
  inspected = world.visits().filter_map(visit => {
    :joint(inspection) = visit else return none
    some(search.Group { open: inspection.open, repairs: inspection.repairs })
  })

  expect inspected.size == groups.size and groups.all(group => inspected.has(group))
}

// The faults that could cause all of these, and haven't been checked clear since any was reported.
fn World.suspects(self, calls: [Request]) -> Set<Fault> {
  faults = @layout.systems.keys().flat_map(system => @layout.faults_in(system))
  Set.of(faults.filter(fault => calls.all(call => {
    @layout.spreads_to(fault, call) and not @was_clear_since(fault, call)
  })))
}

fn World.was_clear_since(self, fault: Fault, call: Request) -> Bool {
  @results.any(result => {
    result.outcome is :clear
      and call.reported_at <= result.checked_at
      and @faults_of(result).has(fault)
  })
}

// The suspects for the last of these that came back, unless they were checked clear since any.
fn World.to_rule_out(self, calls: [Request]) -> Set<Fault> {
  last = calls.filter(call => @findings.returns.has(call)).last() else return Set()
  Set.of(
    @suspects([last]).keys().filter(fault => not calls.any(call => @was_clear_since(fault, call)))
  )
}

test "the faults to look for or rule out are just those that haven't been checked clear" (
  draws: [Draw; 24],
  checks: [Check; 5],
) {
  world = world_of(draws, checks)
  for briefing in world.findings.briefings {
    match briefing.visit {
      :alone(single) => expect Set.of(briefing.to_rule_out) == world.to_rule_out(single.open)
      :joint(inspection) => expect Set.of(inspection.sources)
        == world.suspects(inspection.open + inspection.repairs.map(repair => repair.request))
      :known(_) => {}
    }
  }
}

test "nobody is visited alone who has a witness that no result accounts for" (
  draws: [Draw; 12],
  checks: [Check; 5],
) {
  world = world_of(draws, checks)
  takers = world.takers()
  alone = world.visits().filter(visit => visit is :alone(_)).flat_map(listed)
  repaired = world.backlog.repairs.map(repair => repair.request).filter(r => not takers.has(r.id))
  for one in alone {
    for other in alone + repaired {
      if other.apartment != one.apartment and one.is_near(other) {
        expect world.suspects([one, other]).is_empty()
      }
    }
  }
}

// Whether it was clear or mended before both --since and the report.
fn is_stale(result: Result, call: Request, since: Moment) -> Bool {
  match result.outcome {
    :clear => result.checked_at < since and result.checked_at < call.reported_at
    :found => false
    :mended(mended_at) => mended_at < since and mended_at < call.reported_at
  }
}

test "a visit's history is every other result that bears on one of its open requests" (
  draws: [Draw; 12],
  checks: [Check; 8],
  since: Day,
) {
  world = world_of(draws, checks, since)
  for briefing in world.findings.briefings {
    visit = briefing.visit
    expected = world.results
      .filter(result => listed(visit).any(call => {
        world.could_cause(result, call) and not is_stale(result, call, day(since))
      }))
      .filter(result => not (visit is :known(fault) and fault.found.id == result.id))
      .sorted_by(result => (result.checked_at, result.id))
    expect briefing.history == expected
  }
}
