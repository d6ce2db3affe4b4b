import ./draws { Choices, Draw }
import ./layouts { Kind, System }
import ./requests { Backlog, Symptom }
import ./samples { alder, listed, request }

fn summary(open: [Request]) -> List<Text> {
  plan(open, [], Set(), Map.of_pairs([("alder", alder())])).map(visit => {
    "{visit.urgency().name} {listed(visit).map(request => request.id).join(" ")}"
  })
}

test "an inspection takes the place of its most urgent request" {
  open = [
    request("1B", :other, 0),
    request("1A", :damp_ceiling, 1),
    request("2B", :other, 2, :urgent),
    request("3B", :other, 4, :emergency),
    request("3A", :leaking_pipe, 3, :emergency),
  ]
  expect summary(open) == ["emergency 1A@1 3A@3", "emergency 3B@4", "urgent 2B@2", "routine 1B@0"]
}

test "a shared single visit takes the place of its oldest request of the highest urgency" {
  open = [
    request("1A", :no_heat, 0),
    request("2B", :other, 1, :urgent),
    request("1A", :no_heat, 2, :urgent),
    request("3B", :other, 3, :urgent),
    request("1A", :no_heat, 4, :urgent),
  ]
  expect summary(open) == ["urgent 2B@1", "urgent 1A@0 1A@2 1A@4", "urgent 3B@3"]
}

test "two versions of a request share a single visit, unless a third is in another apartment" {
  versions = [request("1A", :no_heat), request("1A", :no_heat, 0, :urgent)]
  expect summary(versions) == ["urgent 1A@0 1A@0"]
  expect summary(versions + [Request { ..versions[0], apartment: "1B" }]).size == 3
}

test "apartments of the same name in other buildings are visited alone" {
  open = ["1A", "2A"].map(name => Request { ..request(name, :damp_ceiling), building: "birch" })
  expect summary(open + [request("3A", :damp_ceiling, 1)]).size == 3
}

test "a request that's in two apartments is left out, and its neighbors are still grouped" {
  moved = request("1A", :no_heat)
  open = [moved, Request { ..moved, apartment: "1B" }]
    + ["2A", "2B"].map(name => request(name, :no_heat))
  expect summary(open) == ["routine 1A@0", "routine 1A@0", "routine 2A@0 2B@0"]
}

test "two buildings may use the same id" {
  open = [request("1A", :no_heat), request("1B", :no_heat)]
  elsewhere = Request { ..request("7", :no_heat, 1), building: "birch", id: open[0].id }
  expect summary(open + [elsewhere]) == ["routine 1A@0 1B@0", "routine 1A@0"]
}

test "reports from the far future and past are listed" {
  open = [request("1A", :no_heat, 2_900_000), request("1B", :no_heat, -700_000)]
  expect summary(open) == ["routine 1B@-700000", "routine 1A@2900000"]
}

// ## Generated buildings, against a model

// Apartment n is on floor n / 2. There are few of them, so that things overlap.
type Apartment = Int where 0 <= it <= 5
type Line { kind: Kind, apartments: [Apartment; 5] }

const choices = Choices {
  apartments: ["0", "1", "2", "3", "4", "5"],
  symptoms: Symptom.all,
  last_report: 45,
  last_repair: 45,
}

fn layout_of(lines: [Line]) -> Layout {
  var layout = Layout { building: "alder", floors: Map(), systems: Map() }
  for number in 0..=5 { layout.floors["{number}"] = number / 2 }
  for at, line in lines {
    apartments = Set.of(line.apartments.map(number => "{number}"))
    layout.systems["line {at}"] = System { kind: line.kind, apartments }
  }

  layout
}

fn number_of(request: Request) -> Int { request.apartment.to_int() else panic("it's a number") }

// The model, which calls nothing of the program's.
fn has_one_cause(lines: [Line], requests: [Request]) -> Bool {
  lines.any(line => {
    requests.all(request => line.apartments.any(served => served == number_of(request)))
      and line.apartments.any(source => fails_at(lines, line, source, requests))
  })
}

fn fails_at(lines: [Line], line: Line, source: Apartment, requests: [Request]) -> Bool {
  is_pipe = line.kind is :water_pipe | :drain
  is_roofed = lines.any(other => other.kind is :roof and other.apartments.has(source))
  leaks = requests.all(request => {
    is_here = number_of(request) == source
    is_below = number_of(request) / 2 < source / 2
    match request.symptom {
      :leaking_pipe => is_here
      :damp_ceiling => is_below
      :damp_wall => is_here or is_below
      else => false
    }
  })

  is_damp = requests.all(request => request.symptom is :damp_ceiling | :damp_wall)
  drips =
    requests.all(request => number_of(request) == source or number_of(request) / 2 < source / 2)

  // A blockage at the bottom, or a failure at the start, reaches every apartment on its line.
  (is_pipe and leaks)
    or (is_pipe and is_roofed and is_damp and drips)
    or (line.kind is :roof and is_damp)
    or (line.kind is :drain and requests.all(r => r.symptom is :drain_backup))
    or (line.kind is :water_pipe and requests.all(r => r.symptom is :no_water | :low_pressure))
    or (line.kind is :heating_loop and requests.all(r => r.symptom is :no_heat))
}

fn is_close(request: Request, other: Request) -> Bool {
  days = match request.symptom {
    :drain_backup => 7
    :no_heat => 3
    :no_water | :low_pressure => 2
    else => 21
  }

  (first, second) = if request.reported_at <= other.reported_at {
    (request, other)
  } else {
    (other, request)
  }

  second.reported_at <= first.waited_until + 24h * days
}

test "every group has one cause, and no two witnesses of one are left apart" (
  lines: [Line; 4],
  draws: [Draw; 24],
) {
  Backlog { open, repairs, .. } = choices.backlog(draws)
  visits = plan(open, repairs, Set(), Map.of_pairs([("alder", layout_of(lines))]))
  expect visits.flat_map(listed).sorted_by(r => r.id) == open.sorted_by(r => r.id)
  expect visits.is_sorted_by(visit => listed(visit).map(r => -Int(r.urgency)).min() else 0)

  var alone = List<Request>()
  for visit in visits {
    match visit {
      :alone(single) => alone.extend(single.open)
      :known(_) => panic("nothing was found")
      :joint(inspection) => {
        all = inspection.open + inspection.repairs.map(repair => repair.request)
        expect has_one_cause(lines, all) and all.any(r => r.apartment != all[0].apartment)
        for i in 1..inspection.open.size {
          expect inspection.open[..i].any(earlier => is_close(inspection.open[i], earlier))
        }
      }
    }
  }

  for one in alone {
    for other in alone + repairs.map(repair => repair.request) {
      if other.apartment != one.apartment and is_close(one, other) {
        expect not has_one_cause(lines, [one, other])
      }
    }
  }
}

test "two neighbors with one cause are never parted just for the sake of repairs" (
  lines: [Line; 4],
  draws: [Draw; 24],
) {
  Backlog { open, repairs, .. } = choices.backlog(draws)
  visits = plan(open, repairs, Set(), Map.of_pairs([("alder", layout_of(lines))]))
  without_neighbors = visits.map(listed)
    .filter(group => group.all(r => r.apartment == group[0].apartment))
    .flat_map(group => group)
  for one in without_neighbors {
    for other in without_neighbors {
      if other.apartment != one.apartment and is_close(one, other) {
        expect not has_one_cause(lines, [one, other])
      }
    }
  }
}

test "no request is both visited alone and cited" (lines: [Line; 4], draws: [Draw; 24]) {
  Backlog { open, repairs, .. } = choices.backlog(draws)
  visits = plan(open, repairs, Set(), Map.of_pairs([("alder", layout_of(lines))]))
  alone = visits.filter(visit => visit is :alone(_)).flat_map(listed).map(r => r.id)
  for visit in visits {
    :joint(inspection) = visit else continue
    expect not inspection.repairs.any(repair => alone.has(repair.request.id))
  }
}

fn trouble_of(request: Request) -> Str {
  match request.symptom {
    :damp_ceiling | :damp_wall | :leaking_pipe => "damp"
    :no_water | :low_pressure => "supply"
    :drain_backup => "drainage"
    :no_heat => "heating"
    :other => request.id
  }
}

test "a single visit has all that's alone with its apartment and trouble, and nothing else" (
  lines: [Line; 4],
  draws: [Draw; 24],
  has_layout: Bool,
) {
  Backlog { open, repairs, .. } = choices.backlog(draws)
  var by_building = Map<Text, Layout>()
  if has_layout { by_building["alder"] = layout_of(lines) }
  singles = plan(open, repairs, Set(), by_building).filter(visit => visit is :alone(_)).map(listed)
  alone = singles.flat_map(single => single).sorted_by(r => (r.reported_at, r.id))
  for single in singles {
    expect single == alone.filter(
      r => r.apartment == single[0].apartment and trouble_of(r) == trouble_of(single[0])
    )
  }
}

test "the order that requests arrive in doesn't matter" (lines: [Line; 4], draws: [Draw; 24]) {
  Backlog { open, repairs, .. } = choices.backlog(draws)
  by_building: Map<Text, Layout> = Map.of_pairs([("alder", layout_of(lines))])
  expect plan(open, repairs, Set(), by_building).map(listed)
    == plan(open.reversed(), repairs.reversed(), Set(), by_building).map(listed)
}
