import ./requests { Symptom }
import ./samples { alder, repair, request }

// Names the likely sources in order, or is empty if these can't share an inspection.
fn sources(open: [Request], repairs: [Repair] = []) -> Text {
  inspection = Inspection.of(alder(), open, repairs) else return ""
  inspection.sources
    .map(fault => "{fault.failure.name} {fault.system} {fault.apartment}")
    .join(", ")
}

test "damp ceilings point upstairs, to the nearest floor first" {
  expect sources([request("1B", :damp_ceiling), request("2B", :damp_ceiling)])
    == "leak riser-B 3B, leak riser-B 4B, rain_down_pipe riser-B 4B"
}

test "a leak that a tenant can see is the source, on any pipe that goes through there" {
  expect sources([request("1A", :damp_ceiling), request("4A", :leaking_pipe)])
    == "leak riser-A 4A, leak stack-A 4A"
}

test "a damp ceiling on the top floor points to the roof" {
  top = request("4B", :damp_ceiling)
  expect sources([top, request("4A", :damp_ceiling)]) == "roof_leak roof 4A"
  expect sources([top, request("3B", :damp_ceiling)]) == "rain_down_pipe riser-B 4B"
}

test "one connection has to explain them all, and not just each pair of neighbors" {
  apartments: [Str] = ["3A", "4A", "4B"]
  expect sources(apartments.map(apartment => request(apartment, :damp_ceiling))) == ""
}

test "requests that no one fault could cause don't share an inspection" {
  leak = request("2A", :leaking_pipe)
  other = each(
    request("3A", :damp_ceiling),
    request("1B", :damp_ceiling),
    request("1A", :no_heat),
    request("9Z", :damp_ceiling),
    Request { ..request("1A", :damp_ceiling), building: "birch" },
  )
  expect sources([leak, other]) == ""
}

test "an apartment is one witness, however often it calls" {
  calls = [request("1A", :damp_ceiling, 0), request("1A", :damp_wall, 1)]
  expect sources(calls, [repair("1A", :damp_ceiling, 0, 1)]) == ""
  expect Inspection.of(alder(), calls + [request("2A", :damp_wall, 2)], [])?.witnesses.size == 2
}

test "each kind of trouble allows its own gap, to the millisecond" {
  (symptom, days) = each((Symptom.damp_wall, 21), (:drain_backup, 7), (:no_heat, 3), (:no_water, 2))
  first = request("1A", symptom, 0)
  second = request("2A", symptom, days)
  expect sources([first, second]) != ""
  late = second.reported_at + 1ms
  expect sources([first, Request { ..second, reported_at: late, waited_until: late }]) == ""
}

test "a repair is a witness if its wait is close to an open request" {
  open = [request("1A", :damp_ceiling, 50)]
  expect sources(open, [repair("2A", :damp_ceiling, 0, 29)]) != ""
  expect sources(open, [repair("2A", :damp_ceiling, 71, 99)]) != ""
  expect sources(open, [repair("2A", :damp_ceiling, 0, 99)]) != ""
  expect sources(open, [repair("2A", :damp_ceiling, 0, 28)]) == ""
  expect sources(open, [repair("2A", :damp_ceiling, 72, each(50, 99))]) == ""
  expect sources([], [repair("1A", :damp_wall, 0, 1), repair("2A", :damp_wall, 0, 1)]) == ""
}
