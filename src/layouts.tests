import ./samples { alder, request }

// The apartments of the sample building in which this fault could cause this symptom.
fn affected(failure: Failure, system: Str, apartment: Str, symptom: Symptom) -> Text {
  layout = alder()
  fault = Fault { failure, system, apartment }
  layout.floors.keys().filter(other => layout.could_cause(fault, request(other, symptom))).join(" ")
}

test "a leak shows where it is, and on the floors below it" {
  pipe = each("riser-A", "stack-A")
  expect affected(:leak, pipe, "3A", :leaking_pipe) == "3A"
  expect affected(:leak, pipe, "3A", :damp_ceiling) == "1A 2A"
  expect affected(:leak, pipe, "3A", :damp_wall) == "1A 2A 3A"
  expect affected(:leak, pipe, "3A", each(Symptom.no_heat, :no_water, :drain_backup)) == ""
}

test "rain shows beneath the roof, and runs down a pipe only from an apartment that's there" {
  symptom = each(Symptom.damp_ceiling, :damp_wall)
  expect affected(:roof_leak, "roof", "4A", symptom) == "4A 4B"
  expect affected(:rain_down_pipe, "riser-B", "4B", symptom) == "1B 2B 3B 4B"
  expect affected(:rain_down_pipe, "riser-B", "3B", symptom) == ""
  expect affected(:rain_down_pipe, "riser-B", "4B", :leaking_pipe) == ""
}

expect affected(:blockage, "stack-A", "2A", :drain_backup) == "2A 3A 4A"

test "a supply fails downstream, whether that's up or down" {
  symptom = each(Symptom.no_water, :low_pressure)
  expect affected(:supply_failure, "riser-A", "3A", symptom) == "3A 4A"
  expect affected(:supply_failure, "riser-B", "3B", symptom) == "1B 2B 3B"
  expect affected(:heating_failure, "loop-low", "1B", :no_heat) == "1B 2A 2B"
}

test "a fault needs a system of the right kind, at an apartment that it serves" {
  expect affected(:blockage, "riser-A", "1A", :drain_backup) == ""
  expect affected(:leak, "loop-low", "2A", :damp_ceiling) == ""
  expect affected(:leak, "riser-A", "4B", :damp_ceiling) == ""
  expect affected(:leak, "riser-Z", "4A", :damp_ceiling) == ""
}

test "on one floor, a blockage reaches the apartment next door, but a leak doesn't" {
  var layout = alder()
  layout.systems["stack-A"].apartments.add("2B")
  at_2a = Fault { failure: :blockage, system: "stack-A", apartment: "2A" }
  expect layout.could_cause(at_2a, request("2B", :drain_backup))
  expect not layout.could_cause(Fault { ..at_2a, failure: :leak }, request("2B", each(Symptom.all)))
}

test "a fault's reach is the apartments that could notice it" {
  expect alder().reach(Fault { failure: :leak, system: "stack-A", apartment: "3A" }) == 3
  expect alder().reach(Fault { failure: :blockage, system: "stack-A", apartment: "3A" }) == 2
}

test "each place on a system has the faults of its kind" {
  expect alder().faults_in("roof").size == 1
  expect alder().faults_in("loop-low").size == 4
  expect alder().faults_in("stack-A").size == 4 + 4 + 1
}
