// A building, requests and helpers for the tests of other modules.
import ./layouts { Kind, Layout, System }
import ./requests { Repair, Request, Symptom, Urgency }
import ./visits { Visit }

fn system(kind: Kind, apartments: Str) -> System {
  System { kind, apartments: Set.of(apartments.words().map(word => copy word)) }
}

// Four floors of two apartments. The A side's water comes up from the street, and the B side's
// comes down from a tank. Nothing joins the two sides but the roof and the heating.
pub fn alder() -> Layout {
  var floors = Map<Text, Int>()
  for floor in 1..=4 {
    for side in ["A", "B"] { floors["{floor}{side}"] = floor }
  }

  systems: Map<Text, System> = Map.of_pairs([
    ("riser-A", system(:water_pipe, "1A 2A 3A 4A")),
    ("riser-B", system(:water_pipe, "4B 3B 2B 1B")),
    ("stack-A", system(:drain, "3A 1A 4A 2A")),
    ("loop-low", system(:heating_loop, "1A 1B 2B 2A")),
    ("loop-high", system(:heating_loop, "3A 3B 4B 4A")),
    ("roof", system(:roof, "4A 4B")),
  ])
  Layout { building: "alder", floors, systems }
}

pub fn day(number: Int) -> Moment { Moment.epoch() + 24h * number }

pub fn request(
  apartment: Str,
  symptom: Symptom,
  on: Int = 0,
  urgency: Urgency = :routine,
) -> Request {
  Request {
    id: "{apartment}@{on}",
    building: "alder",
    apartment,
    symptom,
    wording: symptom.name,
    urgency,
    reported_at: day(on),
    waited_until: day(on),
  }
}

// A request whose symptom is outside the table.
pub fn complaint(wording: Str, on: Int) -> Request {
  Request { ..request("1A", :other, on), wording }
}

pub fn repair_of(reported: Request, on: Int) -> Repair {
  waited_until = max(reported.reported_at, day(on))
  Repair { request: Request { ..reported, waited_until }, repaired_at: day(on) }
}

pub fn repair(apartment: Str, symptom: Symptom, reported: Int, repaired: Int) -> Repair {
  repair_of(request(apartment, symptom, reported), repaired)
}

// A visit's open requests.
pub fn listed(visit: Visit) -> List<Request> {
  match visit {
    :alone(single) => single.open
    :joint(inspection) => inspection.open
    :known(fault) => fault.open
  }
}
