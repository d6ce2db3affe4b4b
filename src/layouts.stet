// A building's recorded connections, and how far a fault in one of them can spread.
import ./requests { Request, Symptom }

// Pipes and drains run vertically. A roof's apartments are those directly beneath it.
pub type Kind = water_pipe | drain | heating_loop | roof

// For a water pipe or a heating loop, `apartments` is in the order that the water reaches them.
pub data System { kind: Kind, apartments: Set<Text> }

pub data Layout { building: Text, floors: Map<Text, Int>, systems: Map<Text, System> }

pub type Failure =
  | leak
  | rain_down_pipe  // the roof lets rain in beside a pipe, and it runs down the outside
  | roof_leak
  | blockage
  | supply_failure
  | heating_failure

// One thing that may be wrong with `system`, at the point where it meets `apartment`.
pub data Fault { failure: Failure, system: Text, apartment: Text }

table can_happen(failure: Failure, kind: Kind) -> Bool {
  :leak or :rain_down_pipe | :water_pipe or :drain => true
  :roof_leak               | :roof                 => true
  :blockage                | :drain                => true
  :supply_failure          | :water_pipe           => true
  :heating_failure         | :heating_loop         => true
  _                        | _                     => false
}

// Where a symptom can show, compared with the fault.
type Spread = nowhere | here | below | here_or_below | level_or_above | downstream | anywhere

table spread(failure: Failure, symptom: Symptom) -> Spread {
  :leak            | :leaking_pipe               => :here
  :leak            | :damp_ceiling               => :below
  :leak            | :damp_wall                  => :here_or_below
  :rain_down_pipe  | :damp_ceiling or :damp_wall => :here_or_below
  :roof_leak       | :damp_ceiling or :damp_wall => :anywhere
  :blockage        | :drain_backup               => :level_or_above
  :supply_failure  | :no_water or :low_pressure  => :downstream
  :heating_failure | :no_heat                    => :downstream
  _                | _                           => :nowhere
}

pub fn Layout.is_under_roof(self, apartment: Str) -> Bool {
  @systems.any((_, system) => system.kind == :roof and system.apartments.has(apartment))
}

// Whether the layout records that this system serves this apartment.
pub spec fn Layout.connects(self, system: Str, apartment: Str) -> Bool {
  @systems.get(system) is some(found) and found.apartments.has(apartment)
}

spec fn Layout.is_higher(self, upper: Str, lower: Str) -> Bool {
  @floors.get(upper) is some(high) and @floors.get(lower) is some(low) and high > low
}

fn Layout.is_possible(self, fault: Fault) -> Bool {
  system = @systems.get(fault.system) else return false
  can_happen(fault.failure, system.kind)
    and (fault.failure != :rain_down_pipe or @is_under_roof(fault.apartment))
}

fn Layout.reaches(self, fault: Fault, apartment: Str, symptom: Symptom) -> Bool {
  system = @systems.get(fault.system) else return false
  position = system.apartments.position(apartment) else return false
  fault_position = system.apartments.position(fault.apartment) else return false
  floor = @floors.get(apartment) else return false
  fault_floor = @floors.get(fault.apartment) else return false
  match spread(fault.failure, symptom) {
    :nowhere => false
    :here => apartment == fault.apartment
    :below => floor < fault_floor
    :here_or_below => apartment == fault.apartment or floor < fault_floor
    :level_or_above => floor >= fault_floor
    :downstream => position >= fault_position
    :anywhere => true
  }
}

pub fn Layout.could_cause(self, fault: Fault, request: Request) -> Bool {
  // Nothing spreads to another building, or without a recorded connection.
  claim if result {
    request.building == @building
      and @connects(fault.system, request.apartment)
      and @connects(fault.system, fault.apartment)
  }

  // Nobody is sent downstairs to look for a leak, or upstairs to look for a blockage.
  claim if result and fault.failure is :leak | :rain_down_pipe {
    not @is_higher(request.apartment, fault.apartment)
  }

  claim if result and fault.failure is :blockage {
    not @is_higher(fault.apartment, request.apartment)
  }

  claim if request.symptom is :other { not result }

  request.building == @building
    and @reaches(fault, request.apartment, request.symptom)
    and @is_possible(fault)
}

// A roof is one place to look, so it has one fault however many apartments are beneath it.
pub fn Layout.faults_in(self, system_id: Str) -> List<Fault> {
  system = @systems[system_id]
  places = system.apartments.keys()
  var faults = List<Fault>()
  for apartment in places.first_items(if system.kind == :roof { 1 } else { places.size }) {
    for failure in Failure.all {
      fault = Fault { failure, system: system_id, apartment }
      if @is_possible(fault) { faults.push(fault) }
    }
  }

  faults
}

// How many apartments could notice this fault. Of two faults that fit the same complaints, the one
// that reaches fewer is likelier, since it leaves fewer silent neighbors to account for.
pub fn Layout.reach(self, fault: Fault) -> Int {
  symptoms = Symptom.all.filter(symptom => spread(fault.failure, symptom) != :nowhere)
  @systems[fault.system].apartments.count(apartment => {
    symptoms.any(symptom => @reaches(fault, apartment, symptom))
  })
}

// Whether this one fault could cause all of these requests.
pub spec fn Layout.explains(self, fault: Fault, requests: [Request]) -> Bool {
  every request in requests { @could_cause(fault, request) }
}

// Returns the faults that could cause all of these requests, the likeliest first.
pub fn Layout.likely_sources(self, requests: [Request]) -> List<Fault> {
  claim every fault in result { @explains(fault, requests) }

  @faults_near(requests)
    .filter(fault => requests.all(request => @could_cause(fault, request)))
    .map(fault => (@reach(fault), fault))  // A sort would work each reach out many times.
    .sorted_by(((reach, _)) => reach)
    .map(((_, fault)) => fault)
}

// Returns the faults of each system that serves all of these requests' apartments.
fn Layout.faults_near(self, requests: [Request]) -> List<Fault> {
  var faults = List<Fault>()
  for id, system in @systems {
    if requests.all(request => system.apartments.has(request.apartment)) {
      faults.append(@faults_in(id))
    }
  }

  faults
}
