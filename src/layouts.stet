// A building's recorded connections, how far a fault in one of them can spread, and which faults
// inspections have ruled out.
import ./requests { Request, Symptom }
import ./results { Results, Scope }

// Pipes and drains run vertically. A roof's apartments are those directly beneath it.
pub type Kind = water_pipe | drain | heating_loop | roof

// For a water pipe or a heating loop, `apartments` is in the order that the water reaches them.
pub data System { kind: Kind, apartments: Set<Text> }

pub data Layout {
  building: Text,
  floors: Map<Text, Int>,
  systems: Map<Text, System>,
  results: Results = Results.of([]),
}

pub type Failure =
  | leak
  | rain_down_pipe  // the roof lets rain in beside a pipe, and it runs down the outside
  | roof_leak
  | blockage
  | supply_failure
  | heating_failure

// One thing that may be wrong with `system`, at the point where it meets `apartment`.
pub data Fault { failure: Failure, system: Text, apartment: Text }

table can_happen(failure: Failure, kind: Kind) -> Bool {
  :leak or :rain_down_pipe | :water_pipe or :drain => true
  :roof_leak               | :roof                 => true
  :blockage                | :drain                => true
  :supply_failure          | :water_pipe           => true
  :heating_failure         | :heating_loop         => true
  _                        | _                     => false
}

// Where a symptom can show, compared with the fault.
type Spread = nowhere | here | below | here_or_below | level_or_above | downstream | anywhere

table spread(failure: Failure, symptom: Symptom) -> Spread {
  :leak            | :leaking_pipe               => :here
  :leak            | :damp_ceiling               => :below
  :leak            | :damp_wall                  => :here_or_below
  :rain_down_pipe  | :damp_ceiling or :damp_wall => :here_or_below
  :roof_leak       | :damp_ceiling or :damp_wall => :anywhere
  :blockage        | :drain_backup               => :level_or_above
  :supply_failure  | :no_water or :low_pressure  => :downstream
  :heating_failure | :no_heat                    => :downstream
  _                | _                           => :nowhere
}

pub fn Layout.is_under_roof(self, apartment: Str) -> Bool {
  @systems.any((_, system) => system.kind == :roof and system.apartments.has(apartment))
}

// Whether the layout records that this system serves this apartment.
pub spec fn Layout.connects(self, system: Str, apartment: Str) -> Bool {
  @systems.get(system) is some(found) and found.apartments.has(apartment)
}

spec fn Layout.is_higher(self, upper: Str, lower: Str) -> Bool {
  @floors.get(upper) is some(high) and @floors.get(lower) is some(low) and high > low
}

// Whether this system's water gets to `first` before it gets to `second`.
spec fn Layout.is_upstream(self, system: Str, first: Str, second: Str) -> Bool {
  @systems.get(system) is some(found)
    and found.apartments.position(first) is some(earlier)
    and found.apartments.position(second) is some(later)
    and earlier < later
}

// What a symptom may be blamed on. This is written from the symptom's side, and without the tables
// above, so that a slip in one of them can't change it too.
spec fn may_blame(symptom: Symptom, failure: Failure, kind: Kind) -> Bool {
  is_pipe = kind is :water_pipe | :drain
  match symptom {
    :damp_ceiling | :damp_wall =>
      (is_pipe and failure is :leak | :rain_down_pipe) or (kind is :roof and failure is :roof_leak)
    :leaking_pipe => is_pipe and failure is :leak
    :drain_backup => kind is :drain and failure is :blockage
    :no_water | :low_pressure => kind is :water_pipe and failure is :supply_failure
    :no_heat => kind is :heating_loop and failure is :heating_failure
    :other => false
  }
}

// Whether the request comes from where README.md's table says that this fault can show.
spec fn Layout.is_in_path(self, fault: Fault, request: Request) -> Bool {
  // Whatever the table says, nobody is sent downstairs to look for a leak, upstairs to look for a
  // blockage, or downstream to look for what has cut off the heat or the water.
  claim if result {
    match fault.failure {
      :leak | :rain_down_pipe => not @is_higher(request.apartment, fault.apartment)
      :blockage => not @is_higher(fault.apartment, request.apartment)
      :supply_failure | :heating_failure =>
        not @is_upstream(fault.system, request.apartment, fault.apartment)
      :roof_leak => true
    }
  }

  is_here = request.apartment == fault.apartment
  is_below = @is_higher(fault.apartment, request.apartment)
  match fault.failure {
    :leak => (is_here and request.symptom != :damp_ceiling)
      or (is_below and request.symptom != :leaking_pipe)
    :rain_down_pipe => (is_here or is_below)
      and any _, roof in @systems { roof.kind is :roof and roof.apartments.has(fault.apartment) }
    :roof_leak => true
    :blockage => @floors.has(fault.apartment) and @floors.has(request.apartment) and not is_below
    :supply_failure | :heating_failure =>
      not @is_upstream(fault.system, request.apartment, fault.apartment)
  }
}

fn Layout.is_possible(self, fault: Fault) -> Bool {
  system = @systems.get(fault.system) else return false
  can_happen(fault.failure, system.kind)
    and (fault.failure != :rain_down_pipe or @is_under_roof(fault.apartment))
}

pub fn Layout.has_fault_in(self, scope: Scope) -> Bool {
  match scope {
    :at(fault) =>
      @is_possible(fault) and @systems.get(fault.system)?.apartments.has(fault.apartment) == true
    :whole(failure, system) => @systems.get(system) is some(found)
      and found.apartments.any(apartment => @is_possible(Fault { failure, system, apartment }))
  }
}

fn Layout.reaches(self, fault: Fault, apartment: Str, symptom: Symptom) -> Bool {
  system = @systems.get(fault.system) else return false
  position = system.apartments.position(apartment) else return false
  fault_position = system.apartments.position(fault.apartment) else return false
  match spread(fault.failure, symptom) {
    :nowhere => false
    :here => apartment == fault.apartment
    :below => @is_below(apartment, fault) == true
    :here_or_below => apartment == fault.apartment or @is_below(apartment, fault) == true
    :level_or_above => @is_below(apartment, fault) == false
    :downstream => position >= fault_position
    :anywhere => true
  }
}

// Returns none unless both floors are on record.
fn Layout.is_below(self, apartment: Str, fault: Fault) -> Bool? {
  floor = try @floors.get(apartment)
  fault_floor = try @floors.get(fault.apartment)
  floor < fault_floor
}

// Whether this fault could cause the request, whatever has been checked.
pub fn Layout.spreads_to(self, fault: Fault, request: Request) -> Bool {
  // It's exactly README.md's table, so a roof is never blamed for no heat, and no fault that fits
  // is ruled out.
  claim result
    == (request.building == @building
      and @connects(fault.system, request.apartment)
      and @connects(fault.system, fault.apartment)
      and may_blame(request.symptom, fault.failure, @systems[fault.system].kind)
      and @is_in_path(fault, request))

  request.building == @building
    and @reaches(fault, request.apartment, request.symptom)
    and @is_possible(fault)
}

// Whether this fault could cause the request, and hasn't been checked clear since the report.
pub fn Layout.could_cause(self, fault: Fault, request: Request) -> Bool {
  claim result
    == (@spreads_to(fault, request) and not @results.was_clear_since(fault, request.reported_at))

  @spreads_to(fault, request) and not @results.rules_out(fault, request)
}

// Whether none of these faults has been checked clear since the report. `layouts` is by building.
pub spec fn heeds_checks(sources: [Fault], request: Request, layouts: Map<Text, Layout>) -> Bool {
  every fault in sources {
    layouts.get(request.building) is some(layout)
      and not layout.results.was_clear_since(fault, request.reported_at)
  }
}

// Whether a fault in this scope could cause the request, whatever has been checked.
pub fn Layout.could_come_from(self, scope: Scope, request: Request) -> Bool {
  claim result == any fault: Fault { scope.covers(fault) and @spreads_to(fault, request) }

  // The symptom is the quickest to test, and settles most cases.
  match scope {
    :at(fault) => spread(fault.failure, request.symptom) != :nowhere and @spreads_to(fault, request)
    :whole(failure, system) => spread(failure, request.symptom) != :nowhere
      and @systems.get(system) is some(found)
      and found.apartments.has(request.apartment)
      and found.apartments.any(
        apartment => @spreads_to(Fault { failure, system, apartment }, request)
      )
  }
}

// A roof is one place to look, so it has one fault however many apartments are beneath it. That
// one is put at its first apartment.
pub spec fn Layout.as_listed(self, fault: Fault) -> Fault {
  claim every request: Request {
    @could_cause(result, request) == @could_cause(fault, request)
  }

  claim every request: Request {
    if @could_cause(fault, request) { @lists(result) }
  }

  if fault.failure is :roof_leak
      and @systems.get(fault.system) is some(roof)
      and roof.apartments.has(fault.apartment) {
    Fault { ..fault, apartment: roof.apartments.key_at(0) }
  } else {
    fault
  }
}

// Whether this is one of the places to look.
pub spec fn Layout.lists(self, fault: Fault) -> Bool {
  system = @systems.get(fault.system) else return false
  position = system.apartments.position(fault.apartment) else return false
  @is_possible(fault) and (system.kind != :roof or position == 0)
}

pub fn Layout.faults_in(self, system_id: Str) -> List<Fault> {
  proved require @systems.has(system_id)
  claim every fault in result { fault.system == system_id }
  claim every fault: Fault {
    if fault.system == system_id and @lists(fault) { result.has(fault) }
  }

  system = @systems[system_id]
  places = system.apartments.keys()
  var faults = List<Fault>()
  for at, apartment in places.first_items(if system.kind == :roof { 1 } else { places.size }) {
    invariant every fault: Fault {
      if fault.system == system_id and @is_possible(fault) and places[..at].has(fault.apartment) {
        faults.has(fault)
      }
    }

    for failure in Failure.all {
      fault = Fault { failure, system: system_id, apartment }
      if @is_possible(fault) { faults.push(fault) }
    }
  }

  faults
}

// How many apartments could notice this fault. Of two faults that fit the same complaints, the one
// that reaches fewer is likelier, since it leaves fewer silent neighbors to account for.
pub fn Layout.reach(self, fault: Fault) -> Int {
  proved require @systems.has(fault.system)

  symptoms = Symptom.all.filter(symptom => spread(fault.failure, symptom) != :nowhere)
  @systems[fault.system].apartments.count(apartment => {
    symptoms.any(symptom => @reaches(fault, apartment, symptom))
  })
}

// Whether this one fault could cause all of these requests.
pub spec fn Layout.explains(self, fault: Fault, requests: [Request]) -> Bool {
  every request in requests { @could_cause(fault, request) }
}

// Returns the faults that could cause all of these requests, the likeliest first.
pub fn Layout.likely_sources(self, requests: [Request]) -> List<Fault> {
  claim every fault in result { @explains(fault, requests) }
  claim every fault: Fault {
    if @lists(fault) and @explains(fault, requests) { result.has(fault) }
  }

  @faults_near(requests)
    .filter(fault => requests.all(request => @could_cause(fault, request)))
    .map(fault => (@reach(fault), fault))  // A sort would work each reach out many times.
    .sorted_by(((reach, _)) => reach)
    .map(((_, fault)) => fault)
}

// Returns the faults of each system that serves all of these requests' apartments.
fn Layout.faults_near(self, requests: [Request]) -> List<Fault> {
  claim every fault: Fault {
    if @lists(fault) and @explains(fault, requests) { result.has(fault) }
  }

  var faults = List<Fault>()
  for id, system in @systems {
    invariant every fault: Fault {
      if @lists(fault) and @explains(fault, requests) {
        _rest.has(fault.system) or faults.has(fault)
      }
    }

    if requests.all(request => system.apartments.has(request.apartment)) {
      faults.append(@faults_in(id))
    }
  }

  faults
}
