// What tenants have reported, and what the desk has done about it.

// The least urgent comes first.
pub table Urgency | level: Int {
  routine         | 0
  urgent          | 1
  emergency       | 2
}

// The claims about urgency compare levels, so they rest on this.
claim Urgency.routine.level < Urgency.urgent.level < Urgency.emergency.level

// Symptoms that one fault can cause. `max_gap` is the longest silence between two reports of the
// same fault. Damp takes weeks to show, but everyone notices at once when the water stops.
pub table Trouble | max_gap: Duration {
  damp            | 24h * 21
  drainage        | 24h * 7
  heating         | 24h * 3
  supply          | 24h * 2
}

// With `leaking_pipe`, the tenant can see where the water is coming out. `other` is anything that
// no shared system causes, such as a broken lock.
pub table Symptom | trouble: Trouble? {
  damp_ceiling    | :damp
  damp_wall       | :damp
  leaking_pipe    | :damp
  drain_backup    | :drainage
  no_water        | :supply
  low_pressure    | :supply
  no_heat         | :heating
  other           | none
}

pub data Request {
  id: Text,
  building: Text,
  apartment: Text,
  symptom: Symptom,
  wording: Text,  // the desk's word for the symptom, which says more than `other`
  urgency: Urgency,
  reported_at: Moment,
  waited_until: Moment,  // the time of its repair, if it has one that counts (see waits.stet)
} where reported_at <= waited_until

// What a request is about. A damp ceiling and a damp wall are the same trouble, and a symptom
// outside the table goes by the desk's word.
pub type Topic = trouble(Trouble) | word(Text)

// Returns none if the desk's word says nothing.
pub fn Request.topic(self) -> Topic? {
  if @symptom.trouble is some(trouble) { return Topic.trouble(trouble) }
  if @wording == "other" or @wording.is_blank() { return none }
  Topic.word(@wording)
}

// The rule in README.md, written without `topic` or the table of symptoms.
pub spec fn have_same_trouble(one: Request, other: Request) -> Bool {
  match one.symptom {
    :damp_ceiling | :damp_wall | :leaking_pipe =>
      other.symptom is :damp_ceiling | :damp_wall | :leaking_pipe
    :no_water | :low_pressure => other.symptom is :no_water | :low_pressure
    :drain_backup | :no_heat => other.symptom == one.symptom
    :other => other.symptom is :other
      and other.wording == one.wording
      and not (one.wording == "other" or one.wording.is_blank())
  }
}

// What a tenant reported, which stays the same as the desk raises, closes and reopens the request.
pub data Call { id: Text, building: Text, apartment: Text, symptom: Symptom, reported_at: Moment }

pub fn Request.call(self) -> Call {
  Call {
    id: @id,
    building: @building,
    apartment: @apartment,
    symptom: @symptom,
    reported_at: @reported_at,
  }
}

// A repair, as one record tells of it. If that record is open, the request was reopened.
pub data Repair { request: Request, repaired_at: Moment, is_reopened: Bool = false }

// Whether this is a repair of that request's call, and has the same wait.
pub spec fn Repair.is_of(self, request: Request) -> Bool {
  @request.call() == request.call() and @request.waited_until == request.waited_until
}

pub spec fn are_of_others(repairs: [Repair], requests: [Request]) -> Bool {
  every repair in repairs {
    every request in requests { not repair.is_of(request) }
  }
}

// A record that may be an open request, so a person has to look at it.
pub data Unreadable { problem: Text, record: Text }

pub data Backlog {
  open: List<Request> = [],
  repairs: List<Repair> = [],      // from --since on
  old_repairs: List<Repair> = [],  // of reopened requests, and only used by `reopened_calls`
  unreadable: List<Unreadable> = [],
}

// A request was reopened however old its repair is, though only a recent one marks it CAME BACK.
pub fn Backlog.reopened_calls(self) -> Set<Call> {
  claim every call: Call {
    result.has(call) == any repair in @repairs + @old_repairs {
      repair.is_reopened and repair.request.call() == call
    }
  }

  Set.of(reopened_in(@repairs) + reopened_in(@old_repairs))
}

fn reopened_in(repairs: [Repair]) -> List<Call> {
  repairs.filter(repair => repair.is_reopened).map(repair => repair.request.call())
}

pub spec fn times_in(requests: [Request], request: Request) -> Int {
  requests.count(other => other == request)
}

// Sorts the most urgent first, and then the one that has waited longest.
pub fn Request.place_in_queue(self) -> (Int, Moment, Str) {
  (-@urgency.level, @reported_at, @id[..])
}

// Whether two requests' waits overlap, or are no further apart than README.md's table allows for
// the first one's symptom. It has its own numbers, so that a slip in the tables above can't change
// it too.
pub spec fn are_close(one: Request, other: Request) -> Bool {
  days = match one.symptom {
    :damp_ceiling | :damp_wall | :leaking_pipe => 21
    :drain_backup => 7
    :no_heat => 3
    :no_water | :low_pressure => 2
    :other => return false
  }

  last_start = max(one.reported_at.micros(), other.reported_at.micros())
  first_end = min(one.waited_until.micros(), other.waited_until.micros())
  last_start - first_end <= days * 86_400_000_000
}

// Whether the two waits are close enough for both requests to be about the same fault.
pub fn Request.is_near(self, other: Request) -> Bool {
  claim result == are_close(self, other)

  trouble = @symptom.trouble else return false
  other.reported_at - @waited_until <= trouble.max_gap
    and @reported_at - other.waited_until <= trouble.max_gap
}

// Sorts the oldest first.
pub fn Request.place_in_time(self) -> (Moment, Str) { (@reported_at, @id[..]) }
