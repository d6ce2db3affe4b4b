// What tenants have reported, and what the desk has done about it.

// The least urgent comes first.
pub table Urgency | level: Int {
  routine         | 0
  urgent          | 1
  emergency       | 2
}

pub type Symptom =
  | damp_ceiling
  | damp_wall
  | leaking_pipe  // the tenant can see where the water is coming out
  | drain_backup
  | no_water
  | low_pressure
  | no_heat
  | other  // anything that a shared system doesn't cause, such as a broken lock

pub data Request {
  id: Text,
  building: Text,
  apartment: Text,
  symptom: Symptom,
  wording: Text,  // the desk's word for the symptom, which says more than `other`
  urgency: Urgency,
  reported_at: Moment,
}

// A request that was closed by a repair.
pub data Repair { request: Request, repaired_at: Moment }

// A record that may be an open request, so a person has to look at it.
pub data Unreadable { problem: Text, record: Text }

pub data Backlog {
  open: List<Request> = [],
  repairs: List<Repair> = [],
  unreadable: List<Unreadable> = [],
}

// Sorts the most urgent first, and then the one that has waited longest.
pub fn Request.place_in_queue(self) -> (Int, Moment, Str) {
  (-@urgency.level, @reported_at, @id[..])
}
