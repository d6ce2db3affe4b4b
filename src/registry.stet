// The service that keeps the buildings' layouts.
import error
import json { Json }
import settings
import web
import ./layouts { Kind, Layout, System }
import ./services { Answer, Service }

pub type Registry { api: Service }

pub fn from_settings() -> Registry {
  url = settings.url("LAYOUTS_URL") else fail error.bad_request("LAYOUTS_URL isn't set")
  site = web.site(url)
  var auth: web.Auth? = none
  if settings.has("LAYOUTS_TOKEN") { auth = web.bearer_from_env("LAYOUTS_TOKEN", url) }
  Registry { api: Service.new("the layout service", site, auth) }
}

pub fn Registry.layout(self, building: Str, patience: Duration) -> Answer<Layout> {
  record = @api.get<LayoutRecord>("/buildings/{building}/layout", patience) catch e {
    return :missing(reason_for(e))
  }

  :sent(record.layout(building) catch mistake { return :missing(mistake.problem) })
}

// Where the library's words are for a programmer, this has some for a clerk.
fn reason_for(failure: error.Error) -> Text {
  field = error.field_of(failure)
  match failure.cause {
    :missing => "none is on record"
    :invalid if failure.source is :app => "its name can't be used in an address"
    :invalid if not field.is_empty() => "the reply's field {field} is missing or can't be read"
    else => failure.operator_message()
  }
}

data LayoutRecord is Json { apartments: List<ApartmentRecord>, systems: List<SystemRecord> }
data ApartmentRecord { id: Text, floor: Int }
data SystemRecord { id: Text, kind: Text, apartments: List<Text>? }

data Mistake { problem: Text }

spec fn SystemRecord.is_read_as(self, system: System) -> Bool {
  Kind.from_name(@kind) == system.kind
    and @apartments is some(served)
    and identical(system.apartments, Set.of(served))
}

// Whether these are the recorded systems of the kinds that matter here.
spec fn has_just(systems: Map<Text, System>, records: [SystemRecord]) -> Bool {
  (every id, system in systems {
    any record in records { record.id == id and record.is_read_as(system) }
  })
    and every record in records {
      Kind.from_name(record.kind) is none
        or (systems.get(record.id) is some(system) and record.is_read_as(system))
    }
}

// A layout that contradicts itself is refused whole, since any part of it may be the wrong one.
fn LayoutRecord.layout(self, building: Str) -> Layout {
  // It has the recorded floors, and just the recorded connections, in their order.
  claim if succeeds { result.building == building }
  claim if succeeds {
    every apartment in @apartments { result.floors.get(apartment.id) == apartment.floor }
  }

  claim if succeeds { has_just(result.systems, @systems) }

  var layout = Layout { building, floors: Map(), systems: Map() }
  for apartment in @apartments {
    if layout.floors.put(apartment.id, apartment.floor) is not none {
      fail Mistake { problem: "it lists apartment {apartment.id} twice" }
    }
  }

  for at, system in @systems {
    invariant has_just(layout.systems, @systems[..at])

    kind = Kind.from_name(system.kind) else continue  // such as an elevator
    served = system.apartments
      else fail Mistake { problem: "{system.id} doesn't say which apartments it serves" }
    if served.first_where(id => not layout.floors.has(id)) is some(unknown) {
      fail Mistake { problem: "{system.id} serves {unknown}, which it doesn't list" }
    }

    // A loop may pass through an apartment twice, and the first time is the one that counts.
    apartments = Set.of(served)
    if layout.systems.put(system.id, System { kind, apartments }) is not none {
      fail Mistake { problem: "it lists system {system.id} twice" }
    }
  }

  layout
}
