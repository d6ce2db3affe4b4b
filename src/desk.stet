// The repairs desk's service, which lists requests a page at a time.
import error
import json { Json, RawJson }
import settings
import web
import ./requests { Backlog, Repair, Request, Symptom, Unreadable, Urgency }

pub type Desk { api: web.Client }

pub fn from_settings() -> Desk {
  url = settings.url("REPAIRS_URL") else fail error.bad_request("REPAIRS_URL isn't set")
  var api = web.Client { site: web.site(url), retry: web.Retry { max_attempts: 3 } }
  if settings.has("REPAIRS_TOKEN") { api.auth = web.bearer_from_env("REPAIRS_TOKEN", url) }
  Desk { api }
}

// Each record is read by itself, so that a bad one can't hide the others.
data Page is Json { requests: List<RawJson>, next: Text? }

type Name = Text where not it.is_blank(), "can't be blank"
type Status = open | repaired | canceled

data Record is Json {
  id: Name,
  building: Name,
  apartment: Name,
  symptom: Text,
  urgency: Urgency,
  reported_at: Moment,
  status: Status,
  repaired_at: Moment?,
}

// Returns every open request, however old, and the repairs that were made at or after `since`. It
// fails unless it gets every page.
pub fn Desk.backlog(self, since: Moment) -> Backlog {
  var page = @api.get_json<Page>("/requests?repaired_since={since}")
  var records = List<RawJson>(), cursors = Set<Text>()
  loop {
    records.extend(page.requests)
    cursor = page.next else break
    if not cursors.add(cursor) { fail error.other("its pages go around in a circle") }
    page = @api.get_json<Page>("/requests?repaired_since={since}&page={cursor}")
  }

  read_records(records, since)
}

// A request can be on two pages if the list moved between them. Only an exact copy is dropped,
// since there's no telling which of two different ones is right.
fn read_records(records: [RawJson], since: Moment) -> Backlog {
  var open = Set<Request>(), repairs = Set<Repair>(), unreadable = Set<Unreadable>()
  for raw in records {
    record = raw.decode<Record>() catch e {
      unreadable.add(Unreadable { problem: "{e}", record: raw.text() })
      continue
    }

    match (record.status, record.repaired_at) {
      (:open, _) => open.add(record.request())
      (:repaired, some(repaired_at)) => if repaired_at >= since {
        repairs.add(Repair { request: record.request(), repaired_at })
      }
      (:repaired, none) => {
        unreadable.add(Unreadable { problem: "a repair needs a repaired_at", record: raw.text() })
      }
      (:canceled, _) => {}
    }
  }

  Backlog { open: open.keys(), repairs: repairs.keys(), unreadable: unreadable.keys() }
}

fn Record.request(self) -> Request {
  Request {
    id: @id,
    building: @building,
    apartment: @apartment,
    symptom: Symptom.from_name(@symptom) else :other,
    wording: @symptom,
    urgency: @urgency,
    reported_at: @reported_at,
  }
}
