// The repairs desk's service, which lists requests a page at a time, and inspections' results.
import error
import json { Json, RawJson }
import settings
import web
import ./requests { Backlog, Repair, Request, Symptom, Unreadable, Urgency }
import ./services { Answer, Service }
import ./waits

// There's no list without every page, so a short --wait doesn't hurry them.
const least_time_for_page: Duration = 30s

pub type Desk { api: Service }
pub type PageCount = Int where it >= 1

pub fn from_settings() -> Desk {
  url = settings.url("REPAIRS_URL") else fail error.bad_request("REPAIRS_URL isn't set")
  site = web.site(url)
  var auth: web.Auth? = none
  if settings.has("REPAIRS_TOKEN") { auth = web.bearer_from_env("REPAIRS_TOKEN", url) }
  Desk { api: Service.new("the desk", site, auth) }
}

// Each record is read by itself, so that a bad one can't hide the others.
data Page is Json { requests: List<RawJson>, next: Text? }

spec fn Page.is_last(self) -> Bool { @next is none or @next == "" }

type Name = Text where not it.is_blank(), "can't be blank"
type Status = open | repaired | canceled

data Record is Json {
  id: Name,
  building: Name,
  apartment: Name,
  symptom: Text,
  urgency: Urgency,
  reported_at: Moment,
  status: Status,
  repaired_at: Moment?,
}

// Whether the request says what the record does.
spec fn Record.is_read_as(self, request: Request) -> Bool {
  request.id == @id
    and request.building == @building
    and request.apartment == @apartment
    and request.wording == @symptom
    and request.symptom == (Symptom.from_name(@symptom) else :other)
    and request.urgency == @urgency
    and request.reported_at == @reported_at
}

spec fn Record.tells_of(self, repair: Repair) -> Bool {
  @is_read_as(repair.request)
    and @repaired_at == repair.repaired_at
    and repair.is_reopened == (@status is :open)
}

// Whether this record is where it belongs in the backlog. Whatever its status, its repair is
// left out only if it's old and the request wasn't reopened.
spec fn is_kept(
  raw: RawJson,
  since: Moment,
  open: [Request],
  repairs: [Repair],
  old_repairs: [Repair],
  unreadable: [Unreadable],
) -> Bool {
  opaque
  is_shown = any entry in unreadable { entry.record == raw.text() }
  record = raw.decode<Record>() catch _ { return is_shown }
  is_listed = any request in open { record.is_read_as(request) }
  is_repair_kept = if record.repaired_at is some(at) and at >= since {
    any repair in repairs { record.tells_of(repair) }
  }

  is_repair_kept and match record.status {
    :open => is_listed
      and if record.repaired_at is some(at) and at < since {
        any repair in old_repairs { record.tells_of(repair) }
      }
    :repaired => if record.repaired_at is none { is_shown }
    :canceled => true
  }
}

spec fn has_open(records: [RawJson], request: Request) -> Bool {
  any raw in records {
    raw.decode<Record>() returns record and record.status is :open and record.is_read_as(request)
  }
}

spec fn has_repair(records: [RawJson], repair: Repair) -> Bool {
  any raw in records {
    raw.decode<Record>() returns record and record.tells_of(repair)
  }
}

// Returns every open request, however old, and the repairs that were made at or after `since`. It
// fails unless it gets every page.
pub fn Desk.backlog(self, since: Moment, max_pages: PageCount, patience: Duration) -> Backlog {
  // It stops only at a page that says it's the last, and keeps the records of every page.
  claim if succeeds { Service.get<Page> never failed }
  claim if succeeds { last Service.get<Page> returned reply and reply.is_last() }

  claim if succeeds {
    every Service.get<Page>(_, _, _) returned reply {
      every raw in reply.requests {
        is_kept(raw, since, result.open, result.repairs, result.old_repairs, result.unreadable)
      }
    }
  }

  claim if succeeds {
    result.open.all_distinct(r => (r.call(), r.wording, r.urgency))
  }

  claim if succeeds { waits.are_right(result.open, result.repairs) }

  // It asks for nothing after the last page.
  claim before Service.get<Page>(_, _, _) {
    every Service.get<Page>(_, _, _) returned reply { not reply.is_last() }
  }

  // Whatever the desk sends, it can't keep this asking.
  claim Service.get<Page>.calls.size <= max_pages

  time_for_page = max(patience, least_time_for_page)
  var page = @api.get<Page>("/requests?repaired_since={since}", time_for_page)
  var records = List<RawJson>(), cursors = Set<Text>()
  loop {
    invariant Service.get<Page>.calls.size == cursors.size + 1 <= max_pages
    invariant last Service.get<Page> returned reply and identical(reply, page)
    invariant every Service.get<Page>(_, _, _) returned reply {
      identical(reply, page) or every raw in reply.requests {
        any seen in records { identical(seen, raw) }
      }
    }

    records.extend(page.requests)
    cursor = page.next else break
    if cursor.is_empty() { break }
    if not cursors.add(cursor) { fail error.other("its pages go around in a circle") }
    if cursors.size >= max_pages {
      fail error.other("it has more than {max_pages} pages (see --max-pages)")
    }

    page = @api.get<Page>("/requests?repaired_since={since}&page={cursor}", time_for_page)
  }

  waits.fill_in(read_records(records, since))
}

// A request can be on two pages if the list moved between them. Only an exact copy is dropped,
// since there's no telling which of two different ones is right.
fn read_records(records: [RawJson], since: Moment) -> Backlog {
  claim every raw in records {
    is_kept(raw, since, result.open, result.repairs, result.old_repairs, result.unreadable)
  }

  claim result.open.all_distinct(r => (r.call(), r.wording, r.urgency))

  // Nothing else gets in, so a request that was canceled without a repair can't be a witness.
  claim every request in result.open { has_open(records, request) }
  claim every repair in result.repairs {
    has_repair(records, repair) and repair.repaired_at >= since
  }

  var open = Set<Request>(), unreadable = Set<Unreadable>()
  var repairs = Set<Repair>(), old_repairs = List<Repair>()
  for at, raw in records {
    invariant every done in records[..at] {
      is_kept(done, since, open.keys(), repairs.keys(), old_repairs, unreadable.keys())
    }

    invariant every request in open { request.waited_until == request.reported_at }
    invariant every request in open { has_open(records, request) }
    invariant every repair in repairs {
      has_repair(records, repair) and repair.repaired_at >= since
    }

    record = raw.decode<Record>() catch e {
      unreadable.add(Unreadable { problem: "{e}", record: raw.text() })
      continue
    }

    match (record.status, record.repaired_at) {
      (:open, _) => open.add(record.request())
      (:repaired, some(_)) | (:canceled, _) => {}
      (:repaired, none) => {
        unreadable.add(Unreadable { problem: "a repair needs a repaired_at", record: raw.text() })
      }
    }

    repaired_at = record.repaired_at else continue
    repair = Repair { request: record.request(), repaired_at, is_reopened: record.status is :open }
    if repaired_at >= since {
      repairs.add(repair)
    } else if repair.is_reopened {
      old_repairs.push(repair)
    }
  }

  Backlog { open: open.keys(), repairs: repairs.keys(), old_repairs, unreadable: unreadable.keys() }
}

fn Record.request(self) -> Request {
  Request {
    id: @id,
    building: @building,
    apartment: @apartment,
    symptom: Symptom.from_name(@symptom) else :other,
    wording: @symptom,
    urgency: @urgency,
    reported_at: @reported_at,
    waited_until: @reported_at,
  }
}

data ResultsPage is Json { results: List<RawJson> }

pub fn Desk.results(self, building: Str, patience: Duration) -> Answer<List<RawJson>> {
  page = @api.get<ResultsPage>("/buildings/{building}/results", patience) catch e {
    if e.cause is :invalid and e.source is :peer {
      return :missing("the reply has no list of results")
    }

    return :missing(e.operator_message())
  }

  :sent(page.results)
}
