// A repairs desk and a layout service, which a test can make slow, busy or wrong.
import json
import server/scenarios { FakeResponse, PeerRequest, Peers }

// The building called alder has every kind of system.
pub const alder_layout = """
  \{
    "apartments": [
      \{"id": "1A", "floor": 1}, \{"id": "2A", "floor": 2}, \{"id": "3A", "floor": 3},
      \{"id": "4A", "floor": 4}, \{"id": "1B", "floor": 1}, \{"id": "4B", "floor": 4}
    ],
    "systems": [
      \{"id": "riser", "kind": "water_pipe", "apartments": ["1A", "2A", "3A", "4A"]},
      \{"id": "stack", "kind": "drain", "apartments": ["1A", "2A", "3A"]},
      \{"id": "loop", "kind": "heating_loop", "apartments": ["1A", "2A", "3A", "4A", "1B", "4B"]},
      \{"id": "main roof", "kind": "roof", "apartments": ["4A", "4B"]},
      \{"id": "elevator", "kind": "elevator"}
    ]
  }
  """

// Building b has this layout. So has every other, except alder and the one called "unknown".
pub const b_layout = """
  \{
    "apartments": [
      \{"id": "1A", "floor": 1}, \{"id": "2A", "floor": 2}, \{"id": "3A", "floor": 3},
      \{"id": "4A", "floor": 4}, \{"id": "5A", "floor": 5}, \{"id": "6A", "floor": 6}
    ],
    "systems": [
      \{"id": "stack", "kind": "drain", "apartments": ["1A", "2A", "3A", "4A", "5A", "6A"]},
      \{"id": "loop", "kind": "heating_loop", "apartments": ["1A", "2A", "3A", "4A", "5A", "6A"]}
    ]
  }
  """

// A busy spell, which begins at the first call.
pub data Spell { lasts: Duration, status: Int = 503, retry_after: Int? = none }

pub shared type Services {
  records: List<Text> = [],
  pub readonly asked_since: Text = "",
  blank_pages: Int = 0,
  ending: Text = `,"next":null`,  // what follows the last page's requests
  results: FakeResponse = FakeResponse { body: `{"results":[]}` },  // for every building
  layouts: Map<Text, FakeResponse> = Map(),  // by building, in place of its usual one
  delays: Map<Text, Duration> = Map(),
  spells: Map<Text, Spell> = Map(),  // by service, or by a call such as "alder/layout"
  pub readonly calls: Map<Text, List<Moment>> = Map(),  // likewise
  layouts_a_second: Int? = none,
}

pub fn Services.new() -> Services { Services {} }

pub fn Services.add(edit self, records: [Text]) { @records.extend(records) }

pub fn Services.end_with(edit self, ending: Str) { @ending = ending }

// The desk will send this many empty pages first, each with a new cursor.
pub fn Services.stall(edit self, pages: Int) { @blank_pages = pages }

pub fn Services.send_layout(edit self, building: Str, body: Str) {
  @layouts[building] = FakeResponse { body }
}

pub fn Services.forget_layout(edit self, building: Str) {
  @layouts[building] = FakeResponse { status: 404 }
}

pub fn Services.send_results(edit self, response: FakeResponse) { @results = response }

// A call such as "alder/layout" or "requests" will take this long.
pub fn Services.slow_down(edit self, path: Str, delay: Duration = 1h) { @delays[path] = delay }

pub fn Services.make_busy(edit self, name: Str, spell: Spell) { @spells[name] = spell }

pub fn Services.limit_layouts(edit self, a_second: Int) { @layouts_a_second = a_second }

// Notes a call, and returns none unless it's turned away.
fn Services.turn_away(edit self, name: Str, at: Moment) -> FakeResponse? {
  @calls.get_or_insert(name, []).push(at)
  calls = @calls[name]
  if name == "registry" and @layouts_a_second is some(most) {
    if calls.count(call => call.seconds() == at.seconds()) > most {
      return FakeResponse { status: 429 }
    }
  }

  spell = try @spells.get(name)
  if at - calls[0] >= spell.lasts { return none }
  var reply = FakeResponse { status: spell.status }
  if spell.retry_after is some(seconds) { reply.headers.push(("Retry-After", "{seconds}")) }
  reply
}

pub Services is Peers {
  fn respond(edit self, request: PeerRequest) -> FakeResponse {
    if request.header("authorization") != "Bearer {request.peer}-token" {
      return FakeResponse { status: 401 }
    }

    path = request.route[1..].last_items(2).join("/")
    for name in [request.peer, path] {
      if @turn_away(name, request.at) is some(refusal) { return refusal }
    }

    reply = match request.route {
      ["GET", "requests"] if @blank_pages > 0 => {
        @blank_pages -= 1
        cursor = if @blank_pages > 0 { "blank {@blank_pages}" } else { "from 0&" }
        FakeResponse { body: `{"requests":[],"next":` + json.quote(cursor) + "}" }
      }
      ["GET", "requests"] => {
        @asked_since = request.query.get("repaired_since") else ""
        page_of(@records, request.query.get("page") else "from 0&", @ending)
      }
      ["GET", "buildings", _, "results"] if request.peer == "desk" => @results
      ["GET", "buildings", name, "layout"] if name != "unknown" => @layouts.get(name)
        else FakeResponse { body: if name == "alder" { alder_layout } else { b_layout } }
      else => FakeResponse { status: 404 }
    }

    FakeResponse { ..reply, delay_ms: @delays.get(path)?.ms() else reply.delay_ms }
  }
}

// A page has two records, and its cursor has characters that need escaping. The desk fails to send
// a page that has the record "down".
fn page_of(records: [Text], cursor: Str, ending: Str) -> FakeResponse {
  start = cursor.strip_prefix("from ")?.strip_suffix("&")?.to_int() else panic("a bad cursor")
  page = records[start..].first_items(2)
  if page.has("down") { return FakeResponse { status: 500 } }

  next: Text = if start + 2 < records.size {
    `,"next":` + json.quote("from {start + 2}&")
  } else {
    ending
  }

  FakeResponse { body: `{"requests":[` + page.join(",") + "]" + next + "}" }
}
