// These tests run the real main against fake services. Each begins on 2027-03-01 at 09:00 UTC.
import json
import server/scenarios {
  Behavior, FakeResponse, PeerRequest, Peers, checkpoint, peer_address, run_command, set_peer,
  set_peer_behavior,
}

with scenarios

// ## The fake services

shared type Services { records: List<Text> = [], asked_since: Text = "" }

fn Services.add(edit self, records: [Text]) { @records.extend(records) }

Services is Peers {
  fn respond(edit self, request: PeerRequest) -> FakeResponse {
    if request.header("authorization") != "Bearer {request.peer}-token" {
      return FakeResponse { status: 401 }
    }

    match request.route {
      ["GET", "requests"] => {
        @asked_since = request.query.get("repaired_since") else ""
        page_of(@records, request.query.get("page") else "from 0&")
      }
      else => FakeResponse { status: 404 }
    }
  }
}

with Peers = Services {}

// A page has two records, and its cursor has characters that need escaping. The desk fails to send
// a page that has the record "down".
fn page_of(records: [Text], cursor: Str) -> FakeResponse {
  start = cursor.strip_prefix("from ")?.strip_suffix("&")?.to_int() else panic("a bad cursor")
  page = records[start..].first_items(2)
  if page.has("down") { return FakeResponse { status: 500 } }

  next = if start + 2 < records.size { json.quote("from {start + 2}&") } else { "null" }
  FakeResponse { body: `{"requests":[` + page.join(",") + `],"next":` + next + "}" }
}

// Makes a record from words such as "R1 alder 2A damp_ceiling routine 02-20". A second date is the
// day of its repair.
fn record(description: Str) -> Text {
  words = description.words().list()
  var object = json.object()
  for at, name in ["id", "building", "apartment", "symptom", "urgency"] {
    object = object.put(name, words[at])
  }

  object = object.put("reported_at", "2027-{words[5]}T08:00:00Z")
  repaired = words.get(6) else return object.put("status", "open").finish()
  object.put("status", "repaired").put("repaired_at", "2027-{repaired}T12:00:00Z").finish()
}

fn with_records(records: [Text], scene: fn()) {
  Peers.add(records)
  variables: [Str] = ["REPAIRS_URL={peer_address("desk")}", "REPAIRS_TOKEN=desk-token"]
  scenarios.run(main, autostart: false, settings: variables, scene)
}

fn with_requests(descriptions: [Str], scene: fn()) {
  with_records(descriptions.map(description => record(description)), scene)
}

// ## Reading the requests

test "open requests from every page are listed, most urgent and then oldest first" {
  requests: [Str] = [
    "R1 alder 1A broken_lock routine 02-20",
    "R2 alder 2A broken_window routine 01-02",
    "R3 alder 3A broken_lock urgent 02-01 02-02",
    "R4 alder 1B gas_smell emergency 02-28",
    "R1 alder 1A broken_lock routine 02-20",
  ]
  with_requests(requests, () => {
    run = run_command("")
    expect run.exit_code == 0
    expect run.stdout == """
      3 open requests.

      alder: R4, 1B, gas smell, emergency, reported 2027-02-28

      alder: R2, 2A, broken window, routine, reported 2027-01-02

      alder: R1, 1A, broken lock, routine, reported 2027-02-20

      """
  })
}

test "it asks for 90 days of repairs, unless it's given a day" {
  with_requests([], () => {
    expect run_command("").stdout.starts_with("0 open requests")
    expect Peers.asked_since.starts_with("2026-12-01T09:00")
    expect run_command("--since 2027-02-03").exit_code == 0
    expect Peers.asked_since.starts_with("2027-02-03T00:00")
  })
}

test "a canceled request isn't listed, but two versions of an open one both are" {
  open = record("R1 alder 1A broken_lock routine 02-20")
  canceled = record("R2 alder 1A broken_lock routine 02-20").replace("open", "canceled")
  with_records([open, canceled, open.replace("routine", "urgent")], () => {
    output = run_command("").stdout
    expect output.count("R1") == 2 and not output.contains("R2")
  })
}

test "a record that can't be read is shown, and doesn't hide the others" {
  good = record("R1 alder 1A broken_lock routine 02-20")
  other = good.replace("R1", "R2")
  bad = each(
    other.replace("routine", "whenever"),
    other.replace("open", "on_hold"),
    other.replace("open", "repaired"),
    other.replace("02-20", "02-30"),
    other.replace("1A", " "),
    "null",
  )
  with_records([bad, good], () => {
    run = run_command("")
    expect run.exit_code == 1 and run.stdout.contains("R1, 1A, broken lock")
    expect run.stdout.contains("CHECK BY HAND") and run.stdout.contains(bad)
  })
}

test "a name can't add a line to the report" {
  with_records([record("R1 alder 1A broken_lock routine 02-20").replace("1A", `1A\nR9`)], () => {
    expect run_command("").stdout.contains("1A\u{fffd}R9")
  })
}

test "nothing is listed if a page is missing" {
  first = record("R1 alder 1A broken_lock routine 02-20")
  with_records([first, first, "down"], () => {
    run = run_command("")
    expect run.exit_code == 3 and run.stdout == "" and run.stderr.contains("can't get the requests")
  })
}

test "pages that never end, or aren't pages, are refused" {
  with_requests([], () => {
    body = each(`{"requests":[],"next":"from 0&"}`, `{}`, `{"requests":null}`, "<html>")
    set_peer_behavior("desk", Behavior { body })
    run = run_command("")
    expect run.exit_code == 3 and run.stdout == ""
  })
}

test "a wrong option or setting is refused" {
  with_requests([], () => {
    expect run_command(each("--since yesterday", "REPAIRS_URL=", "REPAIRS_URL=desk")).exit_code == 2
  })
}
