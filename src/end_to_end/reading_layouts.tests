// Which layouts main asks for, and what it does without one.
import json
import server/scenarios { Behavior, Peers, checkpoint, run_command, set_peer, set_peer_behavior }
import ../main { expect_both_alone, list_for, with_records, with_requests }
import ./fake_services { Services, alder_layout, b_layout }
import ./records { ceiling_call, cold, record, two_ceilings }
import ./lists { two_alone, two_in_one }

with scenarios
with Peers = Services()

test "a layout is fetched once, and only for a building that needs one" {
  requests: [Str] = [
    "R1 alder 1A no_heat routine 2027-02-01",
    "R2 alder 2A no_heat routine 2027-02-01",
    "R3 birch 1A broken_lock routine 2027-02-01",
    "R4 cedar 1A no_heat routine 2027-02-01 2027-02-02",
  ]
  with_requests(requests, () => {
    start = checkpoint()
    expect run_command("").exit_code == 0
    expect start.outgoing_calls("GET /buildings").size == 1
  })
}

fn cold_neighbors() -> List<Text> {
  [record("H1 b 2A no_heat routine 2026-12-01"), record("H2 b 4A no_heat routine 2026-12-02")]
}

test "a loop that passes through an apartment twice reaches it the first time" {
  loop_of_b = `"heating_loop", "apartments": ["1A", "2A", "3A", "4A", "5A", "6A"`
  Peers.send_layout("b", b_layout.replace(loop_of_b, loop_of_b + `, "2A"`))
  expect list_for(cold_neighbors())
    .contains("  Look for a heating failure in loop, before 2A, then 1A\n")
}

test "a system whose kind is misspelled is ignored, with no warning" {
  Peers.send_layout("b", b_layout.replace("heating_loop", "heating-loop"))
  output = list_for(cold_neighbors())
  expect output.starts_with("{two_alone}\n") and output.count("single visit") == 2
}

test "requests are still listed when the layout service fails" {
  with_requests(cold, () => {
    status = each(401, 500, 503)
    set_peer("registry", :status(status))
    expect_both_alone("", "{status}")
  })
}

test "a layout that's damaged or contradicts itself isn't used" {
  (right, wrong, reason) = each(
    (`"id": "4B"`, `"id": "4A"`, "it lists apartment 4A twice"),
    (`"id": "4B"`, `"id": "5B"`, "loop serves 4B, which it doesn't list"),
    (`"stack"`, `"riser"`, "it lists system riser twice"),
    (`"floor": 2`, `"floor": "two"`, "floor"),
    (
      `"heating_loop", "apartments"`,
      `"heating_loop", "flats"`,
      "loop doesn't say which apartments",
    ),
  )
  with_requests(cold, () => {
    set_peer_behavior("registry", Behavior { body: alder_layout.replace(right, wrong) })
    expect_both_alone("", reason)
  })
}

test "whichever field a layout lacks, there's a warning" {
  name = each("apartments", "systems", "id", "floor", "kind")
  key = json.quote(name) + ":"
  parts = alder_layout.split_text(key)
  at = each(1..parts.size)
  stand_in = each(`"unknown":`, key + `null, "unknown":`)
  reason: Text = if name == "apartments" and at > 1 {
    "doesn't say which apartments it serves\n"
  } else {
    "{name} is missing or can't be read\n"
  }

  with_requests(cold, () => {
    body = parts[..at].join(key) + stand_in + parts[at..].join(key)
    set_peer_behavior("registry", Behavior { body })
    expect_both_alone("", reason)
  })
}

test "a building or an apartment that isn't on record doesn't affect the others" {
  (place, warning) = each(
    ("unknown 1A", "no layout for unknown, so its requests aren't grouped: none is on record"),
    (".. 1A", "no layout for .."),
    ("alder 9Z", "9Z isn't in the layout of alder, so R3 isn't grouped"),
  )
  with_requests(cold + ["R3 {place} no_heat routine 2027-02-01"], () => {
    run = run_command("")
    expect run.exit_code == 1 and run.stdout.contains(warning)
    expect run.stdout.starts_with("3 open requests: 2 in 1 joint inspection, 1 alone.")
  })
}

test "a building whose name can't be in an address has a plain warning" {
  with_records([ceiling_call().replace(`"b"`, `".."`)], () => {
    run = run_command("")
    expect run.exit_code == 1
      and run.stdout.lines()[1]
        == "Warning: no layout for .., so its requests aren't grouped: its name can't be used in an address"
  })
}

test "whatever a building is called, its layout is used or the warning is plain" {
  start = each("", ".", "..", "a/", "a\\", "%2e", "\u{0}")
  name = json.quote(start + each(".", "..", ";a", "/", "#?"))
  with_records(two_ceilings().map(sent => sent.replace(`"b"`, name)), () => {
    output = run_command("").stdout
    expect output.starts_with("{two_in_one}\n")
      or output.contains("grouped: its name can't be used in an address\n")
  })
}
