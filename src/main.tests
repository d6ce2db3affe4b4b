// Runs the real main against fake services. Each test begins on 2027-03-01 at 09:00 UTC. Those of
// the command as a whole are here, and end_to_end/ has a file for each of its jobs.
import server/scenarios { FakeResponse, Peers, peer_address, run_command }
import ./end_to_end/fake_services { Services }
import ./end_to_end/records { cold, record, reply_with, result_of, two_routine_ceilings }

with scenarios
with Peers = Services()

// ## Running main

pub fn with_records(records: [Text], scene: fn()) {
  Peers.add(records)
  variables: [Str] = [
    "REPAIRS_URL={peer_address("desk")}",
    "REPAIRS_TOKEN=desk-token",
    "LAYOUTS_URL={peer_address("registry")}",
    "LAYOUTS_TOKEN=registry-token",
  ]
  scenarios.run(main, autostart: false, settings: variables, scene)
}

pub fn with_requests(descriptions: [Str], scene: fn()) {
  with_records(descriptions.map(record), scene)
}

// Runs main once, and returns the list that it prints.
pub fn list_for(
  records: [Text],
  exit_code: Int = 0,
  since: Str = "2026-10-01",
  options: Str = "",
) -> Text {
  var output = ""
  with_records(records, () => {
    run = run_command("--since {since} {options}")
    expect run.exit_code == exit_code
    output = run.stdout
  })

  output
}

// The same with --results. Each result is described as for `result_of`.
pub fn list_with_results(
  records: [Text],
  results: [Str],
  exit_code: Int = 0,
  since: Str = "2026-10-01",
) -> Text {
  Peers.send_results(reply_with(results.map(result_of)))
  list_for(records, exit_code, since, "--results")
}

// Expects the requests in `cold` to be listed without their layout.
pub fn expect_both_alone(arguments: Str, reason: Str) {
  run = run_command(arguments)
  expect run.exit_code == 1
  expect run.stdout.starts_with("2 open requests: 0 in 0 joint inspections, 2 alone.")
  expect run.stdout.contains("Warning: no layout for alder") and run.stdout.contains(reason)
  expect run.stdout.contains("EMERGENCY: alder, single visit\n  - R1")
}

// ## Options, printing and failures

test "it asks for 90 days of repairs, unless it's given a day" {
  with_requests([], () => {
    expect run_command("").stdout.starts_with("0 open requests")
    expect Peers.asked_since.starts_with("2026-12-01T09:00")
    expect run_command("--since 2027-02-03").exit_code == 0
    expect Peers.asked_since.starts_with("2027-02-03T00:00")
  })
}

test "a wrong option or setting is refused" {
  with_requests([], () => {
    expect run_command(
      each("--since yesterday", "--max-pages 0", "LAYOUTS_URL=", "REPAIRS_URL=", "REPAIRS_URL=desk")
    ).exit_code == 2
  })
}

test "a name can't add a line to the report" {
  with_records(
    [record("R1 alder 1A broken_lock routine 2027-02-20").replace("1A", `1A\nR9`)],
    () => { expect run_command("").stdout.contains("1A\u{fffd}R9") },
  )
}

test "the summary writes 1,000 in one way" {
  output = list_for(List.filled_by(1000, n => record("R{n} b 3A other routine 2026-12-01")))
  expect output.starts_with("1,000 open requests: 0 in 0 joint inspections, 1,000 alone.\n")
}

test "warnings are about layouts, then results, then ids and then apartments" {
  others: [Str] = [
    "R1 c 3A damp_ceiling routine 2026-12-01",
    "R3 b 9Z damp_ceiling routine 2026-12-01",
    "R4 b 1A damp_ceiling routine 2026-12-01",
    "R4 b 5A damp_ceiling routine 2026-12-01",
  ]
  Peers.forget_layout("c")
  Peers.send_results(FakeResponse { body: `{}` })
  output = list_for(two_routine_ceilings() + others.map(record), exit_code: 1, options: "--results")
  expect output.cut_text("\n\n").0 == """
    6 open requests: 2 in 1 joint inspection, 4 alone.
    Warning: no layout for c, so its requests aren't grouped: none is on record
    Warning: no results for b, so it's planned without them: the reply has no list of results
    Warning: R4 in b is recorded for more than one apartment, so it isn't grouped
    Warning: 9Z isn't in the layout of b, so R3 isn't grouped
    """
}

test "whatever fails, every open request is listed or the run fails" {
  with_requests(cold + ["R3 birch 1A no_heat routine 2027-02-01"], () => {
    arguments = each("", "--results")
    run = simulate(() => run_command(arguments))
    match run.exit_code {
      0 | 1 => {
        expect ["R1:", "R2:", "R3:"].all(id => run.stdout.count(id) == 1)
        expect (run.exit_code == 1) == run.stdout.contains("Warning")
        expect run.exit_code == 1 or run.stdout.contains("joint inspection of 2")
      }
      3 if run.stderr.contains("can't get the requests") => expect run.stdout == ""
      3 => expect run.stderr.contains("output was lost")
      else => expect run.exit_code == 137 and run.stdout == ""  // The simulation killed it.
    }
  })
}
