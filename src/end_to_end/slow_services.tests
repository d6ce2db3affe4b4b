// How long main waits for a slow or busy service, and what that costs the other buildings.
import json
import server/scenarios { Behavior, FakeResponse, Peers, run_command, set_peer, set_peer_behavior }
import ../main { expect_both_alone, list_for, with_records, with_requests }
import ./fake_services { Services, Spell }
import ./records { cold, record, reply_with, result_of, two_ceilings, two_routine_ceilings }
import ./lists { after_4a_is_clear, two_ceilings_visit, two_in_one, warnings_in }

with scenarios
with Peers = Services()

// The tests add half a second to --wait, so that no reply ties with it.
type Seconds = Int where 0 <= it <= 200

// Two apartments have no heat in each of 20 buildings.
fn cold_houses() -> List<Text> {
  List.filled_by(40, n => record("R{n} house-{n / 2} {n % 2 + 1}A no_heat emergency 2027-02-01"))
}

// Each of the buildings b0, b1 and so on has two requests for one inspection.
fn ceilings_in(buildings: Size) -> List<Text> {
  List
    .filled_by(buildings, n => json.quote("b{n}"))
    .flat_map(name => two_ceilings().map(sent => sent.replace(`"b"`, name)))
}

// ## Slow services

test "a slow layout service can't hold up the list" {
  with_records(
    List.filled_by(96, n => record("R{n} house-{n} 1A no_heat emergency 2027-02-01")),
    () => {
      set_peer_behavior("registry", Behavior { delay: 8s })
      start = Clock.now()
      run = run_command("--wait 10s")
      expect Clock.now() - start < 12s
      expect run.exit_code == 1 and run.stdout.count("EMERGENCY") == 96
      expect run.stdout.count("the layout service took too long") == 32
    },
  )
}

test "one slow building costs no other its results, and --wait covers both calls" {
  (path, warning) = each(("house-0/layout", "no layout"), ("house-0/results", "no results"))
  with_records(cold_houses(), () => {
    Peers.slow_down(path)
    Peers.send_results(FakeResponse { ..reply_with([]), delay_ms: 1000 })
    start = Clock.now()
    run = run_command("--results --wait 5s")
    expect Clock.now() - start < 6s
    expect run.exit_code == 1 and run.stdout.count("Warning") == 1
    expect run.stdout.contains("Warning: {warning} for house-0,")
      and run.stdout.contains("took too long")
  })
}

test "slow results cost no building its layout" {
  with_records(cold_houses(), () => {
    set_peer_behavior("registry", Behavior { delay: 1s })
    for n in 0..20 { Peers.slow_down("house-{n}/results") }
    start = Clock.now()
    run = run_command("--results --wait 5s")
    expect Clock.now() - start < 6s
    expect run.stdout.starts_with("40 open requests: 40 in 20 joint inspections, 0 alone.")
    expect run.exit_code == 1 and run.stdout.count("the desk took too long") == 20
  })
}

test "a layout or a page that takes 11 seconds is used" {
  (layout_delay, page_delay, wait) = each((11s, 0s, "5m"), (0s, 11s, "5m"), (0s, 11s, "3s"))
  with_records(two_ceilings(), () => {
    Peers.slow_down("b/layout", layout_delay)
    Peers.slow_down("requests", page_delay)
    run = run_command("--since 2026-10-01 --wait {wait}")
    expect run.exit_code == 0 and run.stdout == "{two_in_one}\n{two_ceilings_visit}"
  })
}

test "results that take 11 seconds are used" {
  reply = FakeResponse {
    ..reply_with([result_of("V1 stack leak 4A clear 2026-12-05")]),
    delay_ms: 11_000,
  }

  Peers.send_results(reply)
  expect list_for(two_ceilings(), options: "--results") == "{two_in_one}\n{after_4a_is_clear}"
}

test "ten buildings whose calls hang cost the others nothing" {
  (call, arguments, summary) = each(
    ("layout", "", "80 open requests: 60 in 30 joint inspections, 20 alone.\n"),
    ("results", "--results", "80 open requests: 80 in 40 joint inspections, 0 alone.\n"),
  )
  with_records(ceilings_in(40), () => {
    for n in 0..10 { Peers.slow_down("b{n}/{call}") }
    start = Clock.now()
    run = run_command("--wait 3s {arguments}")
    expect Clock.now() - start < 3.5s
    expect run.exit_code == 1 and run.stdout.starts_with(summary)
    expect warnings_in(run.stdout) == List.filled_by(10, n => "no {call} for b{n}")
  })
}

test "56 buildings whose calls hang cost the others less than a second" {
  call = each("layout", "results")
  with_records(ceilings_in(80), () => {
    for n in 0..80 {
      Peers.slow_down("b{n}/{call}", if n < 56 { 1h } else { 50ms })
    }

    run = run_command("--results --wait 1s")
    expect warnings_in(run.stdout) == List.filled_by(56, n => "no {call} for b{n}")
  })
}

test "a service that answers promptly gets only 8 calls at once" {
  with_records(ceilings_in(20), () => {
    set_peer("registry", :slow(50ms))
    expect warnings_in(run_command("--wait 90ms").stdout).size == 12
  })
}

test "calls that are still waiting for their turn don't hold the list up" {
  (wait, limit) = each(("0s", 100ms), ("3s", 3100ms))
  with_requests([], () => {
    body = `{"requests":[` + ceilings_in(300).join(",") + "]}"
    set_peer_behavior("desk", Behavior { body })
    set_peer("registry", :stall, optional: true)
    start = Clock.now()
    run = run_command("--results --wait {wait}")
    expect Clock.now() - start < limit and run.stdout.count("took too long") == 300
  })
}

test "just the layouts and results that come within --wait are used, and no more is waited for" (
  slow: [(Seconds, Seconds); 10],
  wait: Seconds,
) {
  with_records(ceilings_in(12), () => {
    var no_layout = List<Text>(), no_results = List<Text>(), longest = 0s
    for n, (for_layout, for_results) in slow {
      Peers.slow_down("b{n}/layout", 1s * for_layout)
      Peers.slow_down("b{n}/results", 1s * for_results)
      longest = max(longest, 1s * (for_layout + for_results))
      if for_layout > wait {
        no_layout.push("no layout for b{n}")
      } else if for_layout + for_results > wait {
        no_results.push("no results for b{n}")
      }
    }

    start = Clock.now()
    run = run_command("--results --wait {wait}.5s")
    turns = 200ms  // Each of a building's two calls may wait for one.
    expect Clock.now() - start < min(longest + turns, 1s * wait + 500ms) + 100ms
    expect run.stdout.starts_with("24 open requests: {24 - 2 * no_layout.size} in")
    expect warnings_in(run.stdout) == no_layout + no_results
  })
}

test "each page has --wait or 30 seconds, whichever is longer" (seconds: Seconds, wait: Seconds) {
  limit = max(1s * wait + 500ms, 30s)
  delay = each(1s * seconds + 200ms, limit - 100ms, limit + 100ms)
  with_records(ceilings_in(3), () => {
    Peers.slow_down("requests", delay)
    start = Clock.now()
    run = run_command("--wait {wait}.5s")
    if delay < limit {
      expect run.exit_code == 0 and run.stdout.starts_with("6 open requests: 6 in 3 joint")
    } else {
      expect run.exit_code == 3 and run.stdout == "" and Clock.now() - start < limit + 100ms
    }
  })
}

// ## Busy services

fn expect_100_inspections() {
  with_records(ceilings_in(100), () => {
    run = run_command("")
    expect run.stdout.starts_with("200 open requests: 200 in 100 joint inspections, 0 alone.\n\n")
    expect run.exit_code == 0
  })
}

test "two seconds of 503s cost nothing" {
  Peers.make_busy(each("registry", "desk"), Spell { lasts: 2s })
  expect_100_inspections()
}

test "a rate limit costs nothing" {
  Peers.limit_layouts(10)
  expect_100_inspections()
}

test "a layout service that's always busy can't hold up the list" {
  Peers.make_busy("registry", Spell { lasts: 1h, retry_after: each(none, some(60)) })
  with_requests(cold, () => {
    start = Clock.now()
    expect_both_alone("--wait 3s", "503")
    expect Clock.now() - start < 3.1s
  })
}

test "a call ends at once if its Retry-After is longer than its time" {
  Peers.make_busy("registry", Spell { lasts: 1h, status: 429, retry_after: 60 })
  start = Clock.now()
  output = list_for(two_routine_ceilings(), exit_code: 1, options: "--wait 30s")
  expect Clock.now() - start < 1s and Peers.calls["registry"].size == 1
  expect output.count("single visit") == 2 and warnings_in(output) == ["no layout for b"]
}

test "any other failure gives its warning at once, whatever the wait" {
  with_requests(cold, () => {
    set_peer("registry", each(:status(404), :status(401), :status(500), :down, :drop))
    start = Clock.now()
    expect_both_alone("--wait 5m", "")
    expect Clock.now() - start < 500ms
  })
}

test "a busy call is tried until its time is up, with the pauses that it's asked for" (
  seconds: Seconds,
  retry_after: Seconds?,
  wait: Seconds,
) {
  (path, limit, exit_code) = each(
    ("requests", max(1s * wait + 500ms, 30s), 3),
    ("b/layout", 1s * wait + 500ms, 1),
    ("b/results", 1s * wait + 500ms, 1),
  )
  lasts = each(1s * seconds + 200ms, limit - 300ms)
  pause = max(1s * (retry_after else 0), 50ms)
  Peers.make_busy(path, Spell { lasts, status: each(429, 502, 503, 504), retry_after })
  with_records(two_ceilings(), () => {
    start = Clock.now()
    run = run_command("--results --wait {wait}.5s")
    expect Clock.now() - start < limit + 100ms

    tries = Peers.calls[path]
    for at in 1..tries.size { expect tries[at] - tries[at - 1] >= pause }
    last_try = tries[tries.size - 1] - tries[0]
    if last_try >= lasts {
      expect run.exit_code == 0 and run.stdout.starts_with("{two_in_one}\n")
    } else {
      expect run.exit_code == exit_code and last_try + pause > limit - 100ms
    }
  })
}
