// Runs the real main against fake services. Each test begins on 2027-03-01 at 09:00 UTC. Those of
// the command as a whole are here, and end_to_end/ has a file for each of its jobs.
import server/scenarios {
  Behavior, Peers, checkpoint, peer_address, run_command, set_peer, set_peer_behavior,
}
import ./end_to_end/fake_services { Services, alder_layout }
import ./end_to_end/records {
  ceiling_call, cold, patched_ceiling, record, reopen, reply_with, result_of, two_ceilings,
}
import ./end_to_end/lists {
  after_4a_is_clear, ids_by_visit, two_alone, two_ceilings_visit, two_in_one,
}

with scenarios
with Peers = Services()

// ## Running main

pub fn with_records(records: [Text], scene: fn()) {
  Peers.add(records)
  variables: [Str] = [
    "REPAIRS_URL={peer_address("desk")}",
    "REPAIRS_TOKEN=desk-token",
    "LAYOUTS_URL={peer_address("registry")}",
    "LAYOUTS_TOKEN=registry-token",
  ]
  scenarios.run(main, autostart: false, settings: variables, scene)
}

pub fn with_requests(descriptions: [Str], scene: fn()) {
  with_records(descriptions.map(record), scene)
}

// Runs main once, and returns the list that it prints.
pub fn list_for(
  records: [Text],
  exit_code: Int = 0,
  since: Str = "2026-10-01",
  options: Str = "",
) -> Text {
  var output = ""
  with_records(records, () => {
    run = run_command("--since {since} {options}")
    expect run.exit_code == exit_code
    output = run.stdout
  })

  output
}

// The same with --results. Each result is described as for `result_of`.
pub fn list_with_results(
  records: [Text],
  results: [Str],
  exit_code: Int = 0,
  since: Str = "2026-10-01",
) -> Text {
  Peers.send_results(reply_with(results.map(result_of)))
  list_for(records, exit_code, since, "--results")
}

// Expects the requests in `cold` to be listed without their layout.
pub fn expect_both_alone(arguments: Str, reason: Str) {
  run = run_command(arguments)
  expect run.exit_code == 1
  expect run.stdout.starts_with("2 open requests: 0 in 0 joint inspections, 2 alone.")
  expect run.stdout.contains("Warning: no layout for alder") and run.stdout.contains(reason)
  expect run.stdout.contains("EMERGENCY: alder, single visit\n  - R1")
}

// ## Options, printing and failures

test "it asks for 90 days of repairs, unless it's given a day" {
  with_requests([], () => {
    expect run_command("").stdout.starts_with("0 open requests")
    expect Peers.asked_since.starts_with("2026-12-01T09:00")
    expect run_command("--since 2027-02-03").exit_code == 0
    expect Peers.asked_since.starts_with("2027-02-03T00:00")
  })
}

test "a wrong option or setting is refused" {
  with_requests([], () => {
    expect run_command(
      each("--since yesterday", "--max-pages 0", "LAYOUTS_URL=", "REPAIRS_URL=", "REPAIRS_URL=desk")
    ).exit_code == 2
  })
}

test "a name can't add a line to the report" {
  with_records(
    [record("R1 alder 1A broken_lock routine 2027-02-20").replace("1A", `1A\nR9`)],
    () => { expect run_command("").stdout.contains("1A\u{fffd}R9") },
  )
}

test "the summary writes 1,000 in one way" {
  output = list_for(List.filled_by(1000, n => record("R{n} b 3A other routine 2026-12-01")))
  expect output.starts_with("1,000 open requests: 0 in 0 joint inspections, 1,000 alone.\n")
}

test "whatever fails, every open request is listed or the run fails" {
  with_requests(cold + ["R3 birch 1A no_heat routine 2027-02-01"], () => {
    arguments = each("", "--results")
    run = simulate(() => run_command(arguments))
    match run.exit_code {
      0 | 1 => {
        expect ["R1:", "R2:", "R3:"].all(id => run.stdout.count(id) == 1)
        expect (run.exit_code == 1) == run.stdout.contains("Warning")
        expect run.exit_code == 1 or run.stdout.contains("joint inspection of 2")
      }
      3 if run.stderr.contains("can't get the requests") => expect run.stdout == ""
      3 => expect run.stderr.contains("output was lost")
      else => expect run.exit_code == 137 and run.stdout == ""  // The simulation killed it.
    }
  })
}

// ## Joint inspections

test "an inspection has its likely sources and its supporting requests" {
  requests: [Str] = [
    "R1 alder 1A damp_ceiling routine 2027-02-01",
    "R2 alder 2A damp_ceiling routine 2027-02-03 2027-02-05",
    "R3 alder 1A damp_wall urgent 2027-02-20",
    "R4 alder 1B damp_ceiling routine 2027-02-02",
  ]
  with_requests(requests, () => {
    run = run_command("")
    expect run.exit_code == 0
    expect run.stdout == """
      3 open requests: 2 in 1 joint inspection, 1 alone.

      URGENT: alder, joint inspection of 2 apartments
        Look for a leak in riser, at 3A, then 4A
        or a leak in stack, at 3A
        or rain running down riser, from the roof over 4A
        - R1: damp ceiling in 1A, reported 2027-02-01, routine
        - R3: damp wall in 1A, reported 2027-02-20, urgent
        - R2: damp ceiling in 2A, reported 2027-02-03, repaired 2027-02-05

      ROUTINE: alder, single visit
        - R4: damp ceiling in 1B, reported 2027-02-02, routine

      """
    expect not run_command("--since 2027-02-06").stdout.contains("Look for")
  })
}

test "old repairs don't pull a damp ceiling away from the leaking pipe above it" {
  requests: [Str] = [
    "R1 b 4A leaking_pipe routine 2026-12-01 2026-12-02",
    "R2 b 3A damp_ceiling routine 2026-12-01 2026-12-02",
    "R3 b 3A leaking_pipe urgent 2026-12-20",
    "R4 b 2A damp_ceiling routine 2026-12-20",
  ]
  expect list_for(requests.map(record)) == """
    2 open requests: 2 in 1 joint inspection, 0 alone.

    URGENT: b, joint inspection of 2 apartments
      Look for a leak in stack, at 3A
      - R3: leaking pipe in 3A, reported 2026-12-20, urgent
        CAME BACK after the repair of R2 on 2026-12-02
      - R4: damp ceiling in 2A, reported 2026-12-20, routine

    """
}

test "each kind of fault says where to look" {
  (first, second, advice) = each(
    ("4A damp_ceiling", "4B damp_wall", "a leak in main roof"),
    ("2A drain_backup", "3A drain_backup", "a blockage in stack, below 2A, then 1A"),
    ("4A no_water", "2A low_pressure", "a supply failure in riser, before 2A, then 1A"),
    ("2A no_heat", "4B no_heat", "a heating failure in loop, before 2A, then 1A"),
  )
  with_requests(
    ["R1 alder {first} routine 2027-02-01", "R2 alder {second} routine 2027-02-02"],
    () => {
      expect run_command("").stdout.contains("Look for {advice}\n")
    },
  )
}

test "five places are shown for a source, and the rest are counted" {
  longer = alder_layout
    .replace(`"1B", "4B"]`, `"1B", "4B", "5B"]`)
    .replace(`{"id": "4B",`, `{"id": "5B", "floor": 5}, {"id": "4B",`)
  (first, places) = each(
    ("1B", "1B, then 4A, then 3A, then 2A, then 1A"),
    ("4B", "4B, then 1B, then 4A, then 3A, then 2A, and 1 more"),
  )
  with_requests(
    ["R1 alder {first} no_heat routine 2027-02-01", "R2 alder 5B no_heat routine 2027-02-01"],
    () => {
      set_peer_behavior("registry", Behavior { body: longer })
      expect run_command("").stdout.contains("a heating failure in loop, before {places}\n")
    },
  )
}

test "two versions of a request that tie in time are both listed, as one witness" {
  requests: [Str] = [
    "R1 alder 1A no_heat routine 2027-02-01",
    "R2 alder 2A no_heat routine 2027-02-01",
    "R1 alder 1A no_heat emergency 2027-02-01",
  ]
  with_requests(requests, () => {
    expect run_command("").stdout == """
      3 open requests: 3 in 1 joint inspection, 0 alone.

      EMERGENCY: alder, joint inspection of 2 apartments
        Look for a heating failure in loop, before 1A
        - R1: no heat in 1A, reported 2027-02-01, routine
        - R1: no heat in 1A, reported 2027-02-01, emergency
        - R2: no heat in 2A, reported 2027-02-01, routine

      """
  })
}

test "a request whose apartment is corrected between two pages isn't two witnesses" {
  requests: [Str] = [
    "R1 alder 1A damp_ceiling urgent 2027-02-01",
    "R2 alder 1B broken_lock routine 2027-02-01",
    each(
      "R1 alder 2A damp_ceiling urgent 2027-02-01",
      "R1 alder 2A damp_ceiling urgent 2027-02-01 2027-02-02",
    ),
  ]
  with_requests(requests, () => {
    run = run_command("")
    expect run.stdout.contains("URGENT: alder, single visit\n  - R1: damp ceiling in 1A")
    expect run.stdout.contains(
      "Warning: R1 in alder is recorded for more than one apartment, so it isn't grouped\n"
    )
    expect run.exit_code == 1 and run.stdout.count("Warning") == 1
  })
}

test "requests at either end of the calendar are printed, and aren't grouped with today's" {
  stamp = each("0000-01-01T00:00:00+23:59", "9999-12-31T23:59:59.999999999-23:59")
  odd = record("R3 alder 3A no_heat urgent {stamp}")
  with_records(cold.map(record) + [odd], () => {
    run = run_command("")
    expect run.exit_code == 0
    expect run.stdout.contains("URGENT: alder, single visit\n  - R3: no heat in 3A")
  })
}

// ## Returns

test "a complaint that came back is pointed out, alone or in an inspection" {
  requests: [Str] = [
    "R1 alder 3A damp_ceiling routine 2027-01-02 2027-01-05",
    "R2 alder 3A damp_ceiling routine 2027-01-20 2027-01-22",
    "R3 alder 3A damp_ceiling routine 2027-02-20",
    "R4 alder 1A no_heat urgent 2027-01-10 2027-01-11",
    "R5 alder 1A no_heat urgent 2027-02-27",
    "R6 alder 2A no_heat urgent 2027-02-28",
  ]
  with_requests(requests, () => {
    expect run_command("").stdout == """
      3 open requests: 2 in 1 joint inspection, 1 alone.

      URGENT: alder, joint inspection of 2 apartments
        Look for a heating failure in loop, before 1A
        - R5: no heat in 1A, reported 2027-02-27, urgent
          CAME BACK after the repair of R4 on 2027-01-11
        - R6: no heat in 2A, reported 2027-02-28, urgent

      ROUTINE: alder, single visit
        Rule out a leak in riser, at 4A
        or rain running down riser, from the roof over 4A
        - R3: damp ceiling in 3A, reported 2027-02-20, routine
          CAME BACK after the repair of R1 on 2027-01-05, and of R2 on 2027-01-22

      """

    set_peer("registry", :status(500))
    expect run_command("").stdout.count("CAME BACK") == 2
  })
}

test "a request that was repaired and reopened has come back, and so has a later call" {
  reopened = reopen(record("R1 alder 3A damp_ceiling routine 2027-01-02 2027-01-05"))
  with_records([reopened, record("R2 alder 3A damp_wall routine 2027-02-20")], () => {
    output = run_command("").stdout
    mark = "\n    CAME BACK after the repair of R1 on 2027-01-05\n"
    expect output.contains("R1: damp ceiling in 3A, reported 2027-01-02, routine{mark}")
    expect output.contains("R2: damp wall in 3A, reported 2027-02-20, routine{mark}")
    expect not run_command("--since 2027-01-06").stdout.contains("CAME BACK")
  })
}

test "the repair of a reopened request supports an inspection, and doesn't look closed" {
  reopened = reopen(record("R1 alder 1A no_heat urgent 2027-02-01 2027-02-02"))
  with_records([reopened, record("R2 alder 2A no_heat urgent 2027-02-03")], () => {
    expect run_command("").stdout == """
      2 open requests: 2 in 1 joint inspection, 0 alone.

      URGENT: alder, joint inspection of 2 apartments
        Look for a heating failure in loop, before 1A
        - R1: no heat in 1A, reported 2027-02-01, urgent
          CAME BACK after the repair of R1 on 2027-02-02
        - R2: no heat in 2A, reported 2027-02-03, urgent
        - R1: no heat in 1A, reported 2027-02-01, repaired 2027-02-02, then reopened

      """
  })
}

test "a request that's repaired while the pages are being read hasn't come back" {
  with_requests(
    [
      "R1 alder 3A no_heat urgent 2027-02-28",
      "R1 alder 3A no_heat urgent 2027-02-28 2027-02-28T04:00:00Z",
    ],
    () => { expect not run_command("").stdout.contains("CAME BACK") },
  )
}

test "a lock that breaks again is pointed out, and needs no layout" {
  requests: [Str] = [
    "R1 b 1A broken_lock routine 2026-12-01 2026-12-02",
    "R2 b 1A other routine 2026-12-01 2026-12-02",
    "R3 b 1A broken_lock routine 2026-12-05",
    "R4 b 1A other routine 2026-12-05",
    "R5 b 1A broken_window routine 2026-12-05",
    "R6 b 2A broken_lock routine 2026-12-05",
  ]
  with_records(requests.map(record), () => {
    start = checkpoint()
    run = run_command("--since 2026-10-01")
    expect run.exit_code == 0 and start.outgoing_calls("GET /buildings").is_empty()
    expect run.stdout.count("single visit") == 4 and run.stdout.count("CAME BACK") == 1
    expect run.stdout.contains(
      "R3: broken lock in 1A, reported 2026-12-05, routine\n"
        + "    CAME BACK after the repair of R1 on 2026-12-02\n"
    )
  })
}

test "a lock that breaks again has no faults to rule out, even where there's a layout" {
  requests: [Str] = [
    "R1 b 1A broken_lock routine 2026-12-01 2026-12-02",
    "R2 b 1A broken_lock routine 2026-12-05",
    "R3 b 2A no_heat routine 2026-12-05",
  ]
  output = list_for(requests.map(record))
  expect output.contains("CAME BACK") and not output.contains("Rule out")
}

test "a repair counts from the first moment of --since, in UTC" {
  (stamp, marks) = each(
    ("2027-02-03T00:00:00Z", 1),
    ("2027-02-02T23:59:59.999999Z", 0),
    ("2027-02-02T19:00:00-05:00", 1),
  )
  mended = record("R1 alder 1A no_heat urgent 2027-02-01 {stamp}")
  with_records([mended, record("R2 alder 1A no_heat urgent 2027-02-20")], () => {
    expect run_command("--since 2027-02-03").stdout.count("CAME BACK") == marks
  })
}

// ## Waits

test "a reopened request shares an inspection with a report that's close to its repair" {
  reopened = reopen(record("R1 b 1A no_heat urgent 2026-12-01 2026-12-10"))
  expect list_for([reopened, record("R2 b 2A no_heat routine 2026-12-11")]) == """
    2 open requests: 2 in 1 joint inspection, 0 alone.

    URGENT: b, joint inspection of 2 apartments
      Look for a heating failure in loop, before 1A
      - R1: no heat in 1A, reported 2026-12-01, urgent
        CAME BACK after the repair of R1 on 2026-12-10
      - R2: no heat in 2A, reported 2026-12-11, routine
      - R1: no heat in 1A, reported 2026-12-01, repaired 2026-12-10, then reopened

    """
}

test "a reopened request isn't grouped with a report that comes long after its repair" {
  reopened = reopen(record("R1 b 1A no_heat urgent 2026-12-01 2026-12-10"))
  expect list_for([reopened, record("R2 b 2A no_heat routine 2026-12-14")]).count("single visit")
    == 2
}

test "a repair supports a neighbor's report during its wait, and up to the gap after it" {
  (stamp, is_supported) =
    each(("2026-12-07", true), ("2026-12-23", true), ("2026-12-23T00:00:01Z", false))
  neighbor = record("R2 b 2A no_heat routine {stamp}")
  output = list_for([record("R1 b 1A no_heat routine 2026-12-01 2026-12-20"), neighbor])
  visit = if is_supported { "joint inspection of 2 apartments" } else { "single visit" }
  expect output.contains("ROUTINE: b, {visit}\n") and output.contains("- R1:") == is_supported
}

fn with_cold_neighbors(records: [Text]) -> List<Text> {
  records
    + [record("R2 b 2A no_heat routine 2026-12-07"), record("R3 b 3A no_heat routine 2026-12-14")]
}

test "the wait of a closed request bridges no gap" {
  output = list_for(with_cold_neighbors([record("R1 b 1A no_heat routine 2026-12-01 2026-12-20")]))
  expect output.count("joint inspection of 2 apartments") == 2 and output.count("- R1:") == 2
}

test "the wait of a reopened request bridges a gap" {
  output =
    list_for(with_cold_neighbors([reopen(record("R1 b 1A no_heat routine 2026-12-01 2026-12-20"))]))
  expect output.starts_with("3 open requests: 3 in 1 joint inspection, 0 alone.")
  expect output.contains("joint inspection of 3 apartments")
}

test "a repair from before --since adds no wait" {
  reopened = reopen(record("R1 b 1A no_heat routine 2026-12-01 2026-12-20"))
  output = list_for(with_cold_neighbors([reopened]), since: "2026-12-21")
  expect output.count("single visit") == 3
}

test "a reopened request that changes between two pages is listed once, in its inspection" {
  other_version = each(
    record("R1 b 1A no_heat routine 2026-12-01 2026-12-20"),
    record("R1 b 1A no_heat urgent 2026-12-01 2026-12-20"),
    reopen(record("R1 b 1A no_heat routine 2026-12-01 2026-12-20")),
  )
  versions = [
    record("R1 b 1A no_heat routine 2026-12-01"),
    reopen(record("R1 b 1A no_heat routine 2026-12-01 2026-12-02")),
  ]
  output = list_for(with_cold_neighbors(versions + [other_version]))
  expect output.starts_with("3 open requests: 3 in 1 joint inspection, 0 alone.")
}

test "a request that's repaired between two pages joins the inspection that cites its repair" {
  on_page_1 = each(
    reopen(record("R1 b 3A damp_ceiling routine 2026-09-20 2026-09-30")),
    record("R1 b 3A damp_ceiling routine 2026-09-20"),
  )
  requests = [
    record("R2 b 2A damp_ceiling routine 2027-01-05"),
    on_page_1,
    record("R1 b 3A damp_ceiling routine 2026-09-20 2027-01-07"),
  ]
  expect list_for(requests) == """
    2 open requests: 2 in 1 joint inspection, 0 alone.

    ROUTINE: b, joint inspection of 2 apartments
      Look for a leak in stack, at 4A, then 5A, then 6A
      - R1: damp ceiling in 3A, reported 2026-09-20, routine
      - R2: damp ceiling in 2A, reported 2027-01-05, routine
      - R1: damp ceiling in 3A, reported 2026-09-20, repaired 2027-01-07

    """
}

// ## History

test "a check from before the reports has its line, and rules nothing out" {
  line = "  Clear on 2026-11-30: a leak in stack, at 4A (V1)\n"
  expect list_with_results(two_ceilings(), ["V1 stack leak 4A clear 2026-11-30"])
    == "{two_in_one}\n{two_ceilings_visit.replace("  - R1", "{line}  - R1")}"
}

test "a visit lists the results that could cause any of its open requests, by check and then id" {
  results: [Str] = [
    "V1 stack leak 3A clear 2026-11-02",
    "V2 stack leak 2A clear 2026-11-01",
    "V3 stack leak 5A found 2026-11-01 2026-11-20",
    "V10 stack leak - clear 2026-11-01",
    "V4 stack blockage - clear 2026-11-01",
    "V1 stack leak 3A clear 2026-11-02",
  ]
  expect list_with_results(
    two_ceilings() + [record("R3 b 1A damp_ceiling routine 2026-12-01 2026-12-02")],
    results,
  )
    .contains(
      """
          Look for a leak in stack, at 4A, then 5A, then 6A
          Clear on 2026-11-01: a leak in stack (V10)
          Mended on 2026-11-20: a leak in stack, at 5A (V3)
          Clear on 2026-11-02: a leak in stack, at 3A (V1)
          - R1: damp
        """.trim()
    )
}

test "each kind of result names its place as the list does" {
  (request, result, fault) = each(
    ("4B damp_ceiling", "roof leak 9Z", "a leak in main roof"),
    ("4B damp_ceiling", "roof leak -", "a leak in main roof"),
    ("2A damp_wall", "riser rain 4A", "rain running down riser, from the roof over 4A"),
    ("2A damp_wall", "riser rain -", "rain running down riser"),
    ("2A drain_backup", "stack blockage 1A", "a blockage in stack, below 1A"),
    ("2A no_water", "riser supply 1A", "a supply failure in riser, before 1A"),
    ("2A no_heat", "loop heating 2A", "a heating failure in loop, before 2A"),
  )
  Peers.send_results(reply_with([
    result_of("V1 {result} clear 2026-12-05").replace("roof", "main roof"),
  ]))
  expect list_for([record("R1 alder {request} routine 2026-12-01")], options: "--results")
    .contains("single visit\n  Clear on 2026-12-05: {fault} (V1)\n  - R1")
}

test "a result from before the reports has its line from the first moment of --since" {
  result = each("V1 stack leak 4A clear 2026-10-01", "V1 stack leak 4A found 2026-09-01 2026-10-01")
  expect list_with_results(two_ceilings(), [result])
    .contains(" on 2026-10-01: a leak in stack, at 4A (V1)")
}

// ## Faults that were checked clear

test "a place that was checked clear isn't looked at again" {
  expect list_with_results(two_ceilings(), ["V1 stack leak 4A clear 2026-12-05"])
    == "{two_in_one}\n{after_4a_is_clear}"
}

test "results that can't be right don't hide one that can" {
  results = [
    result_of("V1 stack leak 4A clear 2026-12-05"),
    result_of("V2 loop leak 5A found 2026-12-06"),
    result_of("V3 stack leak 5A clear 2999-01-01"),
  ]
  Peers.send_results(reply_with(results))
  expect list_for(two_ceilings(), exit_code: 1, options: "--results")
    == two_in_one
      + "Warning: result V2 in b is ignored, since it isn't a possible fault in the layout\n"
      + "Warning: result V3 in b is ignored, since it's dated in the future\n\n"
      + after_4a_is_clear
}

test "a group breaks up when its whole system is clear" {
  expect list_with_results(two_ceilings(), ["V1 stack leak - clear 2026-12-02"]) == """
    2 open requests: 0 in 0 joint inspections, 2 alone.

    URGENT: b, single visit
      Clear on 2026-12-02: a leak in stack (V1)
      - R2: damp ceiling in 2A, reported 2026-12-02, urgent

    ROUTINE: b, single visit
      Clear on 2026-12-02: a leak in stack (V1)
      - R1: damp ceiling in 3A, reported 2026-12-01, routine

    """
}

test "a group moves to another source, and a clear fault can still cause later requests" {
  requests: [Str] = [
    "R1 alder 1A damp_ceiling routine 2026-12-01",
    "R2 alder 2A damp_ceiling routine 2026-12-02",
  ]
  (day, sources) = each(
    ("2026-12-01", "a leak in stack, at 3A\n  or rain"),
    ("2026-11-30", "a leak in riser, at 3A, then 4A\n  or a leak in stack"),
  )
  results: [Str] = ["V1 riser leak - clear {day}", "V2 riser leak - clear 2026-11-01"]
  output = list_with_results(requests.map(record), results)
  expect output.contains("Look for {sources}")
}

test "a repair that was reported before a clear check doesn't support that fault" {
  requests = [
    record("R1 b 3A damp_ceiling routine 2026-12-01 2026-12-09"),
    record("R2 b 2A damp_ceiling urgent 2026-12-08"),
  ]
  (place, advice) = each(
    ("4A", "joint inspection of 2 apartments\n  Look for a leak in stack, at 5A, then 6A\n"),
    ("-", "single visit\n  Clear on"),
  )
  expect list_with_results(requests, ["V1 stack leak {place} clear 2026-12-05"]).contains(advice)
}

test "a place that was checked clear isn't one to rule out" {
  reopened = reopen(record("R1 b 3A damp_ceiling routine 2026-12-01 2026-12-09"))
  expect list_with_results([reopened], ["V1 stack leak 5A clear 2026-12-05"])
    .contains("  Rule out a leak in stack, at 4A, then 6A\n  Clear on 2026-12-05")
}

test "a roof is clear as a whole, whichever apartment the result names" {
  requests = [
    record("R1 alder 4A damp_ceiling routine 2026-12-01"),
    record("R2 alder 4B damp_ceiling routine 2026-12-01"),
  ]
  result = result_of("V1 roof leak {each("4A", "4B", "9Z", "-")} clear 2026-12-05")
  Peers.send_results(reply_with([result.replace("roof", "main roof")]))
  output = list_for(requests, options: "--results")
  expect output.count("single visit\n  Clear on 2026-12-05: a leak in main roof (V1)\n") == 2
}

// ## Faults that were found

test "a found fault takes its requests, whatever the gaps between them" {
  requests = two_ceilings() + [record("R3 b 1A damp_wall routine 2026-12-30")]
  expect list_with_results(requests, [
    "V1 stack leak 4A clear 2026-12-05",
    "V2 stack leak 6A found 2026-12-06",
  ]) == """
    3 open requests: 0 in 0 joint inspections, 3 at 1 known fault, 0 alone.

    URGENT: b, known fault, 3 apartments
      Mend a leak in stack, at 6A, found 2026-12-06 (V2)
      Clear on 2026-12-05: a leak in stack, at 4A (V1)
      - R1: damp ceiling in 3A, reported 2026-12-01, routine
      - R2: damp ceiling in 2A, reported 2026-12-02, urgent
      - R3: damp wall in 1A, reported 2026-12-30, routine

    """
}

test "one apartment is enough for a known fault, and no clear check undoes it" {
  clear = each(
    "V1 stack leak 4A clear 2026-12-05",
    "V1 stack leak 6A clear 2026-12-07",
    "V1 stack leak - clear 2026-12-07",
  )
  expect list_with_results(two_ceilings()[..1], [clear, "V2 stack leak 6A found 2026-12-06"])
    .contains("ROUTINE: b, known fault, 1 apartment\n  Mend a leak in stack, at 6A")
}

const mended_leak = "V1 stack leak 6A found 2026-12-06 2026-12-09"
const make_good = "  Make good after a leak in stack, at 6A, mended 2026-12-09 (V1)\n"
const mended_on = "  Mended on 2026-12-09: a leak in stack, at 6A (V1)\n"

fn damp_wall_on_9th() -> Text { record("R3 b 1A damp_wall routine 2026-12-09") }

test "a mended fault takes what was reported up to the moment of its mend" {
  output = list_with_results(two_ceilings() + [damp_wall_on_9th()], [mended_leak])
  expect output.contains("URGENT: b, known fault, 3 apartments\n{make_good}  - R1")
}

test "a mended fault doesn't take what was reported a second later" {
  output =
    list_with_results(two_ceilings() + [damp_wall_on_9th().replace(":00Z", ":01Z")], [mended_leak])
  expect output.contains("URGENT: b, known fault, 2 apartments\n{make_good}  - R1")
  expect output.contains("ROUTINE: b, single visit\n{mended_on}  - R3")
}

test "a mended fault doesn't take a reopened request" {
  reopened = reopen(record("R1 b 3A damp_ceiling routine 2026-12-01 2026-12-09"))
  expect list_with_results([reopened, two_ceilings()[1], damp_wall_on_9th()], [mended_leak]) == """
    3 open requests: 0 in 0 joint inspections, 2 at 1 known fault, 1 alone.

    URGENT: b, known fault, 2 apartments
      Make good after a leak in stack, at 6A, mended 2026-12-09 (V1)
      - R2: damp ceiling in 2A, reported 2026-12-02, urgent
      - R3: damp wall in 1A, reported 2026-12-09, routine

    ROUTINE: b, single visit
      Rule out a leak in stack, at 4A, then 5A, then 6A
      Mended on 2026-12-09: a leak in stack, at 6A (V1)
      - R1: damp ceiling in 3A, reported 2026-12-01, routine
        CAME BACK after the repair of R1 on 2026-12-09

    """
}

test "a mended fault takes no record of a reopened request, even if its repair is before --since" {
  versions = [
    record("R1 b 3A damp_ceiling urgent 2026-09-20"),
    reopen(record("R1 b 3A damp_ceiling routine 2026-09-20 {each("2026-09-30", "2026-10-01")}")),
  ]
  output = list_with_results(versions, ["V1 stack leak 6A found 2026-10-05 2026-10-09"])
  expect output.starts_with("2 open requests: 0 in 0 joint inspections, 2 alone.")
}

const heating_failure = "V1 loop heating 1A found 2026-12-31"

fn cold_since_november() -> List<Text> {
  days: [Str] = ["2026-11-24", "2026-11-28", "2026-12-01", "2026-12-20"]
  List.filled_by(4, at => record("H{at + 1} b {at + 1}A no_heat routine {days[at]}"))
}

test "a found fault goes back 30 days, and then for as long as its open requests are close" {
  expect list_with_results(cold_since_november(), [heating_failure]) == """
    4 open requests: 0 in 0 joint inspections, 3 at 1 known fault, 1 alone.

    ROUTINE: b, single visit
      Found on 2026-12-31: a heating failure in loop, before 1A (V1)
      - H1: no heat in 1A, reported 2026-11-24, routine

    ROUTINE: b, known fault, 3 apartments
      Mend a heating failure in loop, before 1A, found 2026-12-31 (V1)
      - H2: no heat in 2A, reported 2026-11-28, routine
      - H3: no heat in 3A, reported 2026-12-01, routine
      - H4: no heat in 4A, reported 2026-12-20, routine

    """
}

test "requests that end a second too early for a found fault are inspected as usual" {
  requests = cold_since_november().map(sent => sent.replace("12-01T00:00:00", "11-30T23:59:59"))
  output = list_with_results(requests, [heating_failure])
  expect output.starts_with(
    "4 open requests: 2 in 1 joint inspection, 1 at 1 known fault, 1 alone."
  )
  expect output.contains(
    "single visit\n  Found on 2026-12-31: a heating failure in loop, before 1A (V1)\n  - H1"
  )
  expect output.ends_with(
    "found 2026-12-31 (V1)\n  - H4: no heat in 4A, reported 2026-12-20, routine\n"
  )
}

test "a repair that a found fault takes supports no inspection" {
  requests = [
    record("R2 b 2A damp_ceiling urgent 2026-12-02 2026-12-03"),
    record("R3 b 4A damp_ceiling routine 2026-12-04"),
  ]
  is_found = each(false, true)
  output =
    list_with_results(requests, if is_found { ["V1 stack leak 4A found 2026-12-05"] } else { [] })
  if is_found {
    expect output == """
      1 open request: 0 in 0 joint inspections, 1 alone.

      ROUTINE: b, single visit
        - R3: damp ceiling in 4A, reported 2026-12-04, routine

      """
  } else {
    expect output.contains("joint inspection of 2 apartments") and output.contains("- R2:")
  }
}

test "an older reopened request runs on through its wait, and its repair goes with it" {
  requests = [
    reopen(record("R1 b 3A no_heat routine 2026-11-01 2026-11-29")),
    record("R2 b 1A no_heat routine 2026-11-10"),
    record("R3 b 4A no_heat routine 2026-11-10"),
    record("R4 b 4A no_heat routine 2026-12-01"),
  ]
  output = list_with_results(requests, ["V1 loop heating 3A found 2026-12-31"])
  expect output.starts_with(
    "4 open requests: 0 in 0 joint inspections, 3 at 1 known fault, 1 alone."
  )
  expect output.contains("known fault, 2 apartments") and output.count("CAME BACK") == 1
}

test "unmended faults choose first, then the earliest checked, then the lowest id" {
  results: [Str] = [
    "V1 stack leak 6A found 2026-12-04 2026-12-05",
    "V2 stack leak 5A found 2026-12-07",
    "V3 stack leak 4A found 2026-12-06",
  ]
  is_tied = each(false, true)
  tie: [Str] = if is_tied { ["V4 stack leak 6A found 2026-12-06"] } else { [] }
  expect list_with_results(two_ceilings(), tie + results).contains(
    "URGENT: b, known fault, 2 apartments\n"
      + "  Mend a leak in stack, at 4A, found 2026-12-06 (V3)\n"
      + "  Mended on 2026-12-05: a leak in stack, at 6A (V1)\n"
      + (if is_tied { "  Found on 2026-12-06: a leak in stack, at 6A (V4)\n" } else { "" })
      + "  Found on 2026-12-07: a leak in stack, at 5A (V2)\n  - R1"
  )
}

test "a request that's recorded for two apartments stays alone, and has the fault's line" {
  requests = two_ceilings() + [
    record("R1 b 1A damp_ceiling routine 2026-12-01"),
    record("R3 b 1A no_heat urgent 2026-12-01"),
  ]
  output = list_with_results(
    requests,
    ["V1 stack leak 6A found 2026-01-06", heating_failure],
    exit_code: 1,
  )
  expect output.starts_with(
    "4 open requests: 0 in 0 joint inspections, 2 at 2 known faults, 2 alone."
  )
  expect output.count("single visit\n  Found on 2026-01-06: a leak in stack, at 6A (V1)\n  - R1")
    == 2
}

// ## Results from before --since

// R1 and R2 are still open, though they were reported before --since.
fn list_after_old(result: Str) -> Text {
  requests = [
    record("R1 b 3A damp_ceiling routine 2026-10-01"),
    record("R2 b 2A damp_ceiling routine 2026-10-02"),
    record("R3 b 1A damp_ceiling routine 2026-12-01"),
  ]
  list_with_results(requests, [result], since: "2026-10-10")
}

test "a fault that was mended before --since still takes its open requests" {
  expect list_after_old("V1 stack leak 6A found 2026-10-05 2026-10-06") == """
    3 open requests: 0 in 0 joint inspections, 2 at 1 known fault, 1 alone.

    ROUTINE: b, known fault, 2 apartments
      Make good after a leak in stack, at 6A, mended 2026-10-06 (V1)
      - R1: damp ceiling in 3A, reported 2026-10-01, routine
      - R2: damp ceiling in 2A, reported 2026-10-02, routine

    ROUTINE: b, single visit
      - R3: damp ceiling in 1A, reported 2026-12-01, routine

    """
}

test "a place that was clear before --since isn't looked at again for the same requests" {
  (check, advice) = each(
    ("4A clear 2026-10-05", "5A, then 6A\n  Clear on 2026-10-05: a leak in stack, at 4A (V1)"),
    ("4A clear 2026-10-01", "5A, then 6A\n  Clear on 2026-10-01: a leak in stack, at 4A (V1)"),
    ("4A clear 2026-09-30", "4A, then 5A, then 6A"),
    ("9Z clear 2026-10-05", "4A, then 5A, then 6A"),
  )
  expect list_after_old("V1 stack leak {check}") == """
    3 open requests: 2 in 1 joint inspection, 1 alone.

    ROUTINE: b, joint inspection of 2 apartments
      Look for a leak in stack, at {advice}
      - R1: damp ceiling in 3A, reported 2026-10-01, routine
      - R2: damp ceiling in 2A, reported 2026-10-02, routine

    ROUTINE: b, single visit
      - R3: damp ceiling in 1A, reported 2026-12-01, routine

    """
}

test "an old result that can't be right is ignored without a warning" {
  bad = each(
    "V1 stack leak 6A found 2026-10-05 2026-10-04",
    "V1 stack leak - found 2026-10-05 2026-10-06",
  )
  output = list_after_old(bad)
  expect output.contains("at 4A, then 5A, then 6A\n") and not output.contains("V1")
}

test "a place that was clear years ago isn't one to rule out for a request that's older still" {
  reopened = reopen(record("R1 b 3A damp_ceiling routine 2019-01-01 2026-12-09"))
  clear = result_of("V1 stack leak 5A clear 2019-01-05")
  Peers.send_results(reply_with([clear]))
  expect list_for([reopened], options: "--results")
    .contains("  Rule out a leak in stack, at 4A, then 6A\n  Clear on 2019-01-05")
}

// ## Repeated calls

fn wall_call(on: Str = "2026-12-04") -> Text { record("R2 b 3A damp_wall urgent {on}") }

test "calls from one apartment about one trouble share a single visit" {
  expect list_for([wall_call(), ceiling_call(), record("R3 b 3A no_heat routine 2026-12-02")])
    == """
      3 open requests: 0 in 0 joint inspections, 3 alone.

      URGENT: b, single visit
        - R1: damp ceiling in 3A, reported 2026-12-01, routine
        - R2: damp wall in 3A, reported 2026-12-04, urgent

      ROUTINE: b, single visit
        - R3: no heat in 3A, reported 2026-12-02, routine

      """
}

const weeks_apart_visit = """
  URGENT: b, single visit
    - R1: damp ceiling in 3A, reported 2026-12-01, routine
    - R2: damp wall in 3A, reported 2026-12-30, urgent

  """

test "calls share a single visit whatever their dates" {
  expect list_for([ceiling_call(), wall_call("2026-12-30")]) == "{two_alone}\n{weeks_apart_visit}"
}

test "calls share a single visit without a layout" {
  Peers.forget_layout("b")
  output = list_for([ceiling_call(), wall_call("2026-12-30")], exit_code: 1)
  expect output.starts_with("{two_alone}Warning: no layout for b, so its requests aren't grouped: ")
  expect output.count("Warning") == 1 and output.ends_with("\n\n{weeks_apart_visit}")
}

test "calls share a single visit even if their apartment isn't in the layout" {
  requests = [ceiling_call(), wall_call()].map(call => call.replace("3A", "9Z"))
  expect ids_by_visit(list_for(requests, exit_code: 1)) == ["R1 R2"]
}

test "calls from two buildings don't share a single visit" {
  elsewhere = wall_call("2026-12-30").replace(`"b"`, `"c"`)
  expect ids_by_visit(list_for([ceiling_call(), elsewhere])) == ["R2", "R1"]
}

test "a symptom outside the table shares a visit by the desk's word, unless that's other" {
  requests = [
    record("K1 b 3A lock routine 2026-12-01"),
    record("K2 b 3A window routine 2026-12-02"),
    record("K3 b 3A other routine 2026-12-03"),
    record("K4 b 3A other routine 2026-12-04"),
    record("K5 b 2A lock routine 2026-12-05"),
    record("K6 b 3A lock routine 2026-12-06"),
  ]
  with_records(requests, () => {
    run = run_command("--since 2026-10-01")
    expect ids_by_visit(run.stdout) == ["K1 K6", "K2", "K3", "K4", "K5"]
    expect run.exit_code == 0 and run.stdout.count("single visit") == 5
  })
}

test "a single visit takes no request from an inspection, and adds none to it" {
  output = list_for([
    ceiling_call(),
    wall_call("2026-12-30"),
    record("R3 b 3A damp_ceiling routine 2026-12-31"),
    record("R4 b 2A damp_ceiling routine 2026-12-02"),
  ])
  expect output == """
    4 open requests: 2 in 1 joint inspection, 2 alone.

    URGENT: b, single visit
      - R2: damp wall in 3A, reported 2026-12-30, urgent
      - R3: damp ceiling in 3A, reported 2026-12-31, routine

    ROUTINE: b, joint inspection of 2 apartments
      Look for a leak in stack, at 4A, then 5A, then 6A
      - R1: damp ceiling in 3A, reported 2026-12-01, routine
      - R4: damp ceiling in 2A, reported 2026-12-02, routine

    """
}

test "a single visit has one set of faults to rule out, and each request has its own mark" {
  expect list_for([ceiling_call(), wall_call(), patched_ceiling()]) == """
    {two_alone}
    URGENT: b, single visit
      Rule out a leak in stack, at 3A, then 4A, then 5A, then 6A
      - R1: damp ceiling in 3A, reported 2026-12-01, routine
        CAME BACK after the repair of P1 on 2026-11-25
      - R2: damp wall in 3A, reported 2026-12-04, urgent
        CAME BACK after the repair of P1 on 2026-11-25

    """
}

test "the faults to rule out are those of the last request, whichever is the most urgent" {
  (first, second) = each(("routine", "urgent"), ("urgent", "routine"))
  output = list_for([
    record("R1 b 3A damp_wall {first} 2026-12-01"),
    record("R2 b 3A damp_ceiling {second} 2026-12-04"),
    patched_ceiling(),
  ])
  expect output.contains("visit\n  Rule out a leak in stack, at 4A, then 5A, then 6A\n  - R1")
}

test "a later request that didn't come back doesn't choose the faults to rule out" {
  output =
    list_for([reopen(record("R1 b 3A damp_ceiling routine 2026-12-01 2026-12-05")), wall_call()])
  expect output.contains("visit\n  Rule out a leak in stack, at 4A, then 5A, then 6A\n  - R1")
  expect ids_by_visit(output) == ["R1 R2"] and output.count("CAME BACK") == 1
}

test "a place that was checked clear between two calls isn't one to rule out" {
  on = each("2026-12-01", "2026-12-02")
  output = list_with_results(
    [ceiling_call(), wall_call(), patched_ceiling()],
    ["V1 stack leak 4A clear {on}"],
  )
  expect output.contains(
    "visit\n  Rule out a leak in stack, at 3A, then 5A, then 6A\n"
      + "  Clear on {on}: a leak in stack, at 4A (V1)\n  - R1"
  )
}

test "a system that was checked clear is only ruled out if that was before every call" {
  on = each("2026-11-30", "2026-12-02")
  output = list_with_results(
    [ceiling_call(), wall_call(), patched_ceiling()],
    ["V1 stack leak - clear {on}"],
  )
  expect output.contains("Rule out") == (on == "2026-11-30")
  expect ids_by_visit(output) == ["R1 R2"] and output.count("CAME BACK") == 2
}

test "a result has one line in a single visit, however many of its requests it could cause" {
  results: [Str] = [
    "V1 stack leak 5A found 2026-11-10 2026-11-12",
    "V2 stack leak 3A found 2026-11-15 2026-11-16",
  ]
  expect list_with_results([ceiling_call(), wall_call()], results) == """
    {two_alone}
    URGENT: b, single visit
      Mended on 2026-11-12: a leak in stack, at 5A (V1)
      Mended on 2026-11-16: a leak in stack, at 3A (V2)
      - R1: damp ceiling in 3A, reported 2026-12-01, routine
      - R2: damp wall in 3A, reported 2026-12-04, urgent

    """
}

test "an id that's recorded for two apartments keeps its own visits" {
  versions =
    ["3A", "5A"].map(apartment => record("R3 b {apartment} damp_ceiling routine 2026-12-03"))
  output = list_for([ceiling_call(), wall_call()] + versions, exit_code: 1)
  expect output.contains("Warning: R3 in b is recorded for more than one apartment, so it isn't")
  expect ids_by_visit(output) == ["R1 R2", "R3", "R3"] and output.count("single visit") == 3
}
