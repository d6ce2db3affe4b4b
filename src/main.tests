// Runs the real main against fake services. Each test begins on 2027-03-01 at 09:00 UTC. Those of
// the command as a whole are here, and end_to_end/ has a file for each of its jobs.
import server/scenarios { Peers, peer_address, run_command }
import ./end_to_end/fake_services { Services }
import ./end_to_end/records { cold, record, reopen, reply_with, result_of, two_ceilings }
import ./end_to_end/lists { after_4a_is_clear, two_ceilings_visit, two_in_one }

with scenarios
with Peers = Services()

// ## Running main

pub fn with_records(records: [Text], scene: fn()) {
  Peers.add(records)
  variables: [Str] = [
    "REPAIRS_URL={peer_address("desk")}",
    "REPAIRS_TOKEN=desk-token",
    "LAYOUTS_URL={peer_address("registry")}",
    "LAYOUTS_TOKEN=registry-token",
  ]
  scenarios.run(main, autostart: false, settings: variables, scene)
}

pub fn with_requests(descriptions: [Str], scene: fn()) {
  with_records(descriptions.map(record), scene)
}

// Runs main once, and returns the list that it prints.
pub fn list_for(
  records: [Text],
  exit_code: Int = 0,
  since: Str = "2026-10-01",
  options: Str = "",
) -> Text {
  var output = ""
  with_records(records, () => {
    run = run_command("--since {since} {options}")
    expect run.exit_code == exit_code
    output = run.stdout
  })

  output
}

// The same with --results. Each result is described as for `result_of`.
pub fn list_with_results(
  records: [Text],
  results: [Str],
  exit_code: Int = 0,
  since: Str = "2026-10-01",
) -> Text {
  Peers.send_results(reply_with(results.map(result_of)))
  list_for(records, exit_code, since, "--results")
}

// Expects the requests in `cold` to be listed without their layout.
pub fn expect_both_alone(arguments: Str, reason: Str) {
  run = run_command(arguments)
  expect run.exit_code == 1
  expect run.stdout.starts_with("2 open requests: 0 in 0 joint inspections, 2 alone.")
  expect run.stdout.contains("Warning: no layout for alder") and run.stdout.contains(reason)
  expect run.stdout.contains("EMERGENCY: alder, single visit\n  - R1")
}

// ## Options, printing and failures

test "it asks for 90 days of repairs, unless it's given a day" {
  with_requests([], () => {
    expect run_command("").stdout.starts_with("0 open requests")
    expect Peers.asked_since.starts_with("2026-12-01T09:00")
    expect run_command("--since 2027-02-03").exit_code == 0
    expect Peers.asked_since.starts_with("2027-02-03T00:00")
  })
}

test "a wrong option or setting is refused" {
  with_requests([], () => {
    expect run_command(
      each("--since yesterday", "--max-pages 0", "LAYOUTS_URL=", "REPAIRS_URL=", "REPAIRS_URL=desk")
    ).exit_code == 2
  })
}

test "a name can't add a line to the report" {
  with_records(
    [record("R1 alder 1A broken_lock routine 2027-02-20").replace("1A", `1A\nR9`)],
    () => { expect run_command("").stdout.contains("1A\u{fffd}R9") },
  )
}

test "the summary writes 1,000 in one way" {
  output = list_for(List.filled_by(1000, n => record("R{n} b 3A other routine 2026-12-01")))
  expect output.starts_with("1,000 open requests: 0 in 0 joint inspections, 1,000 alone.\n")
}

test "whatever fails, every open request is listed or the run fails" {
  with_requests(cold + ["R3 birch 1A no_heat routine 2027-02-01"], () => {
    arguments = each("", "--results")
    run = simulate(() => run_command(arguments))
    match run.exit_code {
      0 | 1 => {
        expect ["R1:", "R2:", "R3:"].all(id => run.stdout.count(id) == 1)
        expect (run.exit_code == 1) == run.stdout.contains("Warning")
        expect run.exit_code == 1 or run.stdout.contains("joint inspection of 2")
      }
      3 if run.stderr.contains("can't get the requests") => expect run.stdout == ""
      3 => expect run.stderr.contains("output was lost")
      else => expect run.exit_code == 137 and run.stdout == ""  // The simulation killed it.
    }
  })
}

// ## History

test "a check from before the reports has its line, and rules nothing out" {
  line = "  Clear on 2026-11-30: a leak in stack, at 4A (V1)\n"
  expect list_with_results(two_ceilings(), ["V1 stack leak 4A clear 2026-11-30"])
    == "{two_in_one}\n{two_ceilings_visit.replace("  - R1", "{line}  - R1")}"
}

test "a visit lists the results that could cause any of its open requests, by check and then id" {
  results: [Str] = [
    "V1 stack leak 3A clear 2026-11-02",
    "V2 stack leak 2A clear 2026-11-01",
    "V3 stack leak 5A found 2026-11-01 2026-11-20",
    "V10 stack leak - clear 2026-11-01",
    "V4 stack blockage - clear 2026-11-01",
    "V1 stack leak 3A clear 2026-11-02",
  ]
  expect list_with_results(
    two_ceilings() + [record("R3 b 1A damp_ceiling routine 2026-12-01 2026-12-02")],
    results,
  )
    .contains(
      """
          Look for a leak in stack, at 4A, then 5A, then 6A
          Clear on 2026-11-01: a leak in stack (V10)
          Mended on 2026-11-20: a leak in stack, at 5A (V3)
          Clear on 2026-11-02: a leak in stack, at 3A (V1)
          - R1: damp
        """.trim()
    )
}

test "each kind of result names its place as the list does" {
  (request, result, fault) = each(
    ("4B damp_ceiling", "roof leak 9Z", "a leak in main roof"),
    ("4B damp_ceiling", "roof leak -", "a leak in main roof"),
    ("2A damp_wall", "riser rain 4A", "rain running down riser, from the roof over 4A"),
    ("2A damp_wall", "riser rain -", "rain running down riser"),
    ("2A drain_backup", "stack blockage 1A", "a blockage in stack, below 1A"),
    ("2A no_water", "riser supply 1A", "a supply failure in riser, before 1A"),
    ("2A no_heat", "loop heating 2A", "a heating failure in loop, before 2A"),
  )
  Peers.send_results(reply_with([
    result_of("V1 {result} clear 2026-12-05").replace("roof", "main roof"),
  ]))
  expect list_for([record("R1 alder {request} routine 2026-12-01")], options: "--results")
    .contains("single visit\n  Clear on 2026-12-05: {fault} (V1)\n  - R1")
}

test "a result from before the reports has its line from the first moment of --since" {
  result = each("V1 stack leak 4A clear 2026-10-01", "V1 stack leak 4A found 2026-09-01 2026-10-01")
  expect list_with_results(two_ceilings(), [result])
    .contains(" on 2026-10-01: a leak in stack, at 4A (V1)")
}

// ## Faults that were checked clear

test "a place that was checked clear isn't looked at again" {
  expect list_with_results(two_ceilings(), ["V1 stack leak 4A clear 2026-12-05"])
    == "{two_in_one}\n{after_4a_is_clear}"
}

test "results that can't be right don't hide one that can" {
  results = [
    result_of("V1 stack leak 4A clear 2026-12-05"),
    result_of("V2 loop leak 5A found 2026-12-06"),
    result_of("V3 stack leak 5A clear 2999-01-01"),
  ]
  Peers.send_results(reply_with(results))
  expect list_for(two_ceilings(), exit_code: 1, options: "--results")
    == two_in_one
      + "Warning: result V2 in b is ignored, since it isn't a possible fault in the layout\n"
      + "Warning: result V3 in b is ignored, since it's dated in the future\n\n"
      + after_4a_is_clear
}

test "a group breaks up when its whole system is clear" {
  expect list_with_results(two_ceilings(), ["V1 stack leak - clear 2026-12-02"]) == """
    2 open requests: 0 in 0 joint inspections, 2 alone.

    URGENT: b, single visit
      Clear on 2026-12-02: a leak in stack (V1)
      - R2: damp ceiling in 2A, reported 2026-12-02, urgent

    ROUTINE: b, single visit
      Clear on 2026-12-02: a leak in stack (V1)
      - R1: damp ceiling in 3A, reported 2026-12-01, routine

    """
}

test "a group moves to another source, and a clear fault can still cause later requests" {
  requests: [Str] = [
    "R1 alder 1A damp_ceiling routine 2026-12-01",
    "R2 alder 2A damp_ceiling routine 2026-12-02",
  ]
  (day, sources) = each(
    ("2026-12-01", "a leak in stack, at 3A\n  or rain"),
    ("2026-11-30", "a leak in riser, at 3A, then 4A\n  or a leak in stack"),
  )
  results: [Str] = ["V1 riser leak - clear {day}", "V2 riser leak - clear 2026-11-01"]
  output = list_with_results(requests.map(record), results)
  expect output.contains("Look for {sources}")
}

test "a repair that was reported before a clear check doesn't support that fault" {
  requests = [
    record("R1 b 3A damp_ceiling routine 2026-12-01 2026-12-09"),
    record("R2 b 2A damp_ceiling urgent 2026-12-08"),
  ]
  (place, advice) = each(
    ("4A", "joint inspection of 2 apartments\n  Look for a leak in stack, at 5A, then 6A\n"),
    ("-", "single visit\n  Clear on"),
  )
  expect list_with_results(requests, ["V1 stack leak {place} clear 2026-12-05"]).contains(advice)
}

test "a place that was checked clear isn't one to rule out" {
  reopened = reopen(record("R1 b 3A damp_ceiling routine 2026-12-01 2026-12-09"))
  expect list_with_results([reopened], ["V1 stack leak 5A clear 2026-12-05"])
    .contains("  Rule out a leak in stack, at 4A, then 6A\n  Clear on 2026-12-05")
}

test "a roof is clear as a whole, whichever apartment the result names" {
  requests = [
    record("R1 alder 4A damp_ceiling routine 2026-12-01"),
    record("R2 alder 4B damp_ceiling routine 2026-12-01"),
  ]
  result = result_of("V1 roof leak {each("4A", "4B", "9Z", "-")} clear 2026-12-05")
  Peers.send_results(reply_with([result.replace("roof", "main roof")]))
  output = list_for(requests, options: "--results")
  expect output.count("single visit\n  Clear on 2026-12-05: a leak in main roof (V1)\n") == 2
}

// ## Faults that were found

test "a found fault takes its requests, whatever the gaps between them" {
  requests = two_ceilings() + [record("R3 b 1A damp_wall routine 2026-12-30")]
  expect list_with_results(requests, [
    "V1 stack leak 4A clear 2026-12-05",
    "V2 stack leak 6A found 2026-12-06",
  ]) == """
    3 open requests: 0 in 0 joint inspections, 3 at 1 known fault, 0 alone.

    URGENT: b, known fault, 3 apartments
      Mend a leak in stack, at 6A, found 2026-12-06 (V2)
      Clear on 2026-12-05: a leak in stack, at 4A (V1)
      - R1: damp ceiling in 3A, reported 2026-12-01, routine
      - R2: damp ceiling in 2A, reported 2026-12-02, urgent
      - R3: damp wall in 1A, reported 2026-12-30, routine

    """
}

test "one apartment is enough for a known fault, and no clear check undoes it" {
  clear = each(
    "V1 stack leak 4A clear 2026-12-05",
    "V1 stack leak 6A clear 2026-12-07",
    "V1 stack leak - clear 2026-12-07",
  )
  expect list_with_results(two_ceilings()[..1], [clear, "V2 stack leak 6A found 2026-12-06"])
    .contains("ROUTINE: b, known fault, 1 apartment\n  Mend a leak in stack, at 6A")
}

const mended_leak = "V1 stack leak 6A found 2026-12-06 2026-12-09"
const make_good = "  Make good after a leak in stack, at 6A, mended 2026-12-09 (V1)\n"
const mended_on = "  Mended on 2026-12-09: a leak in stack, at 6A (V1)\n"

fn damp_wall_on_9th() -> Text { record("R3 b 1A damp_wall routine 2026-12-09") }

test "a mended fault takes what was reported up to the moment of its mend" {
  output = list_with_results(two_ceilings() + [damp_wall_on_9th()], [mended_leak])
  expect output.contains("URGENT: b, known fault, 3 apartments\n{make_good}  - R1")
}

test "a mended fault doesn't take what was reported a second later" {
  output =
    list_with_results(two_ceilings() + [damp_wall_on_9th().replace(":00Z", ":01Z")], [mended_leak])
  expect output.contains("URGENT: b, known fault, 2 apartments\n{make_good}  - R1")
  expect output.contains("ROUTINE: b, single visit\n{mended_on}  - R3")
}

test "a mended fault doesn't take a reopened request" {
  reopened = reopen(record("R1 b 3A damp_ceiling routine 2026-12-01 2026-12-09"))
  expect list_with_results([reopened, two_ceilings()[1], damp_wall_on_9th()], [mended_leak]) == """
    3 open requests: 0 in 0 joint inspections, 2 at 1 known fault, 1 alone.

    URGENT: b, known fault, 2 apartments
      Make good after a leak in stack, at 6A, mended 2026-12-09 (V1)
      - R2: damp ceiling in 2A, reported 2026-12-02, urgent
      - R3: damp wall in 1A, reported 2026-12-09, routine

    ROUTINE: b, single visit
      Rule out a leak in stack, at 4A, then 5A, then 6A
      Mended on 2026-12-09: a leak in stack, at 6A (V1)
      - R1: damp ceiling in 3A, reported 2026-12-01, routine
        CAME BACK after the repair of R1 on 2026-12-09

    """
}

test "a mended fault takes no record of a reopened request, even if its repair is before --since" {
  versions = [
    record("R1 b 3A damp_ceiling urgent 2026-09-20"),
    reopen(record("R1 b 3A damp_ceiling routine 2026-09-20 {each("2026-09-30", "2026-10-01")}")),
  ]
  output = list_with_results(versions, ["V1 stack leak 6A found 2026-10-05 2026-10-09"])
  expect output.starts_with("2 open requests: 0 in 0 joint inspections, 2 alone.")
}

const heating_failure = "V1 loop heating 1A found 2026-12-31"

fn cold_since_november() -> List<Text> {
  days: [Str] = ["2026-11-24", "2026-11-28", "2026-12-01", "2026-12-20"]
  List.filled_by(4, at => record("H{at + 1} b {at + 1}A no_heat routine {days[at]}"))
}

test "a found fault goes back 30 days, and then for as long as its open requests are close" {
  expect list_with_results(cold_since_november(), [heating_failure]) == """
    4 open requests: 0 in 0 joint inspections, 3 at 1 known fault, 1 alone.

    ROUTINE: b, single visit
      Found on 2026-12-31: a heating failure in loop, before 1A (V1)
      - H1: no heat in 1A, reported 2026-11-24, routine

    ROUTINE: b, known fault, 3 apartments
      Mend a heating failure in loop, before 1A, found 2026-12-31 (V1)
      - H2: no heat in 2A, reported 2026-11-28, routine
      - H3: no heat in 3A, reported 2026-12-01, routine
      - H4: no heat in 4A, reported 2026-12-20, routine

    """
}

test "requests that end a second too early for a found fault are inspected as usual" {
  requests = cold_since_november().map(sent => sent.replace("12-01T00:00:00", "11-30T23:59:59"))
  output = list_with_results(requests, [heating_failure])
  expect output.starts_with(
    "4 open requests: 2 in 1 joint inspection, 1 at 1 known fault, 1 alone."
  )
  expect output.contains(
    "single visit\n  Found on 2026-12-31: a heating failure in loop, before 1A (V1)\n  - H1"
  )
  expect output.ends_with(
    "found 2026-12-31 (V1)\n  - H4: no heat in 4A, reported 2026-12-20, routine\n"
  )
}

test "a repair that a found fault takes supports no inspection" {
  requests = [
    record("R2 b 2A damp_ceiling urgent 2026-12-02 2026-12-03"),
    record("R3 b 4A damp_ceiling routine 2026-12-04"),
  ]
  is_found = each(false, true)
  output =
    list_with_results(requests, if is_found { ["V1 stack leak 4A found 2026-12-05"] } else { [] })
  if is_found {
    expect output == """
      1 open request: 0 in 0 joint inspections, 1 alone.

      ROUTINE: b, single visit
        - R3: damp ceiling in 4A, reported 2026-12-04, routine

      """
  } else {
    expect output.contains("joint inspection of 2 apartments") and output.contains("- R2:")
  }
}

test "an older reopened request runs on through its wait, and its repair goes with it" {
  requests = [
    reopen(record("R1 b 3A no_heat routine 2026-11-01 2026-11-29")),
    record("R2 b 1A no_heat routine 2026-11-10"),
    record("R3 b 4A no_heat routine 2026-11-10"),
    record("R4 b 4A no_heat routine 2026-12-01"),
  ]
  output = list_with_results(requests, ["V1 loop heating 3A found 2026-12-31"])
  expect output.starts_with(
    "4 open requests: 0 in 0 joint inspections, 3 at 1 known fault, 1 alone."
  )
  expect output.contains("known fault, 2 apartments") and output.count("CAME BACK") == 1
}

test "unmended faults choose first, then the earliest checked, then the lowest id" {
  results: [Str] = [
    "V1 stack leak 6A found 2026-12-04 2026-12-05",
    "V2 stack leak 5A found 2026-12-07",
    "V3 stack leak 4A found 2026-12-06",
  ]
  is_tied = each(false, true)
  tie: [Str] = if is_tied { ["V4 stack leak 6A found 2026-12-06"] } else { [] }
  expect list_with_results(two_ceilings(), tie + results).contains(
    "URGENT: b, known fault, 2 apartments\n"
      + "  Mend a leak in stack, at 4A, found 2026-12-06 (V3)\n"
      + "  Mended on 2026-12-05: a leak in stack, at 6A (V1)\n"
      + (if is_tied { "  Found on 2026-12-06: a leak in stack, at 6A (V4)\n" } else { "" })
      + "  Found on 2026-12-07: a leak in stack, at 5A (V2)\n  - R1"
  )
}

test "a request that's recorded for two apartments stays alone, and has the fault's line" {
  requests = two_ceilings() + [
    record("R1 b 1A damp_ceiling routine 2026-12-01"),
    record("R3 b 1A no_heat urgent 2026-12-01"),
  ]
  output = list_with_results(
    requests,
    ["V1 stack leak 6A found 2026-01-06", heating_failure],
    exit_code: 1,
  )
  expect output.starts_with(
    "4 open requests: 0 in 0 joint inspections, 2 at 2 known faults, 2 alone."
  )
  expect output.count("single visit\n  Found on 2026-01-06: a leak in stack, at 6A (V1)\n  - R1")
    == 2
}

// ## Results from before --since

// R1 and R2 are still open, though they were reported before --since.
fn list_after_old(result: Str) -> Text {
  requests = [
    record("R1 b 3A damp_ceiling routine 2026-10-01"),
    record("R2 b 2A damp_ceiling routine 2026-10-02"),
    record("R3 b 1A damp_ceiling routine 2026-12-01"),
  ]
  list_with_results(requests, [result], since: "2026-10-10")
}

test "a fault that was mended before --since still takes its open requests" {
  expect list_after_old("V1 stack leak 6A found 2026-10-05 2026-10-06") == """
    3 open requests: 0 in 0 joint inspections, 2 at 1 known fault, 1 alone.

    ROUTINE: b, known fault, 2 apartments
      Make good after a leak in stack, at 6A, mended 2026-10-06 (V1)
      - R1: damp ceiling in 3A, reported 2026-10-01, routine
      - R2: damp ceiling in 2A, reported 2026-10-02, routine

    ROUTINE: b, single visit
      - R3: damp ceiling in 1A, reported 2026-12-01, routine

    """
}

test "a place that was clear before --since isn't looked at again for the same requests" {
  (check, advice) = each(
    ("4A clear 2026-10-05", "5A, then 6A\n  Clear on 2026-10-05: a leak in stack, at 4A (V1)"),
    ("4A clear 2026-10-01", "5A, then 6A\n  Clear on 2026-10-01: a leak in stack, at 4A (V1)"),
    ("4A clear 2026-09-30", "4A, then 5A, then 6A"),
    ("9Z clear 2026-10-05", "4A, then 5A, then 6A"),
  )
  expect list_after_old("V1 stack leak {check}") == """
    3 open requests: 2 in 1 joint inspection, 1 alone.

    ROUTINE: b, joint inspection of 2 apartments
      Look for a leak in stack, at {advice}
      - R1: damp ceiling in 3A, reported 2026-10-01, routine
      - R2: damp ceiling in 2A, reported 2026-10-02, routine

    ROUTINE: b, single visit
      - R3: damp ceiling in 1A, reported 2026-12-01, routine

    """
}

test "an old result that can't be right is ignored without a warning" {
  bad = each(
    "V1 stack leak 6A found 2026-10-05 2026-10-04",
    "V1 stack leak - found 2026-10-05 2026-10-06",
  )
  output = list_after_old(bad)
  expect output.contains("at 4A, then 5A, then 6A\n") and not output.contains("V1")
}

test "a place that was clear years ago isn't one to rule out for a request that's older still" {
  reopened = reopen(record("R1 b 3A damp_ceiling routine 2019-01-01 2026-12-09"))
  clear = result_of("V1 stack leak 5A clear 2019-01-05")
  Peers.send_results(reply_with([clear]))
  expect list_for([reopened], options: "--results")
    .contains("  Rule out a leak in stack, at 4A, then 6A\n  Clear on 2019-01-05")
}
