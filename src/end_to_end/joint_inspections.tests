// Which requests share an inspection, and where it says to look.
import server/scenarios { Behavior, Peers, run_command, set_peer_behavior }
import ../main { list_for, with_records, with_requests }
import ./fake_services { Services, alder_layout }
import ./records { cold, record, reopen }
import ./lists { two_in_one }

with scenarios
with Peers = Services()

// ## Sources and witnesses

test "an inspection has its likely sources and its supporting requests" {
  requests: [Str] = [
    "R1 alder 1A damp_ceiling routine 2027-02-01",
    "R2 alder 2A damp_ceiling routine 2027-02-03 2027-02-05",
    "R3 alder 1A damp_wall urgent 2027-02-20",
    "R4 alder 1B damp_ceiling routine 2027-02-02",
  ]
  with_requests(requests, () => {
    run = run_command("")
    expect run.exit_code == 0
    expect run.stdout == """
      3 open requests: 2 in 1 joint inspection, 1 alone.

      URGENT: alder, joint inspection of 2 apartments
        Look for a leak in riser, at 3A, then 4A
        or a leak in stack, at 3A
        or rain running down riser, from the roof over 4A
        - R1: damp ceiling in 1A, reported 2027-02-01, routine
        - R3: damp wall in 1A, reported 2027-02-20, urgent
        - R2: damp ceiling in 2A, reported 2027-02-03, repaired 2027-02-05

      ROUTINE: alder, single visit
        - R4: damp ceiling in 1B, reported 2027-02-02, routine

      """
    expect not run_command("--since 2027-02-06").stdout.contains("Look for")
  })
}

test "old repairs don't pull a damp ceiling away from the leaking pipe above it" {
  requests: [Str] = [
    "R1 b 4A leaking_pipe routine 2026-12-01 2026-12-02",
    "R2 b 3A damp_ceiling routine 2026-12-01 2026-12-02",
    "R3 b 3A leaking_pipe urgent 2026-12-20",
    "R4 b 2A damp_ceiling routine 2026-12-20",
  ]
  expect list_for(requests.map(record)) == """
    2 open requests: 2 in 1 joint inspection, 0 alone.

    URGENT: b, joint inspection of 2 apartments
      Look for a leak in stack, at 3A
      - R3: leaking pipe in 3A, reported 2026-12-20, urgent
        CAME BACK after the repair of R2 on 2026-12-02
      - R4: damp ceiling in 2A, reported 2026-12-20, routine

    """
}

test "each kind of fault says where to look" {
  (first, second, advice) = each(
    ("4A damp_ceiling", "4B damp_wall", "a leak in main roof"),
    ("2A drain_backup", "3A drain_backup", "a blockage in stack, below 2A, then 1A"),
    ("4A no_water", "2A low_pressure", "a supply failure in riser, before 2A, then 1A"),
    ("2A no_heat", "4B no_heat", "a heating failure in loop, before 2A, then 1A"),
  )
  with_requests(
    ["R1 alder {first} routine 2027-02-01", "R2 alder {second} routine 2027-02-02"],
    () => {
      expect run_command("").stdout.contains("Look for {advice}\n")
    },
  )
}

test "five places are shown for a source, and the rest are counted" {
  longer = alder_layout
    .replace(`"1B", "4B"]`, `"1B", "4B", "5B"]`)
    .replace(`{"id": "4B",`, `{"id": "5B", "floor": 5}, {"id": "4B",`)
  (first, places) = each(
    ("1B", "1B, then 4A, then 3A, then 2A, then 1A"),
    ("4B", "4B, then 1B, then 4A, then 3A, then 2A, and 1 more"),
  )
  with_requests(
    ["R1 alder {first} no_heat routine 2027-02-01", "R2 alder 5B no_heat routine 2027-02-01"],
    () => {
      set_peer_behavior("registry", Behavior { body: longer })
      expect run_command("").stdout.contains("a heating failure in loop, before {places}\n")
    },
  )
}

test "two versions of a request that tie in time are both listed, as one witness" {
  requests: [Str] = [
    "R1 alder 1A no_heat routine 2027-02-01",
    "R2 alder 2A no_heat routine 2027-02-01",
    "R1 alder 1A no_heat emergency 2027-02-01",
  ]
  with_requests(requests, () => {
    expect run_command("").stdout == """
      3 open requests: 3 in 1 joint inspection, 0 alone.

      EMERGENCY: alder, joint inspection of 2 apartments
        Look for a heating failure in loop, before 1A
        - R1: no heat in 1A, reported 2027-02-01, routine
        - R1: no heat in 1A, reported 2027-02-01, emergency
        - R2: no heat in 2A, reported 2027-02-01, routine

      """
  })
}

test "a request whose apartment is corrected between two pages isn't two witnesses" {
  requests: [Str] = [
    "R1 alder 1A damp_ceiling urgent 2027-02-01",
    "R2 alder 1B broken_lock routine 2027-02-01",
    each(
      "R1 alder 2A damp_ceiling urgent 2027-02-01",
      "R1 alder 2A damp_ceiling urgent 2027-02-01 2027-02-02",
    ),
  ]
  with_requests(requests, () => {
    run = run_command("")
    expect run.stdout.contains("URGENT: alder, single visit\n  - R1: damp ceiling in 1A")
    expect run.stdout.contains(
      "Warning: R1 in alder is recorded for more than one apartment, so it isn't grouped\n"
    )
    expect run.exit_code == 1 and run.stdout.count("Warning") == 1
  })
}

test "requests are dated and put in order by UTC" {
  output = list_for([
    record("R1 b 3A damp_ceiling routine 2026-12-01T23:30:00-05:00"),
    record("R2 b 2A damp_ceiling routine 2026-12-02"),
  ])
  expect output.starts_with("{two_in_one}\n")
    and output.ends_with(
      "  - R2: damp ceiling in 2A, reported 2026-12-02, routine\n"
        + "  - R1: damp ceiling in 3A, reported 2026-12-02, routine\n"
    )
}

test "requests at either end of the calendar are printed, and aren't grouped with today's" {
  stamp = each("0000-01-01T00:00:00+23:59", "9999-12-31T23:59:59.999999999-23:59")
  odd = record("R3 alder 3A no_heat urgent {stamp}")
  with_records(cold.map(record) + [odd], () => {
    run = run_command("")
    expect run.exit_code == 0
    expect run.stdout.contains("URGENT: alder, single visit\n  - R3: no heat in 3A")
  })
}

// ## Waits

test "a reopened request shares an inspection with a report that's close to its repair" {
  reopened = reopen(record("R1 b 1A no_heat urgent 2026-12-01 2026-12-10"))
  expect list_for([reopened, record("R2 b 2A no_heat routine 2026-12-11")]) == """
    2 open requests: 2 in 1 joint inspection, 0 alone.

    URGENT: b, joint inspection of 2 apartments
      Look for a heating failure in loop, before 1A
      - R1: no heat in 1A, reported 2026-12-01, urgent
        CAME BACK after the repair of R1 on 2026-12-10
      - R2: no heat in 2A, reported 2026-12-11, routine
      - R1: no heat in 1A, reported 2026-12-01, repaired 2026-12-10, then reopened

    """
}

test "a reopened request isn't grouped with a report that comes long after its repair" {
  reopened = reopen(record("R1 b 1A no_heat urgent 2026-12-01 2026-12-10"))
  expect list_for([reopened, record("R2 b 2A no_heat routine 2026-12-14")]).count("single visit")
    == 2
}

test "a repair supports a neighbor's report during its wait, and up to the gap after it" {
  (stamp, is_supported) =
    each(("2026-12-07", true), ("2026-12-23", true), ("2026-12-23T00:00:01Z", false))
  neighbor = record("R2 b 2A no_heat routine {stamp}")
  output = list_for([record("R1 b 1A no_heat routine 2026-12-01 2026-12-20"), neighbor])
  visit = if is_supported { "joint inspection of 2 apartments" } else { "single visit" }
  expect output.contains("ROUTINE: b, {visit}\n") and output.contains("- R1:") == is_supported
}

fn with_cold_neighbors(records: [Text]) -> List<Text> {
  records
    + [record("R2 b 2A no_heat routine 2026-12-07"), record("R3 b 3A no_heat routine 2026-12-14")]
}

test "the wait of a closed request bridges no gap" {
  output = list_for(with_cold_neighbors([record("R1 b 1A no_heat routine 2026-12-01 2026-12-20")]))
  expect output.count("joint inspection of 2 apartments") == 2 and output.count("- R1:") == 2
}

test "the wait of a reopened request bridges a gap" {
  output =
    list_for(with_cold_neighbors([reopen(record("R1 b 1A no_heat routine 2026-12-01 2026-12-20"))]))
  expect output.starts_with("3 open requests: 3 in 1 joint inspection, 0 alone.")
  expect output.contains("joint inspection of 3 apartments")
}

test "a repair from before --since adds no wait" {
  reopened = reopen(record("R1 b 1A no_heat routine 2026-12-01 2026-12-20"))
  output = list_for(with_cold_neighbors([reopened]), since: "2026-12-21")
  expect output.count("single visit") == 3
}

test "a reopened request that changes between two pages is listed once, in its inspection" {
  other_version = each(
    record("R1 b 1A no_heat routine 2026-12-01 2026-12-20"),
    record("R1 b 1A no_heat urgent 2026-12-01 2026-12-20"),
    reopen(record("R1 b 1A no_heat routine 2026-12-01 2026-12-20")),
  )
  versions = [
    record("R1 b 1A no_heat routine 2026-12-01"),
    reopen(record("R1 b 1A no_heat routine 2026-12-01 2026-12-02")),
  ]
  output = list_for(with_cold_neighbors(versions + [other_version]))
  expect output.starts_with("3 open requests: 3 in 1 joint inspection, 0 alone.")
}

test "a request that's repaired between two pages joins the inspection that cites its repair" {
  on_page_1 = each(
    reopen(record("R1 b 3A damp_ceiling routine 2026-09-20 2026-09-30")),
    record("R1 b 3A damp_ceiling routine 2026-09-20"),
  )
  requests = [
    record("R2 b 2A damp_ceiling routine 2027-01-05"),
    on_page_1,
    record("R1 b 3A damp_ceiling routine 2026-09-20 2027-01-07"),
  ]
  expect list_for(requests) == """
    2 open requests: 2 in 1 joint inspection, 0 alone.

    ROUTINE: b, joint inspection of 2 apartments
      Look for a leak in stack, at 4A, then 5A, then 6A
      - R1: damp ceiling in 3A, reported 2026-09-20, routine
      - R2: damp ceiling in 2A, reported 2027-01-05, routine
      - R1: damp ceiling in 3A, reported 2026-09-20, repaired 2027-01-07

    """
}
