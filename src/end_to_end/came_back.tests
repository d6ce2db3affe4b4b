// Complaints that came back after a repair.
import server/scenarios { Peers, checkpoint, run_command, set_peer }
import ../main { list_for, with_records, with_requests }
import ./fake_services { Services }
import ./records { record, reopen }

with scenarios
with Peers = Services()

test "a complaint that came back is pointed out, alone or in an inspection" {
  requests: [Str] = [
    "R1 alder 3A damp_ceiling routine 2027-01-02 2027-01-05",
    "R2 alder 3A damp_ceiling routine 2027-01-20 2027-01-22",
    "R3 alder 3A damp_ceiling routine 2027-02-20",
    "R4 alder 1A no_heat urgent 2027-01-10 2027-01-11",
    "R5 alder 1A no_heat urgent 2027-02-27",
    "R6 alder 2A no_heat urgent 2027-02-28",
  ]
  with_requests(requests, () => {
    expect run_command("").stdout == """
      3 open requests: 2 in 1 joint inspection, 1 alone.

      URGENT: alder, joint inspection of 2 apartments
        Look for a heating failure in loop, before 1A
        - R5: no heat in 1A, reported 2027-02-27, urgent
          CAME BACK after the repair of R4 on 2027-01-11
        - R6: no heat in 2A, reported 2027-02-28, urgent

      ROUTINE: alder, single visit
        Rule out a leak in riser, at 4A
        or rain running down riser, from the roof over 4A
        - R3: damp ceiling in 3A, reported 2027-02-20, routine
          CAME BACK after the repair of R1 on 2027-01-05, and of R2 on 2027-01-22

      """

    set_peer("registry", :status(500))
    expect run_command("").stdout.count("CAME BACK") == 2
  })
}

test "a request that was repaired and reopened has come back, and so has a later call" {
  reopened = reopen(record("R1 alder 3A damp_ceiling routine 2027-01-02 2027-01-05"))
  with_records([reopened, record("R2 alder 3A damp_wall routine 2027-02-20")], () => {
    output = run_command("").stdout
    mark = "\n    CAME BACK after the repair of R1 on 2027-01-05\n"
    expect output.contains("R1: damp ceiling in 3A, reported 2027-01-02, routine{mark}")
    expect output.contains("R2: damp wall in 3A, reported 2027-02-20, routine{mark}")
    expect not run_command("--since 2027-01-06").stdout.contains("CAME BACK")
  })
}

test "the repair of a reopened request supports an inspection, and doesn't look closed" {
  reopened = reopen(record("R1 alder 1A no_heat urgent 2027-02-01 2027-02-02"))
  with_records([reopened, record("R2 alder 2A no_heat urgent 2027-02-03")], () => {
    expect run_command("").stdout == """
      2 open requests: 2 in 1 joint inspection, 0 alone.

      URGENT: alder, joint inspection of 2 apartments
        Look for a heating failure in loop, before 1A
        - R1: no heat in 1A, reported 2027-02-01, urgent
          CAME BACK after the repair of R1 on 2027-02-02
        - R2: no heat in 2A, reported 2027-02-03, urgent
        - R1: no heat in 1A, reported 2027-02-01, repaired 2027-02-02, then reopened

      """
  })
}

test "a request that's repaired while the pages are being read hasn't come back" {
  with_requests(
    [
      "R1 alder 3A no_heat urgent 2027-02-28",
      "R1 alder 3A no_heat urgent 2027-02-28 2027-02-28T04:00:00Z",
    ],
    () => { expect not run_command("").stdout.contains("CAME BACK") },
  )
}

test "a lock that breaks again is pointed out, and needs no layout" {
  requests: [Str] = [
    "R1 b 1A broken_lock routine 2026-12-01 2026-12-02",
    "R2 b 1A other routine 2026-12-01 2026-12-02",
    "R3 b 1A broken_lock routine 2026-12-05",
    "R4 b 1A other routine 2026-12-05",
    "R5 b 1A broken_window routine 2026-12-05",
    "R6 b 2A broken_lock routine 2026-12-05",
  ]
  with_records(requests.map(record), () => {
    start = checkpoint()
    run = run_command("--since 2026-10-01")
    expect run.exit_code == 0 and start.outgoing_calls("GET /buildings").is_empty()
    expect run.stdout.count("single visit") == 4 and run.stdout.count("CAME BACK") == 1
    expect run.stdout.contains(
      "R3: broken lock in 1A, reported 2026-12-05, routine\n"
        + "    CAME BACK after the repair of R1 on 2026-12-02\n"
    )
  })
}

test "a lock that breaks again has no faults to rule out, even where there's a layout" {
  requests: [Str] = [
    "R1 b 1A broken_lock routine 2026-12-01 2026-12-02",
    "R2 b 1A broken_lock routine 2026-12-05",
    "R3 b 2A no_heat routine 2026-12-05",
  ]
  output = list_for(requests.map(record))
  expect output.contains("CAME BACK") and not output.contains("Rule out")
}

test "a repair counts from the first moment of --since, in UTC" {
  (stamp, marks) = each(
    ("2027-02-03T00:00:00Z", 1),
    ("2027-02-02T23:59:59.999999Z", 0),
    ("2027-02-02T19:00:00-05:00", 1),
  )
  mended = record("R1 alder 1A no_heat urgent 2027-02-01 {stamp}")
  with_records([mended, record("R2 alder 1A no_heat urgent 2027-02-20")], () => {
    expect run_command("--since 2027-02-03").stdout.count("CAME BACK") == marks
  })
}
