// How main reads the desk's requests.
import server/scenarios { Behavior, Peers, checkpoint, run_command, set_peer_behavior }
import ../main { list_for, with_records, with_requests }
import ./fake_services { Services }
import ./records { cancel, ceiling_call, cold, patched_ceiling, record }
import ./lists { ids_by_visit }

with scenarios
with Peers = Services()

// ## Pages

test "open requests from every page are listed, most urgent and then oldest first" {
  requests: [Str] = [
    "R1 alder 1A broken_lock routine 2027-02-20",
    "R2 alder 2A broken_window routine 2027-01-02",
    "R3 alder 3A broken_lock urgent 2027-02-01 2027-02-02",
    "R4 alder 1B gas_smell emergency 2027-02-28",
    "R1 alder 1A broken_lock routine 2027-02-20",
  ]
  with_requests(requests, () => {
    run = run_command("")
    expect run.exit_code == 0
    expect run.stdout == """
      3 open requests: 0 in 0 joint inspections, 3 alone.

      EMERGENCY: alder, single visit
        - R4: gas smell in 1B, reported 2027-02-28, emergency

      ROUTINE: alder, single visit
        - R2: broken window in 2A, reported 2027-01-02, routine

      ROUTINE: alder, single visit
        - R1: broken lock in 1A, reported 2027-02-20, routine

      """
  })
}

test "nothing is listed if a page is missing" {
  first = record("R1 alder 1A broken_lock routine 2027-02-20")
  with_records([first, first, "down"], () => {
    run = run_command("")
    expect run.exit_code == 3 and run.stdout == "" and run.stderr.contains("can't get the requests")
  })
}

test "an empty next marks the last page" {
  emergency = record("R1 b 1A no_heat emergency 2026-12-01")
  with_requests([], () => {
    set_peer_behavior("desk", Behavior { body: `{"requests":[` + emergency + `],"next":""}` })
    start = checkpoint()
    run = run_command("--since 2026-10-01" + each("", " --max-pages 1"))
    expect run.exit_code == 0 and start.outgoing_calls("GET /requests").size == 1
    expect run.stdout.contains("EMERGENCY: b, single visit\n  - R1: no heat in 1A")
  })
}

test "however the last page is marked, each page is asked for once and the list is whole" {
  pages = each(1..=3)
  with_records(
    List.filled_by(2 * pages, n => record("R{n} alder 1A other urgent 2027-02-01")),
    () => {
      Peers.end_with(each("", `,"next":null`, `,"next":""`))
      start = checkpoint()
      run = run_command("--max-pages {pages + each(0, 1)}")
      expect run.exit_code == 0 and run.stdout.starts_with("{2 * pages} open requests")
      expect start.outgoing_calls("GET /requests").size == pages
    },
  )
}

test "pages that never end, or aren't pages, are refused" {
  with_requests([], () => {
    body = each(`{"requests":[],"next":"from 0&"}`, `{}`, `{"requests":null}`, "<html>")
    set_peer_behavior("desk", Behavior { body })
    run = run_command("")
    expect run.exit_code == 3 and run.stdout == ""
  })
}

test "a desk that keeps sending new cursors can't keep the run going" {
  with_requests([], () => {
    Peers.stall(10_000)
    run = run_command("")
    expect run.exit_code == 3 and run.stdout == "" and run.stderr.contains("more than 10000 pages")
  })
}

test "a desk may have exactly as many pages as are allowed" {
  (arguments, pages) = each(("", 10_000), ("--max-pages 10001", 10_001), ("--max-pages 1", 1))
  with_requests(cold, () => {
    Peers.stall(pages - 1)
    expect run_command(arguments).stdout.starts_with("2 open requests")
    Peers.stall(pages)
    expect run_command(arguments).exit_code == 3
  })
}

// ## Odd records

test "a record that can't be read is shown, and doesn't hide the others" {
  good = record("R1 alder 1A broken_lock routine 2027-02-20")
  other = good.replace("R1", "R2")
  bad = each(
    other.replace("routine", "whenever"),
    other.replace("open", "on_hold"),
    other.replace("open", "repaired"),
    other.replace("02-20", "02-30"),
    other.replace("1A", " "),
    "null",
  )
  with_records([bad, good], () => {
    run = run_command("")
    expect run.exit_code == 1 and run.stdout.contains("R1: broken lock in 1A")
    expect run.stdout.contains("CHECK BY HAND") and run.stdout.contains(bad)
  })
}

test "an indented record that can't be read is printed on one line" {
  with_records(["\{\n\t" + `"id": "R  1"` + "\r\n  }"], () => {
    run = run_command("--since 2026-10-01")
    expect run.exit_code == 1 and run.stdout.contains("CHECK BY HAND")
    expect run.stdout.lines().last() == `  { "id": "R  1" }`
  })
}

test "a blank symptom is said to be missing, and matches nothing" {
  blank = each("", "   ", `\t`, "\u{a0}")
  calls = [ceiling_call(), ceiling_call().replace("R1", "R2"), patched_ceiling()]
  output = list_for(calls.map(sent => sent.replace("damp_ceiling", blank)))
  expect output.contains("\n  - R1: no symptom given in 3A, reported 2026-12-01, routine\n\n")
  expect ids_by_visit(output) == ["R1", "R2"]
}

// ## Canceled requests

test "a canceled request isn't listed, but two versions of an open one both are" {
  open = record("R1 alder 1A broken_lock routine 2027-02-20")
  canceled = record("R2 alder 1A broken_lock routine 2027-02-20").replace("open", "canceled")
  with_records([open, canceled, open.replace("routine", "urgent")], () => {
    output = run_command("").stdout
    expect output.count("R1") == 2 and not output.contains("R2")
  })
}

test "a call comes back after a repair whose request was canceled" {
  expect list_for([ceiling_call(), cancel(patched_ceiling())]) == """
    1 open request: 0 in 0 joint inspections, 1 alone.

    ROUTINE: b, single visit
      Rule out a leak in stack, at 4A, then 5A, then 6A
      - R1: damp ceiling in 3A, reported 2026-12-01, routine
        CAME BACK after the repair of P1 on 2026-11-25

    """
}

test "a canceled request is left out if it has no repair since --since" {
  (sent, since) = each(
    (patched_ceiling(), "2026-11-26"),
    (record("P1 b 3A damp_ceiling routine 2026-11-20"), "2026-10-01"),
  )
  expect list_for([ceiling_call(), cancel(sent)], since: since).ends_with(
    "1 alone.\n\nROUTINE: b, single visit\n  - R1: damp ceiling in 3A, reported 2026-12-01, routine\n"
  )
}

test "a repair whose request was canceled is a witness" {
  output = list_for([record("R2 b 2A damp_ceiling routine 2026-12-02"), cancel(patched_ceiling())])
  expect output.contains("ROUTINE: b, joint inspection of 2 apartments\n")
  expect output.ends_with("  - P1: damp ceiling in 3A, reported 2026-11-20, repaired 2026-11-25\n")
}

test "a repair that's sent as both repaired and canceled counts once" {
  expect list_for([ceiling_call(), patched_ceiling(), cancel(patched_ceiling())])
    .ends_with("    CAME BACK after the repair of P1 on 2026-11-25\n")
}
