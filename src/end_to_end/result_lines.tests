// The results that are listed above a visit's requests.
import server/scenarios { Peers }
import ../main { list_for, list_with_results }
import ./fake_services { Services }
import ./records { record, reply_with, result_of, two_ceilings }
import ./lists { two_ceilings_visit, two_in_one }

with scenarios
with Peers = Services()

test "a check from before the reports has its line, and rules nothing out" {
  line = "  Clear on 2026-11-30: a leak in stack, at 4A (V1)\n"
  expect list_with_results(two_ceilings(), ["V1 stack leak 4A clear 2026-11-30"])
    == "{two_in_one}\n{two_ceilings_visit.replace("  - R1", "{line}  - R1")}"
}

test "a visit lists the results that could cause any of its open requests, by check and then id" {
  results: [Str] = [
    "V1 stack leak 3A clear 2026-11-02",
    "V2 stack leak 2A clear 2026-11-01",
    "V3 stack leak 5A found 2026-11-01 2026-11-20",
    "V10 stack leak - clear 2026-11-01",
    "V4 stack blockage - clear 2026-11-01",
    "V1 stack leak 3A clear 2026-11-02",
  ]
  expect list_with_results(
    two_ceilings() + [record("R3 b 1A damp_ceiling routine 2026-12-01 2026-12-02")],
    results,
  )
    .contains(
      """
          Look for a leak in stack, at 4A, then 5A, then 6A
          Clear on 2026-11-01: a leak in stack (V10)
          Mended on 2026-11-20: a leak in stack, at 5A (V3)
          Clear on 2026-11-02: a leak in stack, at 3A (V1)
          - R1: damp
        """.trim()
    )
}

test "each kind of result names its place as the list does" {
  (request, result, fault) = each(
    ("4B damp_ceiling", "roof leak 9Z", "a leak in main roof"),
    ("4B damp_ceiling", "roof leak -", "a leak in main roof"),
    ("2A damp_wall", "riser rain 4A", "rain running down riser, from the roof over 4A"),
    ("2A damp_wall", "riser rain -", "rain running down riser"),
    ("2A drain_backup", "stack blockage 1A", "a blockage in stack, below 1A"),
    ("2A no_water", "riser supply 1A", "a supply failure in riser, before 1A"),
    ("2A no_heat", "loop heating 2A", "a heating failure in loop, before 2A"),
  )
  Peers.send_results(reply_with([
    result_of("V1 {result} clear 2026-12-05").replace("roof", "main roof"),
  ]))
  expect list_for([record("R1 alder {request} routine 2026-12-01")], options: "--results")
    .contains("single visit\n  Clear on 2026-12-05: {fault} (V1)\n  - R1")
}

test "a result from before the reports has its line from the first moment of --since" {
  result = each("V1 stack leak 4A clear 2026-10-01", "V1 stack leak 4A found 2026-09-01 2026-10-01")
  expect list_with_results(two_ceilings(), [result])
    .contains(" on 2026-10-01: a leak in stack, at 4A (V1)")
}
