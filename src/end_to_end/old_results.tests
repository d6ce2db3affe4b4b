// Results from before --since.
import server/scenarios { Peers }
import ../main { list_for, list_with_results }
import ./fake_services { Services }
import ./records { record, reopen, reply_with, result_of, two_ceilings }
import ./lists { two_ceilings_visit, two_in_one }

with scenarios
with Peers = Services()

// R1 and R2 are still open, though they were reported before --since.
fn list_after_old(result: Str) -> Text {
  requests = [
    record("R1 b 3A damp_ceiling routine 2026-10-01"),
    record("R2 b 2A damp_ceiling routine 2026-10-02"),
    record("R3 b 1A damp_ceiling routine 2026-12-01"),
  ]
  list_with_results(requests, [result], since: "2026-10-10")
}

test "a fault that was mended before --since still takes its open requests" {
  expect list_after_old("V1 stack leak 6A found 2026-10-05 2026-10-06") == """
    3 open requests: 0 in 0 joint inspections, 2 at 1 known fault, 1 alone.

    ROUTINE: b, known fault, 2 apartments
      Make good after a leak in stack, at 6A, mended 2026-10-06 (V1)
      - R1: damp ceiling in 3A, reported 2026-10-01, routine
      - R2: damp ceiling in 2A, reported 2026-10-02, routine

    ROUTINE: b, single visit
      - R3: damp ceiling in 1A, reported 2026-12-01, routine

    """
}

test "a place that was clear before --since isn't looked at again for the same requests" {
  (check, advice) = each(
    ("4A clear 2026-10-05", "5A, then 6A\n  Clear on 2026-10-05: a leak in stack, at 4A (V1)"),
    ("4A clear 2026-10-01", "5A, then 6A\n  Clear on 2026-10-01: a leak in stack, at 4A (V1)"),
    ("4A clear 2026-09-30", "4A, then 5A, then 6A"),
    ("9Z clear 2026-10-05", "4A, then 5A, then 6A"),
  )
  expect list_after_old("V1 stack leak {check}") == """
    3 open requests: 2 in 1 joint inspection, 1 alone.

    ROUTINE: b, joint inspection of 2 apartments
      Look for a leak in stack, at {advice}
      - R1: damp ceiling in 3A, reported 2026-10-01, routine
      - R2: damp ceiling in 2A, reported 2026-10-02, routine

    ROUTINE: b, single visit
      - R3: damp ceiling in 1A, reported 2026-12-01, routine

    """
}

test "a result that was over before --since and the reports has no line and no warning" {
  result = each(
    "V1 stack leak 4A clear 2026-09-30",
    "V1 stack leak 4A found 2026-09-01 2026-09-30",
    "V1 gone leak 4A clear 2026-09-30",
  )
  expect list_with_results(two_ceilings(), [result]) == "{two_in_one}\n{two_ceilings_visit}"
}

test "an old result that can't be right is ignored without a warning" {
  bad = each(
    "V1 stack leak 6A found 2026-10-05 2026-10-04",
    "V1 stack leak - found 2026-10-05 2026-10-06",
  )
  output = list_after_old(bad)
  expect output.contains("at 4A, then 5A, then 6A\n") and not output.contains("V1")
}

test "a place that was clear years ago isn't one to rule out for a request that's older still" {
  reopened = reopen(record("R1 b 3A damp_ceiling routine 2019-01-01 2026-12-09"))
  clear = result_of("V1 stack leak 5A clear 2019-01-05")
  Peers.send_results(reply_with([clear]))
  expect list_for([reopened], options: "--results")
    .contains("  Rule out a leak in stack, at 4A, then 6A\n  Clear on 2019-01-05")
}
