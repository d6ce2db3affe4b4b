// Faults that were checked clear.
import server/scenarios { Peers }
import ../main { list_for, list_with_results }
import ./fake_services { Services }
import ./records { record, reopen, reply_with, result_of, two_ceilings }
import ./lists { after_4a_is_clear, two_in_one }

with scenarios
with Peers = Services()

test "a place that was checked clear isn't looked at again" {
  expect list_with_results(two_ceilings(), ["V1 stack leak 4A clear 2026-12-05"])
    == "{two_in_one}\n{after_4a_is_clear}"
}

test "results that can't be right don't hide one that can" {
  results = [
    result_of("V1 stack leak 4A clear 2026-12-05"),
    result_of("V2 loop leak 5A found 2026-12-06"),
    result_of("V3 stack leak 5A clear 2999-01-01"),
  ]
  Peers.send_results(reply_with(results))
  expect list_for(two_ceilings(), exit_code: 1, options: "--results")
    == two_in_one
      + "Warning: result V2 in b is ignored, since it isn't a possible fault in the layout\n"
      + "Warning: result V3 in b is ignored, since it's dated in the future\n\n"
      + after_4a_is_clear
}

test "a group breaks up when its whole system is clear" {
  expect list_with_results(two_ceilings(), ["V1 stack leak - clear 2026-12-02"]) == """
    2 open requests: 0 in 0 joint inspections, 2 alone.

    URGENT: b, single visit
      Clear on 2026-12-02: a leak in stack (V1)
      - R2: damp ceiling in 2A, reported 2026-12-02, urgent

    ROUTINE: b, single visit
      Clear on 2026-12-02: a leak in stack (V1)
      - R1: damp ceiling in 3A, reported 2026-12-01, routine

    """
}

test "a group moves to another source, and a clear fault can still cause later requests" {
  requests: [Str] = [
    "R1 alder 1A damp_ceiling routine 2026-12-01",
    "R2 alder 2A damp_ceiling routine 2026-12-02",
  ]
  (day, sources) = each(
    ("2026-12-01", "a leak in stack, at 3A\n  or rain"),
    ("2026-11-30", "a leak in riser, at 3A, then 4A\n  or a leak in stack"),
  )
  results: [Str] = ["V1 riser leak - clear {day}", "V2 riser leak - clear 2026-11-01"]
  output = list_with_results(requests.map(record), results)
  expect output.contains("Look for {sources}")
}

test "a repair that was reported before a clear check doesn't support that fault" {
  requests = [
    record("R1 b 3A damp_ceiling routine 2026-12-01 2026-12-09"),
    record("R2 b 2A damp_ceiling urgent 2026-12-08"),
  ]
  (place, advice) = each(
    ("4A", "joint inspection of 2 apartments\n  Look for a leak in stack, at 5A, then 6A\n"),
    ("-", "single visit\n  Clear on"),
  )
  expect list_with_results(requests, ["V1 stack leak {place} clear 2026-12-05"]).contains(advice)
}

test "a place that was checked clear isn't one to rule out" {
  reopened = reopen(record("R1 b 3A damp_ceiling routine 2026-12-01 2026-12-09"))
  expect list_with_results([reopened], ["V1 stack leak 5A clear 2026-12-05"])
    .contains("  Rule out a leak in stack, at 4A, then 6A\n  Clear on 2026-12-05")
}

test "a roof is clear as a whole, whichever apartment the result names" {
  requests = [
    record("R1 alder 4A damp_ceiling routine 2026-12-01"),
    record("R2 alder 4B damp_ceiling routine 2026-12-01"),
  ]
  result = result_of("V1 roof leak {each("4A", "4B", "9Z", "-")} clear 2026-12-05")
  Peers.send_results(reply_with([result.replace("roof", "main roof")]))
  output = list_for(requests, options: "--results")
  expect output.count("single visit\n  Clear on 2026-12-05: a leak in main roof (V1)\n") == 2
}
