// Calls from one apartment that share a single visit.
import server/scenarios { Peers, run_command }
import ../main { list_for, list_with_results, with_records }
import ./fake_services { Services }
import ./records { ceiling_call, patched_ceiling, record, reopen }
import ./lists { ids_by_visit, two_alone }

with scenarios
with Peers = Services()

fn wall_call(on: Str = "2026-12-04") -> Text { record("R2 b 3A damp_wall urgent {on}") }

test "calls from one apartment about one trouble share a single visit" {
  expect list_for([wall_call(), ceiling_call(), record("R3 b 3A no_heat routine 2026-12-02")])
    == """
      3 open requests: 0 in 0 joint inspections, 3 alone.

      URGENT: b, single visit
        - R1: damp ceiling in 3A, reported 2026-12-01, routine
        - R2: damp wall in 3A, reported 2026-12-04, urgent

      ROUTINE: b, single visit
        - R3: no heat in 3A, reported 2026-12-02, routine

      """
}

const weeks_apart_visit = """
  URGENT: b, single visit
    - R1: damp ceiling in 3A, reported 2026-12-01, routine
    - R2: damp wall in 3A, reported 2026-12-30, urgent

  """

test "calls share a single visit whatever their dates" {
  expect list_for([ceiling_call(), wall_call("2026-12-30")]) == "{two_alone}\n{weeks_apart_visit}"
}

test "calls share a single visit without a layout" {
  Peers.forget_layout("b")
  output = list_for([ceiling_call(), wall_call("2026-12-30")], exit_code: 1)
  expect output.starts_with("{two_alone}Warning: no layout for b, so its requests aren't grouped: ")
  expect output.count("Warning") == 1 and output.ends_with("\n\n{weeks_apart_visit}")
}

test "calls share a single visit even if their apartment isn't in the layout" {
  requests = [ceiling_call(), wall_call()].map(call => call.replace("3A", "9Z"))
  expect ids_by_visit(list_for(requests, exit_code: 1)) == ["R1 R2"]
}

test "calls from two buildings don't share a single visit" {
  elsewhere = wall_call("2026-12-30").replace(`"b"`, `"c"`)
  expect ids_by_visit(list_for([ceiling_call(), elsewhere])) == ["R2", "R1"]
}

test "a symptom outside the table shares a visit by the desk's word, unless that's other" {
  requests = [
    record("K1 b 3A lock routine 2026-12-01"),
    record("K2 b 3A window routine 2026-12-02"),
    record("K3 b 3A other routine 2026-12-03"),
    record("K4 b 3A other routine 2026-12-04"),
    record("K5 b 2A lock routine 2026-12-05"),
    record("K6 b 3A lock routine 2026-12-06"),
  ]
  with_records(requests, () => {
    run = run_command("--since 2026-10-01")
    expect ids_by_visit(run.stdout) == ["K1 K6", "K2", "K3", "K4", "K5"]
    expect run.exit_code == 0 and run.stdout.count("single visit") == 5
  })
}

test "a single visit takes no request from an inspection, and adds none to it" {
  output = list_for([
    ceiling_call(),
    wall_call("2026-12-30"),
    record("R3 b 3A damp_ceiling routine 2026-12-31"),
    record("R4 b 2A damp_ceiling routine 2026-12-02"),
  ])
  expect output == """
    4 open requests: 2 in 1 joint inspection, 2 alone.

    URGENT: b, single visit
      - R2: damp wall in 3A, reported 2026-12-30, urgent
      - R3: damp ceiling in 3A, reported 2026-12-31, routine

    ROUTINE: b, joint inspection of 2 apartments
      Look for a leak in stack, at 4A, then 5A, then 6A
      - R1: damp ceiling in 3A, reported 2026-12-01, routine
      - R4: damp ceiling in 2A, reported 2026-12-02, routine

    """
}

test "a single visit has one set of faults to rule out, and each request has its own mark" {
  expect list_for([ceiling_call(), wall_call(), patched_ceiling()]) == """
    {two_alone}
    URGENT: b, single visit
      Rule out a leak in stack, at 3A, then 4A, then 5A, then 6A
      - R1: damp ceiling in 3A, reported 2026-12-01, routine
        CAME BACK after the repair of P1 on 2026-11-25
      - R2: damp wall in 3A, reported 2026-12-04, urgent
        CAME BACK after the repair of P1 on 2026-11-25

    """
}

test "the faults to rule out are those of the last request, whichever is the most urgent" {
  (first, second) = each(("routine", "urgent"), ("urgent", "routine"))
  output = list_for([
    record("R1 b 3A damp_wall {first} 2026-12-01"),
    record("R2 b 3A damp_ceiling {second} 2026-12-04"),
    patched_ceiling(),
  ])
  expect output.contains("visit\n  Rule out a leak in stack, at 4A, then 5A, then 6A\n  - R1")
}

test "a later request that didn't come back doesn't choose the faults to rule out" {
  output =
    list_for([reopen(record("R1 b 3A damp_ceiling routine 2026-12-01 2026-12-05")), wall_call()])
  expect output.contains("visit\n  Rule out a leak in stack, at 4A, then 5A, then 6A\n  - R1")
  expect ids_by_visit(output) == ["R1 R2"] and output.count("CAME BACK") == 1
}

test "a place that was checked clear between two calls isn't one to rule out" {
  on = each("2026-12-01", "2026-12-02")
  output = list_with_results(
    [ceiling_call(), wall_call(), patched_ceiling()],
    ["V1 stack leak 4A clear {on}"],
  )
  expect output.contains(
    "visit\n  Rule out a leak in stack, at 3A, then 5A, then 6A\n"
      + "  Clear on {on}: a leak in stack, at 4A (V1)\n  - R1"
  )
}

test "a system that was checked clear is only ruled out if that was before every call" {
  on = each("2026-11-30", "2026-12-02")
  output = list_with_results(
    [ceiling_call(), wall_call(), patched_ceiling()],
    ["V1 stack leak - clear {on}"],
  )
  expect output.contains("Rule out") == (on == "2026-11-30")
  expect ids_by_visit(output) == ["R1 R2"] and output.count("CAME BACK") == 2
}

test "a result has one line in a single visit, however many of its requests it could cause" {
  results: [Str] = [
    "V1 stack leak 5A found 2026-11-10 2026-11-12",
    "V2 stack leak 3A found 2026-11-15 2026-11-16",
  ]
  expect list_with_results([ceiling_call(), wall_call()], results) == """
    {two_alone}
    URGENT: b, single visit
      Mended on 2026-11-12: a leak in stack, at 5A (V1)
      Mended on 2026-11-16: a leak in stack, at 3A (V2)
      - R1: damp ceiling in 3A, reported 2026-12-01, routine
      - R2: damp wall in 3A, reported 2026-12-04, urgent

    """
}

test "an id that's recorded for two apartments keeps its own visits" {
  versions =
    ["3A", "5A"].map(apartment => record("R3 b {apartment} damp_ceiling routine 2026-12-03"))
  output = list_for([ceiling_call(), wall_call()] + versions, exit_code: 1)
  expect output.contains("Warning: R3 in b is recorded for more than one apartment, so it isn't")
  expect ids_by_visit(output) == ["R1 R2", "R3", "R3"] and output.count("single visit") == 3
}
