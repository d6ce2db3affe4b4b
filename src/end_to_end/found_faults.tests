// Faults that were found, and the requests that they take.
import server/scenarios { Peers }
import ../main { list_with_results }
import ./fake_services { Services }
import ./records { ceiling_call, patched_ceiling, record, reopen, two_ceilings }

with scenarios
with Peers = Services()

test "a found fault takes its requests, whatever the gaps between them" {
  requests = two_ceilings() + [record("R3 b 1A damp_wall routine 2026-12-30")]
  expect list_with_results(requests, [
    "V1 stack leak 4A clear 2026-12-05",
    "V2 stack leak 6A found 2026-12-06",
  ]) == """
    3 open requests: 0 in 0 joint inspections, 3 at 1 known fault, 0 alone.

    URGENT: b, known fault, 3 apartments
      Mend a leak in stack, at 6A, found 2026-12-06 (V2)
      Clear on 2026-12-05: a leak in stack, at 4A (V1)
      - R1: damp ceiling in 3A, reported 2026-12-01, routine
      - R2: damp ceiling in 2A, reported 2026-12-02, urgent
      - R3: damp wall in 1A, reported 2026-12-30, routine

    """
}

test "one apartment is enough for a known fault, and no clear check undoes it" {
  clear = each(
    "V1 stack leak 4A clear 2026-12-05",
    "V1 stack leak 6A clear 2026-12-07",
    "V1 stack leak - clear 2026-12-07",
  )
  expect list_with_results(two_ceilings()[..1], [clear, "V2 stack leak 6A found 2026-12-06"])
    .contains("ROUTINE: b, known fault, 1 apartment\n  Mend a leak in stack, at 6A")
}

test "a later result that was mended doesn't close a fault that was found at the same place" {
  requests = [ceiling_call(), record("R3 b 1A damp_ceiling routine 2026-12-20")]
  results: [Str] = [
    "V1 stack leak 6A found 2026-12-05",
    "V2 stack leak 6A found 2026-12-06 2026-12-07",
  ]
  expect list_with_results(requests, results) == """
    2 open requests: 0 in 0 joint inspections, 2 at 1 known fault, 0 alone.

    ROUTINE: b, known fault, 2 apartments
      Mend a leak in stack, at 6A, found 2026-12-05 (V1)
      Mended on 2026-12-07: a leak in stack, at 6A (V2)
      - R1: damp ceiling in 3A, reported 2026-12-01, routine
      - R3: damp ceiling in 1A, reported 2026-12-20, routine

    """
}

const mended_leak = "V1 stack leak 6A found 2026-12-06 2026-12-09"
const make_good = "  Make good after a leak in stack, at 6A, mended 2026-12-09 (V1)\n"
const mended_on = "  Mended on 2026-12-09: a leak in stack, at 6A (V1)\n"

fn damp_wall_on_9th() -> Text { record("R3 b 1A damp_wall routine 2026-12-09") }

test "a mended fault takes what was reported up to the moment of its mend" {
  output = list_with_results(two_ceilings() + [damp_wall_on_9th()], [mended_leak])
  expect output.contains("URGENT: b, known fault, 3 apartments\n{make_good}  - R1")
}

test "a mended fault doesn't take what was reported a second later" {
  output =
    list_with_results(two_ceilings() + [damp_wall_on_9th().replace(":00Z", ":01Z")], [mended_leak])
  expect output.contains("URGENT: b, known fault, 2 apartments\n{make_good}  - R1")
  expect output.contains("ROUTINE: b, single visit\n{mended_on}  - R3")
}

test "a mended fault doesn't take a reopened request" {
  reopened = reopen(record("R1 b 3A damp_ceiling routine 2026-12-01 2026-12-09"))
  expect list_with_results([reopened, two_ceilings()[1], damp_wall_on_9th()], [mended_leak]) == """
    3 open requests: 0 in 0 joint inspections, 2 at 1 known fault, 1 alone.

    URGENT: b, known fault, 2 apartments
      Make good after a leak in stack, at 6A, mended 2026-12-09 (V1)
      - R2: damp ceiling in 2A, reported 2026-12-02, urgent
      - R3: damp wall in 1A, reported 2026-12-09, routine

    ROUTINE: b, single visit
      Rule out a leak in stack, at 4A, then 5A, then 6A
      Mended on 2026-12-09: a leak in stack, at 6A (V1)
      - R1: damp ceiling in 3A, reported 2026-12-01, routine
        CAME BACK after the repair of R1 on 2026-12-09

    """
}

test "a mended fault takes no record of a reopened request, even if its repair is before --since" {
  versions = [
    record("R1 b 3A damp_ceiling urgent 2026-09-20"),
    reopen(record("R1 b 3A damp_ceiling routine 2026-09-20 {each("2026-09-30", "2026-10-01")}")),
  ]
  output = list_with_results(versions, ["V1 stack leak 6A found 2026-10-05 2026-10-09"])
  expect output.starts_with("2 open requests: 0 in 0 joint inspections, 2 alone.")
}

test "a repair from before --since keeps a request from a mended fault, but doesn't mark it" {
  reopened = reopen(record("R1 b 3A damp_ceiling routine 2026-09-20 2026-09-30"))
  expect list_with_results([reopened], ["V1 stack leak 6A found 2026-10-05 2026-10-09"]) == """
    1 open request: 0 in 0 joint inspections, 1 alone.

    ROUTINE: b, single visit
      Mended on 2026-10-09: a leak in stack, at 6A (V1)
      - R1: damp ceiling in 3A, reported 2026-09-20, routine

    """
}

test "a mended fault takes a request from before --since that was never repaired" {
  open = record("R1 b 3A damp_ceiling routine 2026-09-20")
  expect list_with_results([open], ["V1 stack leak 6A found 2026-10-05 2026-10-09"]).contains(
    "known fault, 1 apartment\n  Make good after a leak in stack, at 6A, mended 2026-10-09 (V1)\n"
  )
}

const heating_failure = "V1 loop heating 1A found 2026-12-31"

fn cold_since_november() -> List<Text> {
  days: [Str] = ["2026-11-24", "2026-11-28", "2026-12-01", "2026-12-20"]
  List.filled_by(4, at => record("H{at + 1} b {at + 1}A no_heat routine {days[at]}"))
}

test "a found fault goes back 30 days, and then for as long as its open requests are close" {
  expect list_with_results(cold_since_november(), [heating_failure]) == """
    4 open requests: 0 in 0 joint inspections, 3 at 1 known fault, 1 alone.

    ROUTINE: b, single visit
      Found on 2026-12-31: a heating failure in loop, before 1A (V1)
      - H1: no heat in 1A, reported 2026-11-24, routine

    ROUTINE: b, known fault, 3 apartments
      Mend a heating failure in loop, before 1A, found 2026-12-31 (V1)
      - H2: no heat in 2A, reported 2026-11-28, routine
      - H3: no heat in 3A, reported 2026-12-01, routine
      - H4: no heat in 4A, reported 2026-12-20, routine

    """
}

test "requests that end a second too early for a found fault are inspected as usual" {
  requests = cold_since_november().map(sent => sent.replace("12-01T00:00:00", "11-30T23:59:59"))
  output = list_with_results(requests, [heating_failure])
  expect output.starts_with(
    "4 open requests: 2 in 1 joint inspection, 1 at 1 known fault, 1 alone."
  )
  expect output.contains(
    "single visit\n  Found on 2026-12-31: a heating failure in loop, before 1A (V1)\n  - H1"
  )
  expect output.ends_with(
    "found 2026-12-31 (V1)\n  - H4: no heat in 4A, reported 2026-12-20, routine\n"
  )
}

test "a repair that a found fault takes supports no inspection" {
  requests = [
    record("R2 b 2A damp_ceiling urgent 2026-12-02 2026-12-03"),
    record("R3 b 4A damp_ceiling routine 2026-12-04"),
  ]
  is_found = each(false, true)
  output =
    list_with_results(requests, if is_found { ["V1 stack leak 4A found 2026-12-05"] } else { [] })
  if is_found {
    expect output == """
      1 open request: 0 in 0 joint inspections, 1 alone.

      ROUTINE: b, single visit
        - R3: damp ceiling in 4A, reported 2026-12-04, routine

      """
  } else {
    expect output.contains("joint inspection of 2 apartments") and output.contains("- R2:")
  }
}

test "a repair that a found fault takes still marks the request that came back" {
  expect list_with_results(
    [ceiling_call(), patched_ceiling()],
    ["V1 stack leak 6A found 2026-12-05"],
  ) == """
    1 open request: 0 in 0 joint inspections, 1 at 1 known fault, 0 alone.

    ROUTINE: b, known fault, 1 apartment
      Mend a leak in stack, at 6A, found 2026-12-05 (V1)
      - R1: damp ceiling in 3A, reported 2026-12-01, routine
        CAME BACK after the repair of P1 on 2026-11-25

    """
}

test "an older reopened request runs on through its wait, and its repair goes with it" {
  requests = [
    reopen(record("R1 b 3A no_heat routine 2026-11-01 2026-11-29")),
    record("R2 b 1A no_heat routine 2026-11-10"),
    record("R3 b 4A no_heat routine 2026-11-10"),
    record("R4 b 4A no_heat routine 2026-12-01"),
  ]
  output = list_with_results(requests, ["V1 loop heating 3A found 2026-12-31"])
  expect output.starts_with(
    "4 open requests: 0 in 0 joint inspections, 3 at 1 known fault, 1 alone."
  )
  expect output.contains("known fault, 2 apartments") and output.count("CAME BACK") == 1
}

test "unmended faults choose first, then the earliest checked, then the lowest id" {
  results: [Str] = [
    "V1 stack leak 6A found 2026-12-04 2026-12-05",
    "V2 stack leak 5A found 2026-12-07",
    "V3 stack leak 4A found 2026-12-06",
  ]
  is_tied = each(false, true)
  tie: [Str] = if is_tied { ["V4 stack leak 6A found 2026-12-06"] } else { [] }
  expect list_with_results(two_ceilings(), tie + results).contains(
    "URGENT: b, known fault, 2 apartments\n"
      + "  Mend a leak in stack, at 4A, found 2026-12-06 (V3)\n"
      + "  Mended on 2026-12-05: a leak in stack, at 6A (V1)\n"
      + (if is_tied { "  Found on 2026-12-06: a leak in stack, at 6A (V4)\n" } else { "" })
      + "  Found on 2026-12-07: a leak in stack, at 5A (V2)\n  - R1"
  )
}

test "a request that's recorded for two apartments stays alone, and has the fault's line" {
  requests = two_ceilings() + [
    record("R1 b 1A damp_ceiling routine 2026-12-01"),
    record("R3 b 1A no_heat urgent 2026-12-01"),
  ]
  output = list_with_results(
    requests,
    ["V1 stack leak 6A found 2026-01-06", heating_failure],
    exit_code: 1,
  )
  expect output.starts_with(
    "4 open requests: 0 in 0 joint inspections, 2 at 2 known faults, 2 alone."
  )
  expect output.count("single visit\n  Found on 2026-01-06: a leak in stack, at 6A (V1)\n  - R1")
    == 2
}
