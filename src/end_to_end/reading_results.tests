// Which results main asks for, and which of them it ignores.
import server/scenarios { FakeResponse, Peers, checkpoint, run_command }
import ../main { list_for, list_with_results, with_records, with_requests }
import ./fake_services { Services }
import ./records { cold, reply_with, result_of, two_ceilings, two_routine_ceilings }
import ./lists { two_ceilings_visit, two_in_one }

with scenarios
with Peers = Services()

test "without --results, none are asked for" {
  with_records(two_ceilings(), () => {
    Peers.send_results(reply_with([result_of("V1 stack leak 4A clear 2026-12-05")]))
    start = checkpoint()
    run = run_command("--since 2026-10-01")
    expect run.exit_code == 0 and run.stdout == "{two_in_one}\n{two_ceilings_visit}"
    expect start.outgoing_calls("GET /buildings/b/results").is_empty()
  })
}

test "results are asked for once, and only for a building whose layout came" {
  with_requests(
    cold + ["R3 unknown 1A no_heat routine 2027-02-01", "R4 birch 1A other routine 2027-02-01"],
    () => {
      start = checkpoint()
      expect run_command("--results").stdout.count("Warning") == 1
      expect start.outgoing_calls("GET /buildings/alder/results").size == 1
      expect start.outgoing_calls("GET /buildings").size == 3
    },
  )
}

test "a building whose results don't come is planned without them" {
  reply = each(
    FakeResponse { status: 500 },
    FakeResponse { status: 404 },
    FakeResponse { body: "\{}" },
    FakeResponse { body: `{"results":null}` },
    FakeResponse { body: "<html>" },
  )
  Peers.send_results(reply)
  output = list_for(two_ceilings(), exit_code: 1, options: "--results")
  expect output.starts_with("{two_in_one}Warning: no results for b, so it's planned without them: ")
  expect output.count("Warning") == 1 and output.ends_with(two_ceilings_visit)
}

test "a reply with no list of results has a plain warning" {
  body = each(`{}`, `{"results":null}`, `{"results":{}}`, "[]", "null", "<html>")
  Peers.send_results(FakeResponse { body })
  expect list_for(two_ceilings(), exit_code: 1, options: "--results").lines()[1]
    == "Warning: no results for b, so it's planned without them: the reply has no list of results"
}

test "a result that can't be right is ignored, with a warning that names it" {
  impossible = "it isn't a possible fault in the layout"
  (bad, reason) = each(
    (result_of("V1 stack flood 4A clear 2026-12-05"), "it can't be read"),
    (result_of("V1 stack leak 4A unsure 2026-12-05"), "it can't be read"),
    (result_of("V1 stack leak 4A found 2026-12-05 2026-12-32"), "it can't be read"),
    (result_of("V1 stack leak 4A clear 2027-03-02"), "it's dated in the future"),
    (result_of("V1 stack leak 4A found 2026-12-05 2027-03-02"), "it's dated in the future"),
    (result_of("V1 stack leak 4A found 2026-12-05 2026-12-04"), "it was mended before its check"),
    (result_of("V1 stack leak 4A found 2026-12-05 2026-01-05"), "it was mended before its check"),
    (result_of("V1 stack leak - found 2026-12-05"), impossible),
    (result_of("V1 stack leak 7A found 2026-12-05"), impossible),
    (result_of("V1 stack leak 4A clear 2026-12-05").replace("4A", ""), impossible),
    (result_of("V1 riser leak 4A clear 2026-12-05"), impossible),
    (result_of("V1 loop leak - clear 2026-12-05"), impossible),
    (result_of("V1 stack supply 4A clear 2026-12-05"), impossible),
    (result_of("V1 stack rain 6A found 2026-12-05"), impossible),
    (result_of("V1 stack rain - clear 2026-12-05"), impossible),
  )
  Peers.send_results(reply_with([bad, bad]))
  output = list_for(two_ceilings(), exit_code: 1, options: "--results")
  expect output.starts_with("{two_in_one}Warning: result V1 in b is ignored, since {reason}")
  expect output.count("Warning") == 1 and output.ends_with(two_ceilings_visit)
}

test "two results with one id both count, and a clear one's mended_at means nothing" {
  results: [Str] = [
    "V1 stack leak 5A clear 2026-12-06 {each("", "2026-12-07")}",
    "V1 stack leak 4A clear 2026-12-05",
  ]
  expect list_with_results(two_routine_ceilings(), results).contains(
    "apartments\n  Look for a leak in stack, at 6A\n"
      + "  Clear on 2026-12-05: a leak in stack, at 4A (V1)\n"
      + "  Clear on 2026-12-06: a leak in stack, at 5A (V1)\n  - R1"
  )
}

test "a clear result is ignored if its mended_at is before its check" {
  results: [Str] = [
    "V1 stack leak 5A clear 2026-12-06 2026-12-04",
    "V1 stack leak 4A clear 2026-12-05",
  ]
  output = list_with_results(two_routine_ceilings(), results, exit_code: 1)
  expect output.starts_with(
    "{two_in_one}Warning: result V1 in b is ignored, since it was mended before its check\n\n"
  )
  expect output.contains(
    "  Look for a leak in stack, at 5A, then 6A\n"
      + "  Clear on 2026-12-05: a leak in stack, at 4A (V1)\n  - R1"
  )
}

test "a result with no id gets a warning too" {
  bad = each(copy "null", result_of("- stack leak 4A clear 2026-12-05"))
  Peers.send_results(reply_with([bad]))
  output = list_for(two_ceilings(), exit_code: 1, options: "--results")
  expect output.contains("Warning: a result in b is ignored, since it can't be read")
}
