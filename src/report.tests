test "a thousand more places are counted as the summary would" {
  faults = List.filled_by(1005, n => Fault { failure: :leak, system: "stack", apartment: "{n}A" })
  expect describe_sources(faults)[0].ends_with("then 4A, and 1,000 more")
}
