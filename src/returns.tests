import ./requests { Symptom }
import ./samples { alder, repair, request }

fn failed_repairs(open: Request, repairs: [Repair]) -> List<Text> {
  found = find([open], repairs, Map(), Set())
  came_back = found.get(open) else return []
  came_back.repairs.map(repair => repair.request.id)
}

test "a return names every earlier repair of the same trouble" {
  repairs = [repair("1A", :damp_wall, 30, 50), repair("1A", :damp_ceiling, 1, 2)]
  expect failed_repairs(request("1A", :damp_ceiling, 50), repairs) == ["1A@1", "1A@30"]
}

test "a repair somewhere else, of something else or made later isn't one that failed" {
  elsewhere = Request { ..request("1A", :damp_ceiling), building: "birch" }
  unrelated = each(
    repair("2A", :damp_ceiling, 1, 2),
    Repair { ..repair("1A", :damp_ceiling, 1, 2), request: elsewhere },
    repair("1A", :no_heat, 1, 2),
    repair("1A", :damp_ceiling, 1, 51),
  )
  expect failed_repairs(request("1A", :damp_ceiling, 50), [unrelated]).is_empty()
}

expect failed_repairs(request("1A", :other, 50), [repair("1A", :other, 1, 2)]).is_empty()

test "a reopened request has come back, whatever its symptom" {
  mended = Repair { ..repair("1A", each(Symptom.all), 1, 2), is_reopened: true }
  expect failed_repairs(mended.request, [mended]) == ["1A@1"]
}

test "a return has the shared faults that the repair may have missed" {
  open = request("3B", :damp_ceiling, 50)
  found = find(
    [open],
    [repair("3B", :damp_ceiling, 1, 2)],
    Map.of_pairs([("alder", alder())]),
    Set.of([open]),
  )
  expect found[open].sources.map(fault => "{fault.failure.name} {fault.apartment}")
    == ["leak 4B", "rain_down_pipe 4B"]
}
