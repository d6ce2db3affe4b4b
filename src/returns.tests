import ./requests { Symptom }
import ./samples { alder, complaint, repair, repair_of, request }

fn failed_repairs(open: Request, repairs: [Repair]) -> List<Text> {
  found = find([open], repairs)
  failed = found.get(open) else return []
  failed.map(repair => repair.request.id)
}

test "a return names every earlier repair of the same trouble" {
  repairs = [repair("1A", :damp_wall, 30, 50), repair("1A", :damp_ceiling, 1, 2)]
  expect failed_repairs(request("1A", :damp_ceiling, 50), repairs) == ["1A@1", "1A@30"]
}

test "a repair somewhere else, of something else or made later isn't one that failed" {
  elsewhere = Request { ..request("1A", :damp_ceiling), building: "birch" }
  unrelated = each(
    repair("2A", :damp_ceiling, 1, 2),
    Repair { ..repair("1A", :damp_ceiling, 1, 2), request: elsewhere },
    repair("1A", :no_heat, 1, 2),
    repair("1A", :damp_ceiling, 1, 51),
  )
  expect failed_repairs(request("1A", :damp_ceiling, 50), [unrelated]).is_empty()
}

test "a symptom outside the table comes back only under the desk's exact word" {
  wording = each("broken_lock", "Broken_lock", "broken lock", "broken_lock ", "broken_window")
  failed = failed_repairs(complaint(wording, 2), [repair_of(complaint("broken_lock", 1), 2)])
  expect failed.size == Int(wording == "broken_lock")
}

test "the word other and a blank symptom match nothing, but are marked if they're reopened" {
  wording = each("other", "", " \t")
  mended = Repair { ..repair_of(complaint(wording, 1), 2), is_reopened: each(false, true) }
  expect failed_repairs(complaint(wording, 50), [mended]).is_empty()
  expect failed_repairs(mended.request, [mended]).size == Int(mended.is_reopened)
}

test "a reopened request has come back, whatever its symptom" {
  mended = Repair { ..repair("1A", each(Symptom.all), 1, 2), is_reopened: true }
  expect failed_repairs(mended.request, [mended]) == ["1A@1"]
}

test "a return has the shared faults that the repair may have missed" {
  open = request("3B", :damp_ceiling, 50)
  found = find([open], [repair("3B", :damp_ceiling, 1, 2)])
  faults = faults_to_rule_out(alder(), SingleVisit.of(open), found)
  expect faults.map(fault => "{fault.failure.name} {fault.apartment}")
    == ["leak 4B", "rain_down_pipe 4B"]
}
