import ./requests { Symptom }
import ./samples { complaint, request }

fn ids(requests: [Request]) -> List<Text> {
  share(requests).map(single => single.open.map(call => call.id).join(" "))
}

expect ids([]).is_empty()

test "requests are oldest first and then by id, however far apart they are" {
  tied = ["R2", "R10"].map(id => Request { ..request("1A", :no_water), id })
  distant = [2_900_000, -700_000].map(on => request("1A", :low_pressure, on))
  expect ids(tied + distant) == ["1A@-700000 R10 R2 1A@2900000"]
}

test "a symptom outside the table matches only the desk's exact word" {
  wording = each("broken_lock", "Broken_lock", "broken lock", "broken_lock ")
  visits = ids([complaint("broken_lock", 1), complaint(wording, 2)])
  expect visits.size == if wording == "broken_lock" { 1 } else { 2 }
}

test "the word other and a blank symptom match nothing" {
  wording = each("other", "", " \t")
  expect ids([complaint(wording, 1), complaint(wording, 2)]) == ["1A@1", "1A@2"]
}

test "a word that happens to name a trouble doesn't match that trouble" {
  expect ids([complaint("damp", 1), request("1A", :damp_wall, 2)]) == ["1A@1", "1A@2"]
}
