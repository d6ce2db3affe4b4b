import ./samples { day, request }

// The days that the open requests waited until, and then the repaired ones.
fn last_days(open: [Request], repairs: [Repair]) -> List<Int> {
  backlog = fill_in(Backlog { open, repairs })
  (backlog.open + backlog.repairs.map(repair => repair.request)).map(
    request => request.waited_until.seconds() / 86_400
  )
}

fn cold() -> Request { request("1A", :no_heat, 5) }

fn repaired(on: Int, is_reopened: Bool = false) -> Repair {
  Repair { request: cold(), repaired_at: day(on), is_reopened }
}

test "a wait runs from the report to the repair, unless the repair is dated before it" {
  (on, until) = each((9, 9), (5, 5), (2, 5))
  expect last_days([], [repaired(on)]) == [until]
  expect last_days([cold()], [repaired(on, is_reopened: true)]) == [until, until]
}

test "an open request with no repair of its own has just the moment of its report" {
  neighbor = Repair { ..repaired(9, is_reopened: true), request: request("2A", :no_heat, 5) }
  expect last_days([cold()], [neighbor]) == [5, 9]
}

test "every record of an open call waits until its last repair, whether or not it was reopened" {
  repairs = [repaired(7, each(true, false)), repaired(20, each(true, false)), repaired(9)]
  open = [cold(), Request { ..cold(), urgency: :urgent }]
  expect last_days(open, repairs) == [20, 20, 20, 20, 20]
}

test "each record of a call that isn't open waits until its own repair" {
  expect last_days([], [repaired(7), repaired(20)]) == [7, 20]
}
