// Chooses which of a building's requests to inspect together. It only proposes groups, and
// `Inspection.of` has the last word on each.
import ./inspections { is_support }
import ./layouts { Layout }
import ./requests { Repair, Request, times_in }

pub data Group { open: List<Request>, repairs: List<Repair> }
pub data Grouping { groups: List<Group>, left_over: List<Request> }

// A run of reports that one fault could have caused. A large building has many of these, so they
// hold positions in the Search's lists.
data Candidate { open: List<Size>, repairs: List<Size>, rank: Rank }

// The lowest is best. Nothing here counts calls, so calling again doesn't win a request over to
// another group.
data Rank { fewer_witnesses: Int, fewer_complaints: Int, reach: Int, start: Size }
Rank is Ordered

type Search {
  open: List<Request>,  // oldest first
  repairs: [Repair],
  candidates: Heap<Candidate> = Heap(),
}
  claim every candidate in @candidates.items() { is_rising(candidate.open) }

fn is_better(a: Candidate, b: Candidate) -> Bool { a.rank < b.rank }

pub spec fn times_among(groups: [Group], request: Request) -> Int {
  groups.sum(group => times_in(group.open, request))
}

spec fn times_free(open: [Request], is_taken: [Bool], request: Request) -> Int {
  range_list(0, open.size).count(at => is_taken.get(at) == false and open.get(at) == request)
}

// Takes the best supported group, then the best of what's left, and so on. An open request is in
// at most one group, but a repair can support several.
pub fn find_groups(layout: Layout, open: [Request], repairs: [Repair]) -> Grouping {
  claim every r: Request {
    times_among(result.groups, r) + times_in(result.left_over, r) == times_in(open, r)
  }

  var search = Search { open: open.sorted_by(request => request.place_in_time()), repairs }

  for system in layout.systems.keys() { search.consider_system(layout, system) }

  var groups = List<Group>(), is_taken = List.filled(open.size, false)
  while search.candidates.pop(is_better) is some(best) {
    invariant every r: Request {
      times_among(groups, r) + times_free(search.open, is_taken, r) == times_in(search.open, r)
    }

    free = best.open.filter(at => not is_taken[at])
    if free.size < best.open.size {
      // Losing requests can only make a candidate worse, so it was safe to leave it until now.
      search.consider(free, best.repairs, best.rank.reach)
      continue
    }

    groups.push(Group {
      open: take_requests(search.open, best.open, edit is_taken),
      repairs: best.repairs.map(at => repairs[at]),
    })
  }

  Grouping { groups, left_over: free_requests(search.open, is_taken) }
}

fn take_requests(open: [Request], positions: [Size], edit is_taken: List<Bool>) -> List<Request> {
  proved require is_rising(positions), every at in positions { is_taken.get(at) == false }
  claim every r: Request {
    times_in(result, r) + times_free(open, is_taken, r) == times_free(open, old is_taken, r)
  }

  var taken = List<Request>()
  for done, at in positions {
    invariant every i in done..positions.size { is_taken.get(positions[i]) == false }
    invariant every r: Request {
      times_in(taken, r) + times_free(open, is_taken, r) == times_free(open, old is_taken, r)
    }

    spec was_taken = is_taken
    is_taken[at] = true
    taken.push(open[at])
    prove every r: Request {
      times_free(open, is_taken, r) == times_free(open, was_taken, r) - Int(open[at] == r)
    } by {
      count_differs_at(
        range_list(0, open.size),
        at,
        i => is_taken.get(i) == false and open.get(i) == r,
        i => was_taken.get(i) == false and open.get(i) == r,
      )
    }
  }

  taken
}

fn free_requests(open: [Request], is_taken: [Bool]) -> List<Request> {
  claim every r: Request { times_in(result, r) == times_free(open, is_taken, r) }

  var free = List<Request>()
  for at, request in open {
    if not is_taken[at] { free.push(request) }
  }

  free
}

spec fn is_rising(positions: [Size]) -> Bool {
  every later in 0..positions.size {
    every earlier in 0..later { positions[earlier] < positions[later] }
  }
}

fn positions_where<T>(items: [T], test: fn(T) -> Bool) -> List<Size> {
  claim is_rising(result)

  var positions = List<Size>()
  for at, item in items {
    if test(item) { positions.push(at) }
  }

  positions
}

fn Search.consider_system(edit self, layout: Layout, system: Str) {
  served = layout.systems[system].apartments
  open_here = positions_where(@open, request => served.has(request.apartment))
  repairs_here = positions_where(@repairs, repair => served.has(repair.request.apartment))
  for fault in layout.faults_in(system) {
    open = open_here.filter(at => layout.could_cause(fault, @open[at]))
    if open.is_empty() { continue }
    repairs = repairs_here.filter(at => layout.could_cause(fault, @repairs[at].request))
    @consider(open, repairs, layout.reach(fault))
  }
}

// Splits what one fault could have caused at each long silence. Repairs don't fill a silence, or a
// winter of unrelated heating repairs would chain into one group.
fn Search.consider(edit self, open: [Size], repairs: [Size], reach: Int) {
  proved require is_rising(open)

  var start = 0
  for end in 1..=open.size {
    if end == open.size or not @open[open[end]].is_near(@open[open[end - 1]].reported_at) {
      @consider_run(open[start..end], repairs, reach)
      start = end
    }
  }
}

fn Search.consider_run(edit self, open: [Size], repairs: [Size], reach: Int) {
  proved require is_rising(open)

  run = open.map(at => @open[at])
  support = repairs.filter(at => is_support(@repairs[at], run))
  evidence = run + support.map(at => @repairs[at].request)
  witnesses = Set.of(evidence.map(request => request.apartment)).size
  if witnesses < 2 { return }

  complaints = Set.of(evidence.map(request => (request.apartment, request.symptom))).size
  rank = Rank { fewer_witnesses: -witnesses, fewer_complaints: -complaints, reach, start: open[0] }
  @candidates.push(Candidate { open, repairs: support, rank }, is_better)
}
