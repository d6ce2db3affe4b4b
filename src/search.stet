// Chooses which of a building's requests to inspect together.
import ./inspections { is_cause, is_close, is_enough_evidence, is_support }
import ./layouts { Fault, Layout }
import ./requests { Repair, Request, times_in }

pub data Group { open: List<Request>, repairs: List<Repair> }
pub data Grouping { groups: List<Group>, left_over: List<Request> }

// A run of reports that one fault could have caused. A large building has many of these, so they
// hold positions in the Search's lists.
data Candidate { fault: ProofOnly<Fault>, open: List<Size>, repairs: List<Size>, rank: Rank }

// The lowest is best. Nothing here counts calls, so calling again doesn't win a request over to
// another group.
data Rank { fewer_witnesses: Int, fewer_complaints: Int, reach: Int, start: Size }
Rank is Ordered

type Search {
  layout: read Layout,
  open: List<Request>,  // oldest first
  repairs: [Repair],
}

// Whether this fault could cause what's at each of these positions.
spec fn Search.has_cause(self, fault: Fault, open: [Size], repairs: [Size]) -> Bool {
  is_rising(open)
    and (every at in open { at < @open.size and @layout.could_cause(fault, @open[at]) })
    and every at in repairs {
      at < @repairs.size and @layout.could_cause(fault, @repairs[at].request)
    }
}

// Whether there's no long silence between the requests at these positions.
spec fn Search.is_run(self, open: [Size]) -> Bool {
  (every at in open { at < @open.size })
    and every i in 1..open.size { @open[open[i]].is_near(@open[open[i - 1]].reported_at) }
}

// The rules for an inspection, said of positions.
spec fn Search.is_sound(self, candidate: Candidate) -> Bool {
  opaque
  (open, repairs) = (candidate.open, candidate.repairs)
  if open.is_empty() or not @has_cause(candidate.fault, open, repairs) { return false }
  first = @open[open[0]]
  @is_run(open)
    and (every repair in repairs {
      any at in open { is_close(@repairs[repair], @open[at]) }
    })
    and ((any at in open { @open[at].apartment != first.apartment })
      or (any at in repairs { @repairs[at].request.apartment != first.apartment }))
}

// Whether `Inspection.of` will accept this group.
pub spec fn Group.keeps_rules(self, layout: Layout) -> Bool {
  opaque
  is_enough_evidence(@open, @repairs)
    and any fault: Fault { is_cause(layout, fault, @open, @repairs) }
}

fn is_better(a: Candidate, b: Candidate) -> Bool { a.rank < b.rank }

pub spec fn times_among(groups: [Group], request: Request) -> Int {
  groups.sum(group => times_in(group.open, request))
}

spec fn times_free(open: [Request], is_taken: [Bool], request: Request) -> Int {
  range_list(0, open.size).count(at => is_taken.get(at) == false and open.get(at) == request)
}

// Takes the best supported group, then the best of what's left, and so on. An open request is in
// at most one group, but a repair can support several.
pub fn find_groups(layout: Layout, open: [Request], repairs: [Repair]) -> Grouping {
  claim every r: Request {
    times_among(result.groups, r) + times_in(result.left_over, r) == times_in(open, r)
  }

  claim every group in result.groups { group.keeps_rules(layout) }

  search = Search { layout, open: open.sorted_by(request => request.place_in_time()), repairs }
  search.take_groups()
}

fn Search.take_groups(self) -> Grouping {
  claim every r: Request {
    times_among(result.groups, r) + times_in(result.left_over, r) == times_in(@open, r)
  }

  claim every group in result.groups { group.keeps_rules(@layout) }

  var queue = Heap<Candidate>()
  for system in @layout.systems.keys() {
    invariant every candidate in queue.items() { @is_sound(candidate) }

    enqueue(edit queue, @candidates_in(system))
  }

  var groups = List<Group>(), is_taken = List.filled(@open.size, false)
  while queue.pop(is_better) is some(best) {
    invariant is_taken.size == @open.size
    invariant every candidate in queue.items() { @is_sound(candidate) }
    invariant every group in groups { group.keeps_rules(@layout) }
    invariant every r: Request {
      times_among(groups, r) + times_free(@open, is_taken, r) == times_in(@open, r)
    }

    prove @is_sound(best)
    prove @has_cause(best.fault, best.open, best.repairs)
    free = best.open.filter(at => not is_taken[at])
    if free.size < best.open.size {
      // Losing requests can only make a candidate worse, so it was safe to leave it until now.
      enqueue(edit queue, @split(best.fault, free, best.repairs, best.rank.reach))
      continue
    }

    group = Group {
      open: take_requests(@open, best.open, edit is_taken),
      repairs: best.repairs.map(at => @repairs[at]),
    }

    proof sound_keeps_rules(self, best, group)
    groups.push(group)
  }

  Grouping { groups, left_over: free_requests(@open, is_taken) }
}

proof fn sound_keeps_rules(search: Search, candidate: Candidate, group: Group) {
  require search.is_sound(candidate),
    search.has_cause(candidate.fault, candidate.open, candidate.repairs)
  require group.open == candidate.open.map(at => search.open[at])
  require group.repairs == candidate.repairs.map(at => search.repairs[at])
  claim group.keeps_rules(search.layout)

  prove is_cause(search.layout, candidate.fault, group.open, group.repairs)
  prove is_enough_evidence(group.open, group.repairs)
}

fn enqueue(edit queue: Heap<Candidate>, take candidates: List<Candidate>) {
  claim is_permutation(queue.items(), (old queue).items() + old candidates)

  for at, candidate in take candidates {
    invariant is_permutation(queue.items(), (old queue).items() + (old candidates)[..at])

    queue.push(candidate, is_better)
  }
}

fn take_requests(open: [Request], positions: [Size], edit is_taken: List<Bool>) -> List<Request> {
  proved require is_rising(positions), every at in positions { is_taken.get(at) == false }
  proved require is_taken.size == open.size
  claim is_taken.size == open.size and result == positions.map(at => open[at])
  claim every r: Request {
    times_in(result, r) + times_free(open, is_taken, r) == times_free(open, old is_taken, r)
  }

  var taken = List<Request>()
  for done, at in positions {
    invariant every i in done..positions.size { is_taken.get(positions[i]) == false }
    invariant every r: Request {
      times_in(taken, r) + times_free(open, is_taken, r) == times_free(open, old is_taken, r)
    }

    spec was_taken = is_taken
    is_taken[at] = true
    taken.push(open[at])
    prove every r: Request {
      times_free(open, is_taken, r) == times_free(open, was_taken, r) - Int(open[at] == r)
    } by {
      count_differs_at(
        range_list(0, open.size),
        at,
        i => is_taken.get(i) == false and open.get(i) == r,
        i => was_taken.get(i) == false and open.get(i) == r,
      )
    }
  }

  taken
}

fn free_requests(open: [Request], is_taken: [Bool]) -> List<Request> {
  proved require is_taken.size == open.size
  claim every r: Request { times_in(result, r) == times_free(open, is_taken, r) }

  var free = List<Request>()
  for at, request in open {
    if not is_taken[at] { free.push(request) }
  }

  free
}

spec fn is_rising(positions: [Size]) -> Bool {
  every later in 0..positions.size {
    every earlier in 0..later { positions[earlier] < positions[later] }
  }
}

fn positions_where<T>(items: [T], test: fn(T) -> Bool) -> List<Size> {
  claim is_rising(result)
  claim every at in result { at < items.size }

  var positions = List<Size>()
  for at, item in items {
    if test(item) { positions.push(at) }
  }

  positions
}

fn Search.candidates_in(self, system: Str) -> List<Candidate> {
  proved require @layout.systems.has(system)
  claim every candidate in result { @is_sound(candidate) }

  served = @layout.systems[system].apartments
  open_here = positions_where(@open, request => served.has(request.apartment))
  repairs_here = positions_where(@repairs, repair => served.has(repair.request.apartment))
  var candidates = List<Candidate>()
  for fault in @layout.faults_in(system) {
    invariant every candidate in candidates { @is_sound(candidate) }

    open = open_here.filter(at => @layout.could_cause(fault, @open[at]))
    if open.is_empty() { continue }
    repairs = repairs_here.filter(at => @layout.could_cause(fault, @repairs[at].request))
    candidates.append(@split(proof_only(fault), open, repairs, @layout.reach(fault)))
  }

  candidates
}

// Splits what one fault could have caused at each long silence. Repairs don't fill a silence, or a
// winter of unrelated heating repairs would chain into one group.
fn Search.split(
  self,
  fault: ProofOnly<Fault>,
  open: [Size],
  repairs: [Size],
  reach: Int,
) -> List<Candidate> {
  proved require @has_cause(fault, open, repairs)
  claim every candidate in result { @is_sound(candidate) }

  var candidates = List<Candidate>(), start = 0
  for last, at in open {
    invariant start <= last and (last == open.size or @is_run(open[start..=last]))
    invariant every candidate in candidates { @is_sound(candidate) }

    if open.get(last + 1) is some(next) and @open[next].is_near(@open[at].reported_at) { continue }
    if @candidate(fault, open[start..=last], repairs, reach) is some(found) {
      candidates.push(found)
    }

    start = last + 1
  }

  candidates
}

// Returns none unless this run and the repairs that are close to it have two witnesses.
fn Search.candidate(
  self,
  fault: ProofOnly<Fault>,
  open: [Size],
  repairs: [Size],
  reach: Int,
) -> Candidate? {
  proved require open.size > 0 and @has_cause(fault, open, repairs) and @is_run(open)
  claim if result is some(candidate) { @is_sound(candidate) }

  run = open.map(at => @open[at])
  support = repairs.filter(at => is_support(@repairs[at], run))
  evidence = run + support.map(at => @repairs[at].request)
  witnesses = Set.of(evidence.map(request => request.apartment)).size
  if witnesses < 2 { return none }

  prove @has_cause(fault, open, support)
  prove every repair in support {
    any at in open { is_close(@repairs[repair], @open[at]) }
  }

  prove any request in evidence { request.apartment != @open[open[0]].apartment }
  complaints = Set.of(evidence.map(request => (request.apartment, request.symptom))).size
  rank = Rank { fewer_witnesses: -witnesses, fewer_complaints: -complaints, reach, start: open[0] }
  Candidate { fault, open, repairs: support, rank }
}
