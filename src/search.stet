// Chooses which of a building's requests to inspect together.
part proofs/search

import ./inspections { are_unrelated, are_witnesses, is_cause, is_enough_evidence }
import ./layouts { Fault, Layout }
import ./requests { Repair, Request, Symptom, are_close, are_of_others, times_in }

pub data Group { open: List<Request>, repairs: List<Repair> }
pub data Grouping { groups: List<Group>, left_over: List<Request> }

// A run of reports that one fault could have caused. A large building has many of these, so they
// hold positions in the Search's lists.
data Candidate { fault: ProofOnly<Fault>, open: List<Size>, repairs: List<Size>, rank: Rank }

// The lowest is best. Repairs only count after the apartments that have open requests. Nothing here
// counts calls, so repeating a complaint adds no weight. A new symptom from the same apartment can
// break a tie.
data Rank {
  fewer_waiting: Int,
  fewer_witnesses: Int,
  fewer_complaints: Int,
  reach: Int,
  start: Size,
}

Rank is Ordered

type Search {
  layout: read Layout,
  open: List<Request>,  // oldest first
  repairs: [Repair],
}
  claim every later in 0..@open.size {
    every earlier in 0..later { @open[earlier].reported_at <= @open[later].reported_at }
  }

// Whether `Inspection.of` will accept this group.
pub spec fn Group.keeps_rules(self, layout: Layout) -> Bool {
  opaque
  is_enough_evidence(@open, @repairs)
    and any fault: Fault { is_cause(layout, fault, @open, @repairs) }
}

fn is_better(a: Candidate, b: Candidate) -> Bool { a.rank < b.rank }

pub spec fn times_among(groups: [Group], request: Request) -> Int {
  groups.sum(group => times_in(group.open, request))
}

// Takes the best supported group, then the best of what's left, and so on. An open request is in
// at most one group, but a repair can support several.
pub fn find_groups(layout: Layout, open: [Request], repairs: [Repair]) -> Grouping {
  claim terminates
  claim every r: Request {
    times_among(result.groups, r) + times_in(result.left_over, r) == times_in(open, r)
  }

  claim every group in result.groups { group.keeps_rules(layout) }
  claim every group in result.groups {
    every repair in group.repairs { repairs.has(repair) }
  }

  claim are_unrelated(layout, result.left_over, repairs)
  claim every group in result.groups { are_of_others(group.repairs, result.left_over) }

  search = Search { layout, open: open.sorted_by(request => request.place_in_time()), repairs }
  search.take_groups()
}

fn Search.take_groups(self) -> Grouping {
  claim every r: Request {
    times_among(result.groups, r) + times_in(result.left_over, r) == times_in(@open, r)
  }

  claim every group in result.groups { group.keeps_rules(@layout) }
  claim every group in result.groups {
    every repair in group.repairs { @repairs.has(repair) }
  }

  claim are_unrelated(@layout, result.left_over, @repairs)
  claim every group in result.groups { are_of_others(group.repairs, result.left_over) }

  var queue = Heap<Candidate>()
  for system, _ in @layout.systems {
    invariant every fault: Fault {
      every pair: Pair {
        if @layout.lists(fault) and @points_to(pair, fault) {
          _rest.has(fault.system) or pair.is_in_any(queue.items())
        }
      }
    }

    invariant every candidate in queue.items() {
      every at in 0..@open.size { @holds_if_cited(candidate, at) }
    }

    enqueue(edit queue, @candidates_in(system))
  }

  var groups = List<Group>(), is_taken = List.filled(@open.size, false)
  while queue.pop(is_better) is some(best) {
    decreases total_size(queue.items())
    invariant every candidate in queue.items() { @is_sound(candidate) }

    // Each request is in a group, or is still free.
    invariant every r: Request {
      times_among(groups, r) + times_free(@open, is_taken, r) == times_in(@open, r)
    }

    // Two witnesses stay together in some candidate until one of them is taken.
    invariant every fault: Fault {
      every pair: Pair {
        if @layout.lists(fault) and @points_to(pair, fault) and pair.is_free(is_taken) {
          pair.is_in_any(queue.items())
        }
      }
    }

    // An open request stays with each candidate that cites its repair until it's taken.
    invariant every candidate in queue.items() {
      every at in 0..@open.size { is_taken[at] or @holds_if_cited(candidate, at) }
    }

    invariant every group in groups {
      every at, request in @open {
        every repair in group.repairs { is_taken[at] or not repair.is_of(request) }
      }
    }

    prove @is_sound(best)
    prove @has_cause(best.fault, best.open, best.repairs)
    free = best.open.filter(at => not is_taken[at])
    if free.size < best.open.size {
      // Losing requests can only make a candidate worse, so it was safe to leave it until now.
      enqueue(edit queue, @split(best.fault, free, best.repairs, best.rank.reach))
      continue
    }

    group = Group {
      open: take_requests(@open, best.open, edit is_taken),
      repairs: best.repairs.map(at => @repairs[at]),
    }

    proof sound_keeps_rules(self, best, group)
    groups.push(group)
  }

  left_over = free_requests(@open, is_taken)
  proof left_over_is_unrelated(self, is_taken, left_over)
  Grouping { groups, left_over }
}

fn enqueue(edit queue: Heap<Candidate>, take candidates: List<Candidate>) {
  claim is_permutation(queue.items(), (old queue).items() + old candidates)

  for at, candidate in take candidates {
    invariant is_permutation(queue.items(), (old queue).items() + (old candidates)[..at])

    queue.push(candidate, is_better)
  }
}

fn take_requests(open: [Request], positions: [Size], edit is_taken: List<Bool>) -> List<Request> {
  proved require is_rising(positions), every at in positions { is_taken.get(at) == false }
  proved require is_taken.size == open.size
  claim is_taken.size == open.size and result == positions.map(at => open[at])
  claim every at in positions { is_taken[at] }
  claim every at in 0..open.size {
    if (old is_taken)[at] { is_taken[at] }
  }

  claim every r: Request {
    times_in(result, r) + times_free(open, is_taken, r) == times_free(open, old is_taken, r)
  }

  var taken = List<Request>()
  for done, at in positions {
    invariant every i in done..positions.size { is_taken.get(positions[i]) == false }

    spec was_taken = is_taken
    is_taken[at] = true
    taken.push(open[at])
    prove every r: Request {
      times_free(open, is_taken, r) == times_free(open, was_taken, r) - Int(open[at] == r)
    } by {
      count_differs_at(
        range_list(0, open.size),
        at,
        i => is_taken.get(i) == false and open.get(i) == r,
        i => was_taken.get(i) == false and open.get(i) == r,
      )
    }
  }

  taken
}

fn free_requests(open: [Request], is_taken: [Bool]) -> List<Request> {
  proved require is_taken.size == open.size
  claim every r: Request { times_in(result, r) == times_free(open, is_taken, r) }
  claim every request in result {
    any at in 0..open.size { not is_taken[at] and open[at] == request }
  }

  var free = List<Request>()
  for at, request in open {
    if not is_taken[at] { free.push(request) }
  }

  free
}

fn positions_where<T>(items: [T], test: fn(T) -> Bool) -> List<Size> {
  claim is_rising(result)
  claim every at in result { at < items.size }
  claim every at, item in items {
    if test(item) { result.has(at) }
  }

  var positions = List<Size>()
  for at, item in items {
    if test(item) { positions.push(at) }
  }

  positions
}

fn Search.candidates_in(self, system: Str) -> List<Candidate> {
  proved require @layout.systems.has(system)
  claim every candidate in result { @is_sound(candidate) }
  claim every fault: Fault {
    every pair: Pair {
      if fault.system == system and @layout.lists(fault) and @points_to(pair, fault) {
        pair.is_in_any(result)
      }
    }
  }

  claim every candidate in result {
    every at in 0..@open.size { @holds_if_cited(candidate, at) }
  }

  served = @layout.systems[system].apartments
  open_here = positions_where(@open, request => served.has(request.apartment))
  repairs_here = positions_where(@repairs, repair => served.has(repair.request.apartment))
  var candidates = List<Candidate>()
  faults = @layout.faults_in(system)
  for done, fault in faults {
    invariant every pair: Pair {
      every tried in faults[..done] {
        if @points_to(pair, tried) { pair.is_in_any(candidates) }
      }
    }

    open = open_here.filter(at => @layout.could_cause(fault, @open[at]))
    prove every at, request in @open {
      if @layout.could_cause(fault, request) { open.has(at) }
    }

    if open.is_empty() { continue }
    repairs = repairs_here.filter(at => @layout.could_cause(fault, @repairs[at].request))
    prove every at, repair in @repairs {
      if @layout.could_cause(fault, repair.request) { repairs.has(at) }
    }

    candidates.append(@split(proof_only(fault), open, repairs, @layout.reach(fault)))
  }

  candidates
}

// Splits what one fault could have caused at each long silence. If an open request has a repair,
// its wait fills a silence. A closed one's doesn't, or a winter of unrelated heating repairs would
// chain into one group.
fn Search.split(
  self,
  fault: ProofOnly<Fault>,
  open: [Size],
  repairs: [Size],
  reach: Int,
) -> List<Candidate> {
  proved require @has_cause(fault, open, repairs)
  claim every candidate in result { @is_sound(candidate) }
  claim every pair: Pair {
    if @is_evidence(pair) and pair.is_among(open, repairs) { pair.is_in_any(result) }
  }

  claim every candidate in result {
    every at in open { @holds_if_cited(candidate, at) }
  }

  claim every candidate in result {
    every at in candidate.repairs { repairs.has(at) }
  }

  claim total_size(result) <= open.size

  var candidates = List<Candidate>(), start: Size = 0
  while start < open.size {
    invariant total_size(candidates) <= start <= open.size

    // No wait from an earlier run reaches this one, so each run can be found by itself.
    invariant @is_silence_before(open, start)

    end = @end_of_run(fault, open, start)

    // No cut falls between two witnesses.
    prove every pair: Pair {
      if @is_evidence(pair) and pair.is_among(open[start..], repairs) {
        pair.is_among(open[start..end], repairs) or pair.is_among(open[end..], repairs)
      }
    }

    if @candidate(fault, open[start..end], repairs, reach) is some(found) {
      proof run_holds_cited(self, found, open, start, end)
      candidates.push(found)
    }

    start = end
  }

  candidates
}

// Returns where in `open` the run after the one at `start` begins.
fn Search.end_of_run(self, fault: ProofOnly<Fault>, open: [Size], start: Size) -> Size {
  proved require start < open.size and @has_cause(fault, open, [])
  proved require @is_silence_before(open, start)
  claim start < result <= open.size
  claim @is_run(open[start..result])
  claim @is_silence_before(open, result)

  var latest = start  // the wait that ends last
  for next in start + 1..open.size {
    invariant start <= latest < next and @is_run(open[start..next])
    invariant every at in start..next {
      @open[open[at]].waited_until <= @open[open[latest]].waited_until
    }

    if not @open[open[next]].is_near(@open[open[latest]]) { return next }
    if @open[open[next]].waited_until > @open[open[latest]].waited_until { latest = next }
  }

  open.size
}

// Whether `other` is close to any request of this run, in which the wait at `latest` ends last. A
// run has no long silence, so only its ends have to be looked at. This is asked for every repair
// and every place in a tower.
fn Search.is_near_run(
  self,
  fault: ProofOnly<Fault>,
  run: [Size],
  latest: Size,
  other: Request,
) -> Bool {
  proved require @has_cause(fault, run, []) and @layout.could_cause(fault, other) and @is_run(run)
  proved require @ends_last(latest, run)
  claim result == any at in run { are_close(other, @open[at]) }

  (first, last) = (@open[run[0]], @open[latest])
  proof no_silence_within(self, run, other)
  other.is_near(first)
    or other.is_near(last)
    or first.reported_at <= other.reported_at <= last.reported_at
}

fn complaint(request: Request) -> (Text, Symptom) { (request.apartment, request.symptom) }

// Returns none unless this run and the repairs that are close to it have two witnesses.
fn Search.candidate(
  self,
  fault: ProofOnly<Fault>,
  open: [Size],
  repairs: [Size],
  reach: Int,
) -> Candidate? {
  proved require open.size > 0 and @has_cause(fault, open, repairs) and @is_run(open)
  claim if result is some(candidate) { @is_sound(candidate) }
  claim if result is some(candidate) {
    candidate.open == open and every at in candidate.repairs { repairs.has(at) }
  }

  claim every pair: Pair {
    if @is_evidence(pair) and pair.is_among(open, repairs) {
      result is some(candidate) and pair.is_among(candidate.open, candidate.repairs)
    }
  }

  run = open.map(at => @open[at])
  latest = run.find_max_by(request => request.waited_until) else panic("a run has a request")
  support = repairs.filter(at => @is_near_run(fault, open, open[latest], @repairs[at].request))
  var apartments = Set.of(run.map(request => request.apartment))
  waiting = apartments.size
  apartments.extend(support.map(at => @repairs[at].request.apartment))
  prove every at in open { apartments.has(@open[at].apartment) }
  prove every at in support { apartments.has(@repairs[at].request.apartment) }
  witnesses = apartments.size
  if witnesses < 2 { return none }

  prove any apartment in apartments { apartment != @open[open[0]].apartment }
  var complaints = Set.of(run.map(complaint))
  complaints.extend(support.map(at => complaint(@repairs[at].request)))
  rank = Rank {
    fewer_waiting: -waiting,
    fewer_witnesses: -witnesses,
    fewer_complaints: -complaints.size,
    reach,
    start: open[0],
  }

  Candidate { fault, open, repairs: support, rank }
}
