// Chooses which of a building's requests to inspect together.
part proofs/search

import ./inspections { are_unrelated, are_witnesses, is_cause, is_close, is_enough_evidence }
import ./layouts { Fault, Layout }
import ./requests { Repair, Request, are_close, times_in }

pub data Group { open: List<Request>, repairs: List<Repair> }
pub data Grouping { groups: List<Group>, left_over: List<Request> }

// A run of reports that one fault could have caused. A large building has many of these, so they
// hold positions in the Search's lists.
data Candidate { fault: ProofOnly<Fault>, open: List<Size>, repairs: List<Size>, rank: Rank }

// The lowest is best. Nothing here counts calls, so repeating a complaint adds no weight. A new
// symptom from the same apartment can break a tie.
data Rank { fewer_witnesses: Int, fewer_complaints: Int, reach: Int, start: Size }
Rank is Ordered

type Search {
  layout: read Layout,
  open: List<Request>,  // oldest first
  repairs: [Repair],
}
  claim every later in 0..@open.size {
    every earlier in 0..later { @open[earlier].reported_at <= @open[later].reported_at }
  }

// Whether `Inspection.of` will accept this group.
pub spec fn Group.keeps_rules(self, layout: Layout) -> Bool {
  opaque
  is_enough_evidence(@open, @repairs)
    and any fault: Fault { is_cause(layout, fault, @open, @repairs) }
}

fn is_better(a: Candidate, b: Candidate) -> Bool { a.rank < b.rank }

pub spec fn times_among(groups: [Group], request: Request) -> Int {
  groups.sum(group => times_in(group.open, request))
}

// Takes the best supported group, then the best of what's left, and so on. An open request is in
// at most one group, but a repair can support several.
pub fn find_groups(layout: Layout, open: [Request], repairs: [Repair]) -> Grouping {
  claim terminates
  claim every r: Request {
    times_among(result.groups, r) + times_in(result.left_over, r) == times_in(open, r)
  }

  claim every group in result.groups { group.keeps_rules(layout) }
  claim every group in result.groups {
    every repair in group.repairs { repairs.has(repair) }
  }

  claim are_unrelated(layout, result.left_over, repairs)

  search = Search { layout, open: open.sorted_by(request => request.place_in_time()), repairs }
  search.take_groups()
}

fn Search.take_groups(self) -> Grouping {
  claim every r: Request {
    times_among(result.groups, r) + times_in(result.left_over, r) == times_in(@open, r)
  }

  claim every group in result.groups { group.keeps_rules(@layout) }
  claim every group in result.groups {
    every repair in group.repairs { @repairs.has(repair) }
  }

  claim are_unrelated(@layout, result.left_over, @repairs)

  var queue = Heap<Candidate>()
  for system, _ in @layout.systems {
    invariant every fault: Fault {
      every pair: Pair {
        if @layout.lists(fault) and @points_to(pair, fault) {
          _rest.has(fault.system) or pair.is_in_any(queue.items())
        }
      }
    }

    enqueue(edit queue, @candidates_in(system))
  }

  var groups = List<Group>(), is_taken = List.filled(@open.size, false)
  while queue.pop(is_better) is some(best) {
    decreases total_size(queue.items())
    invariant every candidate in queue.items() { @is_sound(candidate) }

    // Each request is in a group, or is still free.
    invariant every r: Request {
      times_among(groups, r) + times_free(@open, is_taken, r) == times_in(@open, r)
    }

    // Two witnesses stay together in some candidate until one of them is taken.
    invariant every fault: Fault {
      every pair: Pair {
        if @layout.lists(fault) and @points_to(pair, fault) and pair.is_free(is_taken) {
          pair.is_in_any(queue.items())
        }
      }
    }

    prove @is_sound(best)
    prove @has_cause(best.fault, best.open, best.repairs)
    free = best.open.filter(at => not is_taken[at])
    if free.size < best.open.size {
      // Losing requests can only make a candidate worse, so it was safe to leave it until now.
      enqueue(edit queue, @split(best.fault, free, best.repairs, best.rank.reach))
      continue
    }

    group = Group {
      open: take_requests(@open, best.open, edit is_taken),
      repairs: best.repairs.map(at => @repairs[at]),
    }

    proof sound_keeps_rules(self, best, group)
    groups.push(group)
  }

  left_over = free_requests(@open, is_taken)
  proof left_over_is_unrelated(self, is_taken, left_over)
  Grouping { groups, left_over }
}

fn enqueue(edit queue: Heap<Candidate>, take candidates: List<Candidate>) {
  claim is_permutation(queue.items(), (old queue).items() + old candidates)

  for at, candidate in take candidates {
    invariant is_permutation(queue.items(), (old queue).items() + (old candidates)[..at])

    queue.push(candidate, is_better)
  }
}

fn take_requests(open: [Request], positions: [Size], edit is_taken: List<Bool>) -> List<Request> {
  proved require is_rising(positions), every at in positions { is_taken.get(at) == false }
  proved require is_taken.size == open.size
  claim is_taken.size == open.size and result == positions.map(at => open[at])
  claim every at in positions { is_taken[at] }
  claim every at in 0..open.size {
    if (old is_taken)[at] { is_taken[at] }
  }

  claim every r: Request {
    times_in(result, r) + times_free(open, is_taken, r) == times_free(open, old is_taken, r)
  }

  var taken = List<Request>()
  for done, at in positions {
    invariant every i in done..positions.size { is_taken.get(positions[i]) == false }

    spec was_taken = is_taken
    is_taken[at] = true
    taken.push(open[at])
    prove every r: Request {
      times_free(open, is_taken, r) == times_free(open, was_taken, r) - Int(open[at] == r)
    } by {
      count_differs_at(
        range_list(0, open.size),
        at,
        i => is_taken.get(i) == false and open.get(i) == r,
        i => was_taken.get(i) == false and open.get(i) == r,
      )
    }
  }

  taken
}

fn free_requests(open: [Request], is_taken: [Bool]) -> List<Request> {
  proved require is_taken.size == open.size
  claim every r: Request { times_in(result, r) == times_free(open, is_taken, r) }
  claim every request in result {
    any at in 0..open.size { not is_taken[at] and open[at] == request }
  }

  var free = List<Request>()
  for at, request in open {
    if not is_taken[at] { free.push(request) }
  }

  free
}

fn positions_where<T>(items: [T], test: fn(T) -> Bool) -> List<Size> {
  claim is_rising(result)
  claim every at in result { at < items.size }
  claim every at, item in items {
    if test(item) { result.has(at) }
  }

  var positions = List<Size>()
  for at, item in items {
    if test(item) { positions.push(at) }
  }

  positions
}

fn Search.candidates_in(self, system: Str) -> List<Candidate> {
  proved require @layout.systems.has(system)
  claim every candidate in result { @is_sound(candidate) }
  claim every fault: Fault {
    every pair: Pair {
      if fault.system == system and @layout.lists(fault) and @points_to(pair, fault) {
        pair.is_in_any(result)
      }
    }
  }

  served = @layout.systems[system].apartments
  open_here = positions_where(@open, request => served.has(request.apartment))
  repairs_here = positions_where(@repairs, repair => served.has(repair.request.apartment))
  var candidates = List<Candidate>()
  faults = @layout.faults_in(system)
  for done, fault in faults {
    invariant every pair: Pair {
      every tried in faults[..done] {
        if @points_to(pair, tried) { pair.is_in_any(candidates) }
      }
    }

    open = open_here.filter(at => @layout.could_cause(fault, @open[at]))
    prove every at, request in @open {
      if @layout.could_cause(fault, request) { open.has(at) }
    }

    if open.is_empty() { continue }
    repairs = repairs_here.filter(at => @layout.could_cause(fault, @repairs[at].request))
    prove every at, repair in @repairs {
      if @layout.could_cause(fault, repair.request) { repairs.has(at) }
    }

    candidates.append(@split(proof_only(fault), open, repairs, @layout.reach(fault)))
  }

  candidates
}

// Splits what one fault could have caused at each long silence. Repairs don't fill a silence, or a
// winter of unrelated heating repairs would chain into one group.
fn Search.split(
  self,
  fault: ProofOnly<Fault>,
  open: [Size],
  repairs: [Size],
  reach: Int,
) -> List<Candidate> {
  proved require @has_cause(fault, open, repairs)
  claim every candidate in result { @is_sound(candidate) }
  claim every pair: Pair {
    if @is_evidence(pair) and pair.is_among(open, repairs) { pair.is_in_any(result) }
  }

  claim total_size(result) <= open.size

  var candidates = List<Candidate>(), start = 0
  for last, at in open {
    invariant total_size(candidates) <= start
    invariant start <= last and (last == open.size or @is_run(open[start..=last]))
    invariant every pair: Pair {
      if @is_evidence(pair) and pair.is_among(open, repairs) {
        pair.is_in_any(candidates) or pair.is_among(open[start..], repairs)
      }
    }

    if open.get(last + 1) is some(next) and @open[next].is_near(@open[at].reported_at) { continue }

    // No cut falls between two witnesses, since the reports between them are closer still.
    prove every pair: Pair {
      if @is_evidence(pair) and pair.is_among(open[start..], repairs) {
        pair.is_among(open[start..=last], repairs) or pair.is_among(open[last + 1..], repairs)
      }
    }

    if @candidate(fault, open[start..=last], repairs, reach) is some(found) {
      candidates.push(found)
    }

    start = last + 1
  }

  candidates
}

// Whether `moment` is close to any report of this run. A run has no long silence, so only its ends
// have to be looked at. This is asked for every repair and every place in a tower.
fn Search.is_near_run(self, fault: ProofOnly<Fault>, run: [Size], moment: Moment) -> Bool {
  proved require run.size > 0 and @has_cause(fault, run, []) and @is_run(run)
  claim result == any at in run { are_close(@open[at].symptom, @open[at].reported_at, moment) }

  (first, last) = (@open[run[0]], @open[run[run.size - 1]])
  proof no_silence_within(self, run, moment)
  first.is_near(moment) or last.is_near(moment) or first.reported_at <= moment <= last.reported_at
}

// Returns none unless this run and the repairs that are close to it have two witnesses.
fn Search.candidate(
  self,
  fault: ProofOnly<Fault>,
  open: [Size],
  repairs: [Size],
  reach: Int,
) -> Candidate? {
  proved require open.size > 0 and @has_cause(fault, open, repairs) and @is_run(open)
  claim if result is some(candidate) { @is_sound(candidate) }
  claim every pair: Pair {
    if @is_evidence(pair) and pair.is_among(open, repairs) {
      result is some(candidate) and pair.is_among(candidate.open, candidate.repairs)
    }
  }

  support = repairs.filter(at => {
    @is_near_run(fault, open, @repairs[at].request.reported_at)
      or @is_near_run(fault, open, @repairs[at].repaired_at)
  })

  run = open.map(at => @open[at])
  evidence = run + support.map(at => @repairs[at].request)
  apartments = Set.of(evidence.map(request => request.apartment))
  prove every at in open { apartments.has(@open[at].apartment) }
  prove every at in support { apartments.has(@repairs[at].request.apartment) }
  witnesses = apartments.size
  if witnesses < 2 { return none }

  prove any request in evidence { request.apartment != @open[open[0]].apartment }
  complaints = Set.of(evidence.map(request => (request.apartment, request.symptom))).size
  rank = Rank { fewer_witnesses: -witnesses, fewer_complaints: -complaints, reach, start: open[0] }
  Candidate { fault, open, repairs: support, rank }
}
