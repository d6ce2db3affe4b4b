// The terms and lemmas that the search's claims are proved with.
part of search

// ## No request is lost

spec fn times_free(open: [Request], is_taken: [Bool], request: Request) -> Int {
  range_list(0, open.size).count(at => is_taken.get(at) == false and open.get(at) == request)
}

spec fn is_rising(positions: [Size]) -> Bool {
  every later in 0..positions.size {
    every earlier in 0..later { positions[earlier] < positions[later] }
  }
}

// ## Each group keeps the rules

// Whether this fault could cause what's at each of these positions.
spec fn Search.has_cause(self, fault: Fault, open: [Size], repairs: [Size]) -> Bool {
  is_rising(open)
    and (every at in open { at < @open.size and @layout.could_cause(fault, @open[at]) })
    and every at in repairs {
      at < @repairs.size and @layout.could_cause(fault, @repairs[at].request)
    }
}

// Whether there's no long silence between the requests at these positions.
spec fn Search.is_run(self, open: [Size]) -> Bool {
  (every at in open { at < @open.size }) and every later in 1..open.size {
    any earlier in 0..later { are_close(@open[open[later]], @open[open[earlier]]) }
  }
}

// Whether nothing from `cut` on is close to anything before it.
spec fn Search.is_silence_before(self, open: [Size], cut: Int) -> Bool {
  0 <= cut <= open.size
    and (every at in open { at < @open.size })
    and every later in cut..open.size {
      every earlier in 0..cut { not are_close(@open[open[later]], @open[open[earlier]]) }
    }
}

spec fn Search.ends_last(self, latest: Size, run: [Size]) -> Bool {
  run.has(latest)
    and (every at in run { at < @open.size })
    and every at in run { @open[at].waited_until <= @open[latest].waited_until }
}

proof fn no_silence_within(search: Search, run: [Size], other: Request) {
  require run.size > 0 and is_rising(run) and search.is_run(run)
  require every at in run { search.open[at].symptom.trouble == other.symptom.trouble }

  spec start = other.reported_at
  claim if search.open[run[0]].reported_at < start <= search.open[run[run.size - 1]].reported_at {
    any at in run { are_close(other, search.open[at]) }
  }

  if run.size > 1 { no_silence_within(search, run[..run.size - 1], other) }
}

// The rules for an inspection, said of positions.
spec fn Search.is_sound(self, candidate: Candidate) -> Bool {
  opaque
  (open, repairs) = (candidate.open, candidate.repairs)
  if open.is_empty() or not @has_cause(candidate.fault, open, repairs) { return false }
  first = @open[open[0]]
  @is_run(open)
    and (every repair in repairs {
      any at in open { are_close(@repairs[repair].request, @open[at]) }
    })
    and ((any at in open { @open[at].apartment != first.apartment })
      or (any at in repairs { @repairs[at].request.apartment != first.apartment }))
}

proof fn sound_keeps_rules(search: Search, candidate: Candidate, group: Group) {
  require search.is_sound(candidate),
    search.has_cause(candidate.fault, candidate.open, candidate.repairs)
  require group.open == candidate.open.map(at => search.open[at])
  require group.repairs == candidate.repairs.map(at => search.repairs[at])
  claim group.keeps_rules(search.layout)

  prove is_cause(search.layout, candidate.fault, group.open, group.repairs)
  prove is_enough_evidence(group.open, group.repairs)
}

// ## No two witnesses of one fault are both left over

// The positions of two open requests, or of one (given twice) and a repair.
spec data Pair { first: Int, last: Int, repair: Int? }

spec fn Pair.is_among(self, open: [Size], repairs: [Size]) -> Bool {
  (any at in open { at == @first })
    and (any at in open { at == @last })
    and if @repair is some(repair) {
      any at in repairs { at == repair }
    }
}

spec fn Pair.is_in_any(self, candidates: [Candidate]) -> Bool {
  any candidate in candidates { @is_among(candidate.open, candidate.repairs) }
}

spec fn Pair.is_free(self, is_taken: [Bool]) -> Bool {
  is_taken.get(@first) == false and is_taken.get(@last) == false
}

// Whether the two are from different apartments, and close in time.
spec fn Search.is_evidence(self, pair: Pair) -> Bool {
  if not 0 <= pair.first <= pair.last < @open.size { return false }
  (first, last) = (@open[pair.first], @open[pair.last])
  match pair.repair {
    none => first.apartment != last.apartment and are_close(last, first)
    some(at) => pair.first == pair.last
      and 0 <= at < @repairs.size
      and first.apartment != @repairs[at].request.apartment
      and are_close(@repairs[at].request, first)
  }
}

spec fn Search.points_to(self, pair: Pair, fault: Fault) -> Bool {
  @is_evidence(pair)
    and @layout.could_cause(fault, @open[pair.first])
    and @layout.could_cause(fault, @open[pair.last])
    and if pair.repair is some(at) { @layout.could_cause(fault, @repairs[at].request) }
}

proof fn left_over_is_unrelated(search: Search, is_taken: [Bool], left_over: [Request]) {
  require is_taken.size == search.open.size
  require every request in left_over {
    any at in 0..is_taken.size { not is_taken[at] and search.open[at] == request }
  }

  require every fault: Fault {
    every pair: Pair {
      not (search.layout.lists(fault) and search.points_to(pair, fault) and pair.is_free(is_taken))
    }
  }

  claim are_unrelated(search.layout, left_over, search.repairs)

  prove every fault: Fault {
    every i, one in search.open {
      every j, other in search.open {
        if are_witnesses(search.layout, fault, one, other) and are_close(one, other) {
          is_taken[i] or is_taken[j]
        }
      }
    }
  } by {
    prove search.points_to(
      Pair { first: min(i, j), last: max(i, j), repair: none },
      search.layout.as_listed(fault),
    )
  }

  prove every fault: Fault {
    every i, one in search.open {
      every j, repair in search.repairs {
        if are_witnesses(search.layout, fault, one, repair.request)
            and are_close(repair.request, one) {
          is_taken[i]
        }
      }
    }
  } by {
    prove search.points_to(Pair { first: i, last: i, repair: j }, search.layout.as_listed(fault))
  }
}

// ## No request is left over if its repair is cited

spec fn Search.holds_if_cited(self, candidate: Candidate, at: Int) -> Bool {
  every cited in candidate.repairs {
    if cited < @repairs.size and 0 <= at < @open.size and @repairs[cited].is_of(@open[at]) {
      any held in candidate.open { held == at }
    }
  }
}

// The request has its repair's wait, so it's close to whichever request the repair supports.
proof fn run_holds_cited(search: Search, candidate: Candidate, open: [Size], start: Int, end: Int) {
  require search.is_silence_before(open, start), search.is_silence_before(open, end), start < end
  require search.is_sound(candidate), candidate.open == open[start..end]
  claim every at in open { search.holds_if_cited(candidate, at) }
}

// ## The search ends

spec fn total_size(candidates: [Candidate]) -> Int {
  candidates.sum(candidate => candidate.open.size)
}
