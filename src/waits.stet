// Works out how long each tenant waited for a repair.
//
// The desk sends several records of one call if it changes between two pages. If one of them is
// open, they all wait until the call's last repair. Otherwise an inspection could cite one
// record's repair while another record is visited alone.
import ./requests { Backlog, Call, Repair, Request }

spec fn is_open_and_repaired(call: Call, open: [Request], repairs: [Repair]) -> Bool {
  (any request in open { request.call() == call })
    and any repair in repairs { repair.request.call() == call }
}

spec fn is_last_repair(moment: Moment, call: Call, repairs: [Repair]) -> Bool {
  (any repair in repairs {
    repair.request.call() == call and repair.repaired_at == moment
  })
    and every repair in repairs {
      if repair.request.call() == call { repair.repaired_at <= moment }
    }
}

// `own_end` is the time that the wait runs to unless the call is both open and repaired.
spec fn has_right_wait(
  request: Request,
  own_end: Moment,
  open: [Request],
  repairs: [Repair],
) -> Bool {
  if is_open_and_repaired(request.call(), open, repairs) {
    any end: Moment {
      is_last_repair(end, request.call(), repairs)
        and request.waited_until == max(request.reported_at, end)
    }
  } else {
    request.waited_until == max(request.reported_at, own_end)
  }
}

pub spec fn are_right(open: [Request], repairs: [Repair]) -> Bool {
  (every request in open { has_right_wait(request, request.reported_at, open, repairs) })
    and every repair in repairs {
      has_right_wait(repair.request, repair.repaired_at, open, repairs)
    }
}

spec fn is_same_but_for_wait(one: Request, other: Request) -> Bool {
  Request { ..one, waited_until: one.reported_at }
    == Request { ..other, waited_until: other.reported_at }
}

pub proof fn open_shares_wait(open: [Request], repairs: [Repair]) {
  claim if are_right(open, repairs) {
    every request in open {
      every repair in repairs {
        if repair.request.call() == request.call() { repair.is_of(request) }
      }
    }
  }
}

pub fn fill_in(backlog: Backlog) -> Backlog {
  claim are_right(result.open, result.repairs)

  // Nothing else changes, so no wait rests on a repair that the desk didn't send.
  claim result.old_repairs == backlog.old_repairs
  claim result.open.size == backlog.open.size and result.repairs.size == backlog.repairs.size
  claim every at, request in result.open { is_same_but_for_wait(request, backlog.open[at]) }
  claim every at, repair in result.repairs {
    sent = backlog.repairs[at]
    is_same_but_for_wait(repair.request, sent.request)
      and Repair { ..repair, request: sent.request } == sent
  }

  ends = last_repairs_of(backlog.open, backlog.repairs)
  Backlog {
    open: backlog.open.map(request => with_wait(request, request.reported_at, ends)),
    repairs: backlog.repairs.map(repair => {
      Repair { ..repair, request: with_wait(repair.request, repair.repaired_at, ends) }
    }),
    old_repairs: backlog.old_repairs,
    unreadable: backlog.unreadable,
  }
}

// A repair that's dated before its own report adds no time.
fn with_wait(request: Request, own_end: Moment, ends: Map<Call, Moment>) -> Request {
  end = ends.get(request.call()) else own_end
  Request { ..request, waited_until: max(request.reported_at, end) }
}

fn last_repairs_of(open: [Request], repairs: [Repair]) -> Map<Call, Moment> {
  claim every call: Call {
    result.has(call) == is_open_and_repaired(call, open, repairs)
  }

  claim every call, end in result { is_last_repair(end, call, repairs) }

  open_calls = Set.of(open.map(request => request.call()))
  var ends = Map<Call, Moment>()
  for repair in repairs {
    call = repair.request.call()
    if open_calls.has(call) { ends[call] = repair.repaired_at }
  }

  for at, repair in repairs {
    invariant every call, end in ends {
      any made in repairs { made.request.call() == call and made.repaired_at == end }
    }

    invariant every done in repairs[..at] {
      if ends.get(done.request.call()) is some(end) { done.repaired_at <= end }
    }

    if edit ends.get(repair.request.call()) is some(end) { end = max(end, repair.repaired_at) }
  }

  ends
}
