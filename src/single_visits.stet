// One trip to one apartment, for requests that are in no inspection and at no known fault.
import ./requests { Request, Topic, have_same_trouble, times_in }

pub type SingleVisit {
  pub readonly open: List<Request>,  // oldest first
}
  claim @open.size > 0
  claim every one in @open {
    every other in @open { one == other or are_repeats(one, other) }
  }
  claim every later in 0..@open.size {
    every earlier in 0..later {
      @open[earlier].place_in_time() <= @open[later].place_in_time()
    }
  }

SingleVisit is Equal

pub spec fn are_repeats(one: Request, other: Request) -> Bool {
  one.building == other.building
    and one.apartment == other.apartment
    and have_same_trouble(one, other)
}

// Whether none of `requests` would need a second trip for the same trouble.
pub spec fn SingleVisit.has_every_repeat(self, requests: [Request]) -> Bool {
  every one in @open {
    every other in requests {
      if are_repeats(one, other) { @open.has(other) }
    }
  }
}

pub fn SingleVisit.of(request: Request) -> SingleVisit {
  claim result.open == [request]

  SingleVisit { open: [request] }
}

// Gives one visit to all the requests that have the same building, apartment and trouble.
pub fn share(requests: [Request]) -> List<SingleVisit> {
  claim every r: Request {
    result.sum(single => times_in(single.open, r)) == times_in(requests, r)
  }

  claim every single in result { single.has_every_repeat(requests) }

  calls_for = requests.group_by(errand_of)
  var singles = List<SingleVisit>()
  for _, calls in calls_for {
    invariant every single in singles { single.has_every_repeat(requests) }
    invariant every r: Request {
      singles.sum(single => times_in(single.open, r))
        == if _rest.has(errand_of(r)) { 0 } else { times_in(requests, r) }
    }

    singles.push(SingleVisit { open: calls.sorted_by(request => request.place_in_time()) })
  }

  singles
}

// A request whose symptom says nothing matches no other, so it's an errand of its own.
type Errand = about(building: Text, apartment: Text, Topic) | only(Request)

fn errand_of(request: Request) -> Errand {
  topic = request.topic() else return :only(request)
  :about(request.building, request.apartment, topic)
}
