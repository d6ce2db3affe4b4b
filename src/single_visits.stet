// One trip to one apartment, for requests that are in no inspection and at no known fault.
import ./requests { Request, Topic }

pub type SingleVisit {
  pub readonly open: List<Request>,  // oldest first
}
  claim @open.size > 0
  claim every one in @open {
    every other in @open { one.building == other.building }
  }

SingleVisit is Equal

pub fn SingleVisit.of(request: Request) -> SingleVisit {
  claim result.open == [request]

  SingleVisit { open: [request] }
}

// Gives one visit to all the requests that have the same building, apartment and trouble.
pub fn share(requests: [Request]) -> List<SingleVisit> {
  requests.group_by(errand_of).map((_, calls) => {
    SingleVisit { open: calls.sorted_by(request => request.place_in_time()) }
  })
}

// A request whose symptom says nothing matches no other, so it's an errand of its own.
type Errand = about(building: Text, apartment: Text, Topic) | only(Request)

fn errand_of(request: Request) -> Errand {
  topic = request.topic() else return :only(request)
  :about(request.building, request.apartment, topic)
}
