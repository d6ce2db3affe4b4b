// One trip to one apartment, for requests that are in no inspection and at no known fault.
import ./requests { Request }

pub type SingleVisit {
  pub readonly open: List<Request>,  // oldest first
}
  claim @open.size > 0
  claim every one in @open {
    every other in @open { one.building == other.building }
  }

SingleVisit is Equal

pub fn SingleVisit.of(request: Request) -> SingleVisit {
  claim result.open == [request]

  SingleVisit { open: [request] }
}
