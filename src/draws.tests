// Generated requests, for the tests that compare the program with a slow model.
import ./requests { Backlog, Repair, Request, Symptom, Urgency }
import ./samples { repair_of }
import ./waits

// Picks one of a test's choices, counting around them.
pub type Pick = Int where 0 <= it < 120

pub type Draw {
  apartment: Pick,
  symptom: Pick,
  urgency: Urgency,
  reported: Pick,
  repaired: Pick?,
  is_reopened: Bool,
  was_open_on_earlier_page: Bool,
}

// Each test has few of these, so that things overlap. Days count from 0.
pub data Choices {
  apartments: List<Text>,
  symptoms: List<Symptom>,
  last_report: Int,
  last_repair: Int,
}

pub fn Choices.request(self, draw: Draw, id: Str) -> Request {
  apartment = @apartments[draw.apartment % @apartments.size]
  symptom = @symptoms[draw.symptom % @symptoms.size]
  on = draw.reported % (@last_report + 1)
  Request { ..samples.request(apartment, symptom, on, draw.urgency), id }
}

// It may be dated before its own report.
pub fn Choices.repair(self, request: Request, on: Pick, is_reopened: Bool) -> Repair {
  Repair { ..repair_of(request, on % (@last_repair + 1)), is_reopened }
}

pub fn Choices.backlog(self, draws: [Draw]) -> Backlog {
  var backlog = Backlog {}
  for at, draw in draws {
    request = @request(draw, "R{at}")
    if draw.repaired is none or draw.is_reopened or draw.was_open_on_earlier_page {
      backlog.open.push(request)
    }

    backlog.repairs.push(@repair(request, draw.repaired else continue, draw.is_reopened))
  }

  waits.fill_in(backlog)
}
