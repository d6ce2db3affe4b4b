// The list that the desk reads.
import printf
import time
import ./requests { Backlog, Request }

pub fn as_text(backlog: Backlog) -> Text {
  var lines: List<Text> = ["{backlog.open.size.with_noun("open request", "open requests")}."]
  for unreadable in backlog.unreadable {
    lines.append(["", "CHECK BY HAND: {unreadable.problem}", "  {unreadable.record}"])
  }

  for request in backlog.open.sorted_by(request => request.place_in_queue()) {
    lines.append(["", "{request.building}: {describe(request)}"])
  }

  // Other people wrote the names, so they mustn't be able to add a line or move the cursor.
  lines.map(line => printf.replace_control_chars(line) + "\n").join("")
}

fn describe(request: Request) -> Text {
  symptom = request.wording.replace("_", " ")
  day = time.date(request.reported_at)
  "{request.id}, {request.apartment}, {symptom}, {request.urgency.name}, reported {day}"
}
