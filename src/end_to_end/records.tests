// Makes the requests and results that the fake desk sends.
import json
import server/scenarios { FakeResponse }

// A date by itself is midnight in UTC.
fn timestamp(word: Str) -> Text {
  if word.contains("T") { word } else { "{word}T00:00:00Z" }
}

// Makes a record from words such as "R1 b 2A damp_ceiling routine 2026-12-01". A second date is
// that of its repair.
pub fn record(description: Str) -> Text {
  words = description.words().list()
  var object = json.object()
  for at, name in ["id", "building", "apartment", "symptom", "urgency"] {
    object = object.put(name, words[at])
  }

  object = object.put("reported_at", timestamp(words[5]))
  repaired = words.get(6) else return object.put("status", "open").finish()
  object.put("status", "repaired").put("repaired_at", timestamp(repaired)).finish()
}

pub fn reopen(closed: Str) -> Text { closed.replace(`"repaired"`, `"open"`) }

pub fn cancel(sent: Str) -> Text {
  sent.replace(`"repaired"`, `"canceled"`).replace(`"open"`, `"canceled"`)
}

// Makes a result from words such as "V1 stack leak 4A found 2026-12-05". A second date is that of
// its mend, and "-" is no apartment.
pub fn result_of(description: Str) -> Text {
  words = description.words().list()
  var object = json.object()
  for at, name in ["id", "system", "failure", "apartment", "outcome"] {
    if words[at] != "-" { object = object.put(name, words[at]) }
  }

  object = object.put("checked_at", timestamp(words[5]))
  mended = words.get(6) else return object.finish()
  object.put("mended_at", timestamp(mended)).finish()
}

pub fn reply_with(results: [Text]) -> FakeResponse {
  FakeResponse { body: `{"results":[` + results.join(",") + "]}" }
}

// ## Requests that several files use

pub const cold: [Str] = [
  "R1 alder 1A no_heat emergency 2027-02-01",
  "R2 alder 2A no_heat routine 2027-02-01",
]

pub fn ceiling_call() -> Text { record("R1 b 3A damp_ceiling routine 2026-12-01") }

pub fn patched_ceiling() -> Text { record("P1 b 3A damp_ceiling routine 2026-11-20 2026-11-25") }

pub fn two_ceilings() -> List<Text> {
  [ceiling_call(), record("R2 b 2A damp_ceiling urgent 2026-12-02")]
}

pub fn two_routine_ceilings() -> List<Text> {
  [ceiling_call(), record("R2 b 2A damp_ceiling routine 2026-12-02")]
}
