// Reads the results that the desk sends for one building.
import json { Json, RawJson }
import ./layouts { Failure, Fault, Layout }
import ./results { Outcome, Result, Scope }

type Id = Text where not it.is_blank(), "can't be blank"
type FailureWord = leak | rain | blockage | supply | heating
type OutcomeWord = clear | found

data Record is Json {
  id: Id,
  system: Text,
  failure: FailureWord,
  apartment: Text?,
  outcome: OutcomeWord,
  checked_at: Moment,
  mended_at: Moment?,
}

table failure_of(word: FailureWord, is_roof: Bool) -> Failure {
  :leak     | true  => :roof_leak
  :leak     | false => :leak
  :rain     | _     => :rain_down_pipe
  :blockage | _     => :blockage
  :supply   | _     => :supply_failure
  :heating  | _     => :heating_failure
}

table Refusal         | reason: Str {
  in_future           | "it's dated in the future"
  mended_before_check | "it was mended before its check"
  impossible          | "it isn't a possible fault in the layout"
}

pub data Reading { results: List<Result>, warnings: List<Text> }

spec fn is_read_as(raw: RawJson, check: Result, layout: Layout, now: Moment) -> Bool {
  opaque
  raw.decode<Record>() returns record
    and record.result(layout, now) returns accepted
    and accepted == check
}

// Each record is read by itself, so that a bad one can't hide the others. An exact copy is dropped.
pub fn read_all(records: [RawJson], layout: Layout, since: Moment, now: Moment) -> Reading {
  // The results are just the records that can be right, so none is forgotten for its age.
  claim every check: Result {
    result.results.has(check) == any raw in records { is_read_as(raw, check, layout, now) }
  }

  var results = Set<Result>(), warnings = Set<Text>()
  for at, raw in records {
    invariant every check: Result {
      results.has(check) == any done in records[..at] { is_read_as(done, check, layout, now) }
    }

    record = raw.decode<Record>() catch e {
      warnings.add("{name_of(raw)} in {layout.building} is ignored, since it can't be read: {e}")
      continue
    }

    accepted = record.result(layout, now) catch refusal {
      if not record.is_too_old_to_warn_of(since) {
        warnings.add("{name_of(raw)} in {layout.building} is ignored, since {refusal.reason}")
      }

      continue
    }

    results.add(accepted)
  }

  Reading { results: results.keys(), warnings: warnings.keys() }
}

data Named is Json { id: Id }

fn name_of(raw: RawJson) -> Text {
  named = raw.decode<Named>() catch _ { return "a result" }
  "result {named.id}"
}

// The layout may have changed since an old result, and that would be a warning forever. Its check
// has to be old too, since a record that's refused may have its mend before its check.
fn Record.is_too_old_to_warn_of(self, since: Moment) -> Bool {
  @read_outcome().is_over_before(since, @checked_at) and @checked_at < since
}

fn Record.read_outcome(self) -> Outcome {
  match (@outcome, @mended_at) {
    (:clear, _) => :clear
    (:found, none) => :found
    (:found, some(mended_at)) => :mended(mended_at)
  }
}

fn Record.result(self, layout: Layout, now: Moment) -> Result {
  if @checked_at > now { fail Refusal.in_future }
  if @mended_at is some(mended_at) {
    if mended_at > now { fail Refusal.in_future }
    if mended_at < @checked_at { fail Refusal.mended_before_check }
  }

  scope = @scope(layout) else fail Refusal.impossible
  Result { id: @id, scope, outcome: @read_outcome(), checked_at: @checked_at }
}

// Returns none unless it's a possible fault in this layout.
fn Record.scope(self, layout: Layout) -> Scope? {
  is_roof = (try layout.systems.get(@system)).kind is :roof
  failure = failure_of(@failure, is_roof)
  scope: Scope = if is_roof or (@outcome is :clear and @apartment is none) {
    :whole(failure, @system)
  } else {
    :at(Fault { failure, system: @system, apartment: try @apartment })
  }

  if layout.has_fault_in(scope) { scope } else { none }
}
