// Adds what inspections found to a survey of the buildings' layouts.
import json { RawJson }
import queue
import tasks
import ./desk { Desk }
import ./registry { Registry, Survey }
import ./result_records
import ./results { Results }
import ./services

type Answer = sent(List<RawJson>) | missing(Text)

// This can't fail, and `patience` covers all of it. A building's results are asked for as soon as
// its layout comes, and by other tasks, so that slow results can't hold up a layout.
pub fn with_results(
  layout_registry: Registry,
  repairs_desk: Desk,
  buildings: [Text],
  patience: Duration,
  since: Moment,
) -> Survey {
  deadline = Clock.monotonic() + patience
  (surveyed, answers) = queue.Queue<Text>.new(buildings.size).with_handle(ready => {
    tasks.all(
      () => {
        layouts = layout_registry.survey(buildings, patience, building => {
          _ = queue.try_put(ready, building)  // There's room for every building.
        })

        queue.close(ready)
        layouts
      },
      () => services.ask_in_turn(
        buildings.size,
        _ => if queue.pop(ready) is :ok(building) { some(building) } else { none },
        building => ask(repairs_desk, building, deadline),
      ),
    )
  })

  read_answers(surveyed, answers, since)
}

fn ask(repairs_desk: Desk, building: Str, deadline: MonotonicTime) -> Answer {
  :sent(repairs_desk.results(building, deadline - Clock.monotonic()) catch e {
    return :missing(e.operator_message())
  })
}

fn read_answers(take survey: Survey, answers: Map<Text, Answer>, since: Moment) -> Survey {
  now = Clock.now()
  for building, edit layout in survey.layouts {
    match answers.get(building) else Answer.missing("they weren't asked for") {
      :sent(records) => {
        reading = result_records.read_all(records, layout, since, now)
        layout.results = Results.of(reading.results)
        survey.result_warnings.append(reading.warnings)
      }
      :missing(reason) => {
        survey.result_warnings.push(
          "no results for {building}, so it's planned without them: {reason}"
        )
      }
    }
  }

  survey
}
