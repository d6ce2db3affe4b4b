// Adds what inspections found to a survey of the buildings' layouts.
import json { RawJson }
import queue
import tasks
import ./desk { Desk }
import ./registry { Registry, Survey }
import ./result_records
import ./results { Results }

const max_calls_at_once = 8

type Answer = sent(List<RawJson>) | missing(Text)

// This can't fail, and `patience` covers all of it. A building's results are asked for as soon as
// its layout comes, and by other tasks, so that slow results can't hold up a layout.
pub fn with_results(
  layout_registry: Registry,
  repairs_desk: Desk,
  buildings: [Text],
  patience: Duration,
  since: Moment,
) -> Survey {
  deadline = Clock.monotonic() + patience
  (surveyed, answers_by_task) = queue.Queue<Text>.new(buildings.size).with_handle(ready => {
    tasks.all(
      () => {
        layouts = layout_registry.survey(buildings, patience, building => {
          _ = queue.try_put(ready, building)  // There's room for every building.
        })

        queue.close(ready)
        layouts
      },
      () => tasks.map_index(max_calls_at_once, _ => {
        var answers = List<(Text, Answer)>()
        while queue.pop(ready) is :ok(building) {
          answers.push((building, ask(repairs_desk, building, deadline)))
        }

        answers
      }),
    )
  })

  read_answers(surveyed, Map.of_pairs(answers_by_task.flat_map(answers => answers)), since)
}

fn ask(repairs_desk: Desk, building: Str, deadline: MonotonicTime) -> Answer {
  answer = tasks.within(deadline - Clock.monotonic(), () => {
    Answer.sent(repairs_desk.results(building) catch e {
      return Answer.missing(e.operator_message())
    })
  })

  match take answer {
    :whole(whole) => whole
    :cut_short(_) => :missing("the desk took too long")
  }
}

fn read_answers(take survey: Survey, answers: Map<Text, Answer>, since: Moment) -> Survey {
  now = Clock.now()
  for building, edit layout in survey.layouts {
    match answers.get(building) else Answer.missing("they weren't asked for") {
      :sent(records) => {
        reading = result_records.read_all(records, layout, since, now)
        layout.results = Results.of(reading.results)
        survey.result_warnings.append(reading.warnings)
      }
      :missing(reason) => {
        survey.result_warnings.push(
          "no results for {building}, so it's planned without them: {reason}"
        )
      }
    }
  }

  survey
}
