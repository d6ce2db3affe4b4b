// Fetches the buildings' layouts, and what inspections found in them.
import json { RawJson }
import queue { Queue }
import tasks
import ./desk { Desk }
import ./layouts { Layout }
import ./registry { Registry }
import ./result_records
import ./results { Results }
import ./services { Answer }
import ./turns

pub data Survey {
  layouts: Map<Text, Layout> = Map(),  // by building, each with its results
  warnings: List<Text> = [],           // about layouts, and then about results
}

// Each is by building.
data Answers { layouts: Map<Text, Answer<Layout>>, results: Map<Text, Answer<List<RawJson>>> }

// This can't fail, and gives up after `patience`, because emergencies are waiting to be listed. It
// asks for results only if it has a desk to ask.
pub fn fetch(
  layout_registry: Registry,
  results_desk: Desk?,
  buildings: [Text],
  patience: Duration,
  since: Moment,
) -> Survey {
  answers = ask(layout_registry, results_desk, buildings, Clock.monotonic() + patience)
  read_answers(answers, buildings, since)
}

// A building's results are asked for as soon as its layout comes, and by other tasks, so that slow
// results can't hold up a layout.
fn ask(
  layout_registry: Registry,
  results_desk: Desk?,
  buildings: [Text],
  deadline: MonotonicTime,
) -> Answers {
  Queue<Text>.new(buildings.size).with_handle(with_layout => {
    (layouts, results) = tasks.all(
      () => ask_for_layouts(layout_registry, buildings, with_layout, deadline),
      () => {
        repairs_desk = results_desk else return Map<Text, Answer<List<RawJson>>>()
        turns.ask_each(with_layout, buildings.size, building => {
          repairs_desk.results(building, deadline - Clock.monotonic())
        })
      },
    )

    Answers { layouts, results }
  })
}

// Puts each building whose layout comes in `with_layout`, and then closes it. Both queues have room
// for every building, so `try_put` always works.
fn ask_for_layouts(
  layout_registry: Registry,
  buildings: [Text],
  with_layout: concurrent fn(take queue.Request<Text>) -> queue.Response<Text>,
  deadline: MonotonicTime,
) -> Map<Text, Answer<Layout>> {
  answers = Queue<Text>.new(buildings.size).with_handle(waiting => {
    for building in buildings { _ = queue.try_put(waiting, building) }
    queue.close(waiting)
    turns.ask_each(waiting, buildings.size, building => {
      answer = layout_registry.layout(building, deadline - Clock.monotonic())
      if answer is :sent(_) { _ = queue.try_put(with_layout, building) }
      answer
    })
  })

  queue.close(with_layout)
  answers
}

// The survey is in the order of `buildings`, whatever order the answers came in.
fn read_answers(take answers: Answers, buildings: [Text], since: Moment) -> Survey {
  var survey = Survey {}
  for building in buildings {
    answer = answers.layouts.swap_remove(building) else :missing("it wasn't asked for")
    match take answer {
      :sent(layout) => survey.layouts[building] = layout
      :missing(reason) =>
        survey.warnings.push("no layout for {building}, so its requests aren't grouped: {reason}")
    }
  }

  now = Clock.now()
  for building, edit layout in survey.layouts {
    match answers.results.get(building) else continue {
      :sent(records) => {
        reading = result_records.read_all(records, layout, since, now)
        layout.results = Results.of(reading.results)
        survey.warnings.append(reading.warnings)
      }
      :missing(reason) =>
        survey.warnings.push("no results for {building}, so it's planned without them: {reason}")
    }
  }

  survey
}
