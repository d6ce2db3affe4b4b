// How either service is called, and for how long.
import error
import json { Json }
import queue
import system
import tasks
import web

// Calls take turns, since a small server drops connections that all come at once. A slow call goes
// on after its turn, so it holds up no other. README.md gives these numbers.
const max_turns_at_once = 8
const longest_turn: Duration = 100ms
const max_calls_at_once = 64

// The client is private, since it has no time limit of its own.
pub type Service { name: Text, api: web.Client }

pub fn Service.new(name: Str, site: web.Site, auth: web.Auth?) -> Service {
  retry = web.Retry { max_attempts: 3 }
  Service { name, api: web.Client { site, auth, timeout: forever, retry } }
}

pub fn Service.get<T: Json + Owned + Copy>(self, path: Url, patience: Duration) -> T {
  // It never makes up a reply.
  claim if succeeds {
    last web.Client.get_json<T> returned reply and identical(reply, result)
  }

  tasks.limit_waits(patience, () => @api.get_json<T>(path) catch e {
    fail if tasks.is_canceled() {
      error.other("{system.unquoted_line(@name)} took too long")
    } else {
      e
    }
  })
}

// Asks about each building that `next` gives for the numbers below `count`, and returns the answers
// in that order.
pub fn ask_in_turn<T: Owned + Copy>(
  count: Size,
  next: concurrent fn(Int) -> Text?,
  ask: concurrent fn(Text) -> T,
) -> Map<Text, T> {
  answers = queue.Queue<Int>.new(max_turns_at_once).with_handle(turns => {
    tasks.map_index(count, max_tasks: max_calls_at_once, at => {
      building = try next(at)
      _ = queue.put(turns, at)  // This waits for room.
      some(
        tasks.cancel_when(
          () => (building, ask(building)),
          () => {
            _ = tasks.sleep(longest_turn)
            _ = queue.try_pop(turns)
            _ = tasks.sleep(forever)  // Ending would cancel the call.
          },
        )
      )
    })
  })

  Map.of_pairs(answers.filter_map(answer => answer))
}
