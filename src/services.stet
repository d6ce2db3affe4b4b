// How either service is called, and for how long.
import backoff
import error
import json { Json }
import queue
import system
import tasks
import web

// Calls take turns, since a small server drops connections that all come at once. A slow call goes
// on after its turn, so it holds up no other. README.md gives these numbers.
const max_turns_at_once = 8
const longest_turn: Duration = 100ms
const max_calls_at_once = 64

// Between tries at a busy service, unless it asks for longer.
const first_pause: Duration = 100ms
const longest_pause: Duration = 2s

// The client is private, since it has no time limit of its own.
pub type Service { name: Text, api: web.Client }

pub fn Service.new(name: Str, site: web.Site, auth: web.Auth?) -> Service {
  // The client only retries a connection that failed. `get` deals with a busy service.
  retry = web.Retry { max_attempts: 3, statuses: [] }
  Service { name, api: web.Client { site, auth, timeout: forever, retry } }
}

// Keeps asking a busy service, but gives up after `patience`.
pub fn Service.get<T: Json + Owned + Copy>(self, path: Url, patience: Duration) -> T {
  // It never makes up a reply.
  claim if succeeds {
    last web.Client.get_json<T> returned reply and identical(reply, result)
  }

  tasks.limit_waits(patience, () => {
    var pauses = backoff.Backoff.new(first_delay: first_pause, max_delay: longest_pause)
    loop {
      return @api.get_json<T>(path) catch e {
        if tasks.is_canceled() {
          fail error.other("{system.unquoted_line(@name)} took too long")
        }

        pause = pause_after(e, pauses.next_delay(), tasks.deadline_left()) else fail e
        if tasks.sleep(pause) is not :woke { fail e }
        continue
      }
    }
  })
}

// Returns none if there's to be no other try. Pauses shorten as the time runs out, so that a
// service which recovers near the end is still asked.
fn pause_after(failure: error.Error, usual: Duration, time_left: Duration) -> Duration? {
  claim if result is some(pause) { failure.wait() <= pause < time_left }

  if failure.code is not "429" | "502" | "503" | "504" { return none }
  if time_left <= max(failure.wait(), first_pause) { return none }
  max(failure.wait(), min(usual, time_left / 2))
}

// Asks about each building that `next` gives for the numbers below `count`, and returns the answers
// in that order.
pub fn ask_in_turn<T: Owned + Copy>(
  count: Size,
  next: concurrent fn(Int) -> Text?,
  ask: concurrent fn(Text) -> T,
) -> Map<Text, T> {
  answers = queue.Queue<Int>.new(max_turns_at_once).with_handle(turns => {
    tasks.map_index(count, max_tasks: max_calls_at_once, at => {
      building = try next(at)
      _ = queue.put(turns, at)  // This waits for room.
      some(
        tasks.cancel_when(
          () => (building, ask(building)),
          () => {
            _ = tasks.sleep(longest_turn)
            _ = queue.try_pop(turns)
            _ = tasks.sleep(forever)  // Ending would cancel the call.
          },
        )
      )
    })
  })

  Map.of_pairs(answers.filter_map(answer => answer))
}
