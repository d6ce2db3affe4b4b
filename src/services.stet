// How either service is called, and for how long.
import backoff
import error
import json { Json }
import system
import tasks
import web

// Between tries at a busy service, unless it asks for longer.
const first_pause: Duration = 100ms
const longest_pause: Duration = 2s

// What a service had for one building, or why there's nothing, in words for a warning.
pub type Answer<T> = sent(T) | missing(Text)

// The client is private, since it has no time limit of its own.
pub type Service { name: Text, api: web.Client }

pub fn Service.new(name: Str, site: web.Site, auth: web.Auth?) -> Service {
  // The client only retries a connection that failed. `get` deals with a busy service.
  retry = web.Retry { max_attempts: 3, statuses: [] }
  Service { name, api: web.Client { site, auth, timeout: forever, retry } }
}

// Keeps asking a busy service, but gives up after `patience`.
pub fn Service.get<T: Json + Owned + Copy>(self, path: Url, patience: Duration) -> T {
  // It never makes up a reply.
  claim if succeeds {
    last web.Client.get_json<T> returned reply and identical(reply, result)
  }

  tasks.limit_waits(patience, () => {
    var pauses = backoff.Backoff.new(first_delay: first_pause, max_delay: longest_pause)
    loop {
      return @api.get_json<T>(path) catch e {
        if tasks.is_canceled() {
          fail error.other("{system.unquoted_line(@name)} took too long")
        }

        pause = pause_after(e, pauses.next_delay(), tasks.deadline_left()) else fail e
        if tasks.sleep(pause) is not :woke { fail e }
        continue
      }
    }
  })
}

// Returns none if there's to be no other try. Pauses shorten as the time runs out, so that a
// service which recovers near the end is still asked.
fn pause_after(failure: error.Error, usual: Duration, time_left: Duration) -> Duration? {
  claim if result is some(pause) { failure.wait() <= pause < time_left }

  if failure.code is not "429" | "502" | "503" | "504" { return none }
  if time_left <= max(failure.wait(), first_pause) { return none }
  max(failure.wait(), min(usual, time_left / 2))
}
