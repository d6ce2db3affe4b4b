// Makes the calls to one service take turns, since a small server drops connections that all come
// at once. A slow call goes on after its turn, so it holds up no other.
import queue { Queue }
import tasks

// README.md gives these numbers.
const max_turns_at_once = 8
const longest_turn: Duration = 100ms
const max_calls_at_once = 64

// A queue of these counts the turns that are taken, and is full when they all are.
data Turn {}

// Asks about each building in this queue until it's closed, and returns the answers by building.
// The queue may bring up to `max_count` of them.
pub fn ask_each<T: Owned + Copy>(
  buildings: concurrent fn(take queue.Request<Text>) -> queue.Response<Text>,
  max_count: Size,
  ask: concurrent fn(Text) -> T,
) -> Map<Text, T> {
  answers = Queue<Turn>.new(max_turns_at_once).with_handle(taken => {
    // Each task takes one building. Those that are left over end when the queue closes.
    tasks.map_index(max_count, max_tasks: max_calls_at_once, _ => {
      :ok(building) = queue.pop(buildings) else return none
      some((building, in_turn(taken, () => ask(building))))
    })
  })

  Map.of_pairs(answers.filter_map(answer => answer))
}

// Waits for a turn, and holds it until the call ends or has had `longest_turn`.
fn in_turn<T: Owned>(
  taken: concurrent fn(take queue.Request<Turn>) -> queue.Response<Turn>,
  call: fn() -> T,
) -> T {
  _ = queue.put(taken, Turn {})

  // The second task is a timer for the turn. Whichever of the two ends first cancels the other, so
  // a quick call cuts the timer short, and the timer has to outlast a slow call.
  tasks.cancel_when(call, () => {
    _ = tasks.sleep(longest_turn)
    _ = queue.try_pop(taken)
    _ = tasks.sleep(forever)
  })
}
