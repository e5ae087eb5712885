// Calls that come at the same moment.
import tasks
import server/scenarios { Call, Reply }

// Sends them all together, and returns their replies in the order of `calls`. The test is run again
// for each order in which the server is made to take them. The shorter a scene is, the more orders
// are tried, so a race between one or two people may do without `new_scene`.
pub fn at_once(calls: [Call]) -> List<Reply> {
  simulate(only: [], () => tasks.map_index(calls.size, i => calls[i].send()))
}
