import tasks
import server/scenarios { Call, Reply }

// Sends the requests at once, over many runs that order them differently. After each run, `check`
// is given the replies, in the order that the requests are listed.
pub fn race(requests: [Call], check: fn([Reply])) {
  simulate(only: [], () => check(tasks.map_index(requests.size, i => requests[i].send())))
}
