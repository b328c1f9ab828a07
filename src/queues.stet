// Where calls queue for a turn (see clock.stet). Only a few are in the database at once, where each
// holds a connection. The rest are queued here, so that they hold up no call that needs no turn.
import error
import json
import type_parts
import server/db { Tx }
import server/http { Input }
import server/marks
import server/repeats
import server/row_ids { Searchable }
import server/slots
import server/verbs { Caller, Outcome }
import ./callers { Account }

// Reads have a queue of their own, so that they aren't behind every change.
pub type Queue = changes | reads

// One can have the turn while the next is ready for it.
const connections_per_queue = 2

// Runs `transaction` once it's at the front of the queue, unless its request runs out of time.
pub fn run_in<R, E>(queue: Queue, transaction: fn() -> R fails E) -> R fails E | error.Error {
  from transaction

  slots.run_when_free(queue.name, () => connections_per_queue, forever, transaction)
    else fail error.unavailable("too many calls are waiting for their turn")
}

// Like `router.change`, for a handler that takes a turn. `time_limit` includes its time in the
// queue.
pub fn add_change<W: Caller<Account>, A: record of Input, O: Searchable + Outcome of db.Recorded>(
  edit router: http.Router<Account>,
  route: Route<W, A>,
  handler: pure fn(W, edit Tx, ..A) -> O fails error.Error | json.Error allowing marks.InTx,
  time_limit: http.TimeLimit = 30s,
  key: repeats.Use = :optional,
) {
  from handler

  // With a time limit of its own, a request also takes none of the slots that others run in.
  use = router.use_of_keys<O>(key)
  router.with(http.Options { time_limit }, group => group.writes(route.planned, call => {
    sent_key = repeats.key_sent(call, use)
    run_in(:changes, () => {
      verbs.change_once<http.Router<Account>, W, A, O>(call, sent_key, use, (caller, tx) => {
        handler(caller, edit tx, ..call.inputs<A>())
      })
    })
  }))
}

// A method and a path, as in "POST /requests". It's checked against its handler's inputs.
pub type Route<W: Caller<Account>, A> { planned: read http.Planned<http.Writes, W.By> }

pub Route<W: Caller<Account>, A: record of Input> is FromLiteral<()> {
  fn plan(pieces: [Str], _known: [type_parts.Nothing?]) -> http.Planned<http.Writes, W.By>
      fails type_parts.Refused {
    http.plan<http.Writes, Account, W.By>(
      pieces[0],
      W.checks,
      http.taken_by<A>,
      http.taken_by<W.Given>,
      W.role,
    )
  }

  fn fill(plan: http.Planned<http.Writes, W.By>, .._holes: ()) -> Route<W, A> {
    Route { planned: plan }
  }
}
