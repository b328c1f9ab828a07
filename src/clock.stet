// The broker's time, and the order of its changes.
//
// Each change that a person makes, and each lock-out, first takes a turn, which locks the one row
// of `clock` until it commits. So those changes happen one at a time across all copies of the
// server, each sees all that came before it, and their times are in the same order. People make
// these changes by hand, so one lock is plenty.
//
// Nobody is told anything by a time that hasn't been saved in that row. So what has been seen to
// end stays ended, even if the database's clock is then set back.

import error
import serving
import sql
import server/db { Tx }
import server/http { Attempt }
import server/marks
import server/row
import server/tables
import ./access
import ./callers { Operator, Person }
import ./queues

// A time that a caller gives. Replies are in RFC 3339, which has no other years.
pub type GivenTime = Moment
  where -62_167_219_200_000_000 <= it.micros() < 253_402_300_800_000_000,
    "must be in the years 0 to 9999, in UTC"

type LastTurn {}
LastTurn is tables.Shared { name = "clock" }

// The broker's time. If the database's clock has been set back, `at` all but stands still until
// that catches up, so no grant runs out. While it's over a minute behind, nobody holds a role.
pub check Present { pub at: Moment, pub is_set_back: Bool }

data Times is sql.Row { at: Moment, database_time: Moment }

fn Times.present(self) -> Present { Present { at: @at, is_set_back: @at - @database_time > 1m } }

pub fn set_back() -> error.Error {
  error.unavailable("the database's clock has been set back", code: "clock_set_back")
}

// Shows that this transaction has the lock. `now` is later than that of every earlier turn.
pub check Turn { pub now: Moment, pub is_set_back: Bool }

pub fn Turn.present(self) -> Present { Present { at: @now, is_set_back: @is_set_back } }

// This relies on read committed, where a later statement sees what was saved during the wait.
fn take_turn(edit tx: Tx) -> Turn {
  // Postgres reads `clock_timestamp()` again after a wait, whereas `now()` would be from before it.
  times = row.required(tx.execute_one<Times>("""
    update {LastTurn.rows()} set at = greatest(at + interval '1 microsecond', clock_timestamp())
    returning at, clock_timestamp() as database_time
    """))
  Turn { now: times.at, is_set_back: times.present().is_set_back }
}

// A refusal that tells the caller that some moment has passed, such as a grant's end.
pub type TooLate { refusal: error.Error }

pub fn too_late(take why: error.Sentence, code: error.Sentence) -> TooLate {
  TooLate { refusal: error.conflict(why, code: code) }
}

// Makes a change in its turn. Call this before reading anything that the change depends on.
// If `make` is too late, its writes are undone but the turn is saved, so the refusal stays true.
pub fn change<R: Owned>(
  edit tx: Tx,
  by: Person,
  make: pure fn(edit Tx, Turn) -> R fails error.Error | TooLate allowing marks.InTx,
) -> Attempt<R> {
  turn = take_turn(edit tx)
  callers.hold_token(edit tx, by)  // They may have been locked out during the wait.
  made = tx.savepoint(same => make(edit same, turn)) catch TooLate(late) {
    return :refused(late.refusal)
  }

  :passed(made)
}

// Call this before locking a person's row. `change` takes those two locks in the same order.
pub fn operator_turn(edit tx: Tx, _: Operator) -> Turn { take_turn(edit tx) }

data Saved is sql.Row { times: Times, has_fallen_due: Bool }

// The time of the last turn that was saved, and whether anything has fallen due since. Time alone
// changes an answer only when a grant expires or a shift starts.
fn saved(edit tx: Tx) -> Saved {
  row.required(tx.one<Saved>("""
    select at, clock_timestamp() as database_time, coalesce(
      clock_timestamp() >= least(
        (select min(expires_at) from {access.grants_for_clock()} where expires_at > clock.at),
        (select min(starts_at) from {access.shifts_for_clock()} where starts_at > clock.at)),
      false) as has_fallen_due
    from {LastTurn.rows()}
    """))
}

// A read's work. It's given a snapshot, and the time of the last turn in that.
type Look<R: Any> = readonly fn(edit Tx, Present) -> R fails error.Error allowing serving.Reads

// Reads the present. The last turn's time is as good as that until a grant expires or a shift
// starts, and only then is a turn taken first. So most reads save nothing and wait for nobody.
pub fn read<R: Owned>(look: Look<R>) -> R { read_settled(Moment.epoch(), look) }

// Like `read`, but it also takes a turn if the last was before `moment`, or if that's none. That
// waits for any change that's being saved, and dates every other one later. So nothing can change
// any more about a moment up to the time that `look` is given.
pub fn read_settled<R: Owned>(moment: Moment?, look: Look<R>) -> R {
  if moment is some(wanted) {
    answer: R? = db.snapshot(tx => {
      last = saved(edit tx)
      if last.has_fallen_due or last.times.at < wanted { return none }
      some(look(edit tx, last.times.present()))
    })

    if take answer is some(found) { return found }
  }

  // A turn with no change in it is harmless, however often a read sets it off.
  _ = queues.run_in(
    :reads,
    () => db.beside_the_request(() => db.transaction(tx => take_turn(edit tx))),
  )
  db.snapshot(tx => {
    last = saved(edit tx)
    look(edit tx, last.times.present())
  })
}
