// The broker's time, and the order of its changes.
//
// Each change to shifts, requests and grants first takes a turn, which locks the one row of `clock`
// until it commits. So those changes happen one at a time across all copies of the server, each
// sees all that came before it, and their times are in the same order. People make these changes
// by hand, so one lock is plenty.

import sql
import server/db { Tx }
import server/row
import server/tables

type LastTurn {}
LastTurn is tables.Shared { name = "clock" }

// Shows that this transaction has the lock. `now` is later than that of every earlier turn.
// If the database's clock has been set back, `now` all but stands still until that catches up.
pub check Turn { pub now: Moment, pub ahead_of_database: Duration }

data Times is sql.Row { at: Moment, database_time: Moment }

// Call this before reading anything that the change depends on. It relies on read committed, where
// a later statement sees what was saved during the wait.
pub fn take_turn(edit tx: Tx) -> Turn {
  // Postgres reads `clock_timestamp()` again after a wait, whereas `now()` would be from before it.
  times = row.required(tx.execute_one<Times>("""
    update {LastTurn.rows()} set at = greatest(at + interval '1 microsecond', clock_timestamp())
    returning at, clock_timestamp() as database_time
    """))
  Turn { now: times.at, ahead_of_database: times.at - times.database_time }
}

// The time for a read. It's never before a saved change, even if the database's clock is set back.
pub fn now(edit tx: Tx) -> Moment {
  row.required(tx.one<Moment>("select greatest(at, clock_timestamp()) from {LastTurn.rows()}"))
}
