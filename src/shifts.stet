// Work shifts. Everyone shares one schedule, and a shift runs until the next one starts, so shifts
// never overlap or leave a gap. Only the future can be changed, so that an approval stays in the
// shift in which it was given.
import error
import json { Json }
import sql { Row }
import server/db { Page, Tx }
import server/http { Attempt, Created }
import server/owned
import server/row_ids { Id }
import server/verbs { Verbs }
import ./access { Shifts }
import ./callers { Account, Officer, Person }
import ./clock { GivenTime }
import ./queues

pub fn add_routes(edit router: http.Router<Account>) {
  queues.add_change(edit router, "POST /shifts", add_shift)
  router.read("GET /shifts", list_shifts)
  router.read("GET /shifts/current", show_current_shift)
  queues.add_change(edit router, "DELETE /shifts/:id", cancel_shift)
}

type Title = Text where 1 <= it.char_count() <= 100

// With no `starts_at`, the shift starts now.
data NewShift is Json { name: Title, starts_at: GivenTime? = none }
pub data Shift is Json, Row { id: Id<Shifts>, name: Text, starts_at: Moment, added_by: Text }

fn add_shift(officer: Officer, edit tx: Tx, new: NewShift) -> Attempt<Created<Shift>> {
  clock.change(edit tx, officer.person, (same, turn) => {
    starts_at = new.starts_at else turn.now
    if starts_at < turn.now {
      fail clock.too_late("that time has passed", code: "in_the_past")
    }

    added = same.execute_one<Shift>("""
      insert into {access.shifts_to_manage(officer, turn)} (name, starts_at, added_by)
      values ({new.name}, {starts_at}, {officer.person.name})
      on conflict (starts_at) do nothing returning *
      """)
    Created(added else fail error.conflict("another shift starts then", code: "start_taken"))
  })
}

fn list_shifts(person: Person, paging: owned.Wanted<100>) -> Page<Shift> {
  db.page<Shift>(access.shifts(person), "starts_at desc", paging.page())
}

// There's none before the first shift has started.
pub fn shift_at(edit tx: Tx, person: Person, moment: Moment) -> Shift? {
  tx.one<Shift>("""
    select * from {access.shifts(person)} where starts_at <= {moment}
    order by starts_at desc limit 1
    """)
}

fn show_current_shift(person: Person) -> Shift {
  error.found(clock.read((tx, now) => shift_at(edit tx, person, now.at)))
}

fn cancel_shift(officer: Officer, edit tx: Tx, id: Int) -> Attempt<()> {
  clock.change(edit tx, officer.person, (same, turn) => {
    shifts = access.shifts_to_manage(officer, turn)
    shift = error.found(same.find<Shift>(shifts, id))
    if shift.starts_at <= turn.now {
      fail clock.too_late("that shift has started", code: "shift_started")
    }

    same.delete(shifts, shift)
  })
}
