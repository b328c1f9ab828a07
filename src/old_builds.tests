// Databases as older builds left them, for the tests that upgrade one. A row has to be saved in the
// transaction of its turn, so each of these is one block that takes its own.
import sql
import server/db
import server/test_db
import ./main

// The database has had just `steps` of the migrations when it's given `rows`.
pub fn with_old_database(steps: [db.Step], rows: [Sql], scene: fn()) {
  test_db.run(main.main, steps, inserts: rows, scene)
}

// The people, roles and shift of `scene.staffed_office`. Here `now()` is an hour before the scene.
pub const old_office: Sql = """
  do $$ begin
    insert into person values ('olga', 'officer', 'o'),
      ('bo', 'approver', 'b'), ('eve', 'approver', 'e'), ('fay', 'approver', 'f'),
      ('ann', 'engineer', 'a'), ('cy', 'engineer', 'c'), ('di', 'engineer', 'd');
    insert into role values ('dba', 480), ('logs', 480);
    update clock set at = now();
    insert into shift (name, starts_at, added_by) values ('day', now(), 'olga');
  end $$
  """

// Bo approves Ann's request 1 as the scene begins, so she holds grant 1 for four hours.
pub const old_grant: Sql = """
  do $$ begin
    update clock set at = now() + interval '1 hour';
    insert into request
      (role, requester, recipient, minutes, reason, requested_at, state, closed_by, closed_at)
    select 'dba', 'ann', 'ann', 240, 'an outage', at, 'approved', 'bo', at from clock;
    insert into approval values (1, 1, 'bo', 'ann', 'ann');
    insert into role_grant
      (request_id, role, holder, depth, requested_by, approved_by, starts_at, expires_at)
    select 1, 'dba', 'ann', 0, 'ann', 'bo', at, at + interval '4 hours' from clock;
  end $$
  """

// A request for dba that's pending.
pub fn old_request(by: Str) -> Sql {
  """
    insert into request (role, requester, recipient, minutes, reason, requested_at)
    select 'dba', {by}, {by}, 480, 'an outage', at from clock
    """
}
