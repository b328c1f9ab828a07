// The tables, and the rules that the database itself keeps about their rows.
//
// ## The rules in force
// These are all of today's rules, triggers and named constraints, and a test compares this list
// with a real database. Search for a name to find its SQL. The unnamed keys and checks are in each
// table's `create` step, where a comment names any that's gone.
//
// On `person`:
// - person_is_kept: None is deleted.
// - person_keeps_name_and_kind: Neither is changed.
// - lock_out_is_dated: Removing a token sets locked_out_at, and nothing else does.
// - replacement_is_dated: Replacing a token sets token_replaced_at, and nothing else does.
//
// On `role`:
// - role_is_kept: None is deleted.
// - role_is_final: None is changed.
//
// On `clock`:
// - clock_is_kept: Its one row isn't deleted.
// - clock_only_moves_forward: Each update makes its time later.
//
// On `shift`:
// - shift_is_not_backdated: It starts no earlier than the turn that adds it.
// - shift_is_final: None is changed.
// - started_shift_is_kept: One is deleted only in a turn before its start.
//
// On `policy`:
// - policy_is_kept: None is deleted.
// - policy_is_final: None is changed.
// - policy_is_set_in_its_turn: It's dated by the turn that saves it.
// - policy_leaves_only_eligible_holders: Nobody who isn't eligible still holds the role.
//
// On `request`:
// - request_is_kept: None is deleted.
// - request_is_closed_once: The only change is to close one that's pending.
// - request_is_within_role_limit: It asks for no more minutes than its role allows.
// - request_names_its_closer: That's a person, or the operator if it was withdrawn.
// - only_a_holder_passes_on: An offer comes from its grant's holder, and is for the same role.
//
// On `approval`:
// - approval_is_kept: None is deleted.
// - approval_is_final: None is changed.
// - approval_is_given_in_its_turn: It's dated by the turn that saves it.
// - approval_is_in_running_shift: It's saved under the shift that's running then.
// - approval_closes_no_circle: A shift's approvals form no circle.
// - approval_waits_or_makes_its_grant: It comes with its grant, or its request needs several.
// - approver_is_a_peer: Its giver is neither the requester nor the recipient.
// - approver_approves_an_engineer: Its giver is an approver, and its recipient isn't an officer.
// - approver_is_among_the_roles: The role's newest policy allows its giver.
//
// On `role_grant`:
// - grant_is_kept: None is deleted.
// - grant_is_what_was_approved: It matches its request and its last approval, and lasts no longer.
// - grant_starts_in_its_turn: It's dated by the turn that saves it.
// - grant_is_under_newest_policy: It names its role's newest policy, if there is one.
// - grant_has_enough_approvers: It has enough different approvers, and no approval had lapsed.
// - grant_rests_on_no_replaced_token: No approver's token was replaced after they approved.
// - grant_goes_to_someone_eligible: The role's newest policy allows its holder.
// - grant_goes_to_nobody_locked_out: Its holder has a token.
// - grant_only_ends_sooner: Its parties, role and start are fixed, and a revoked one isn't changed.
// - grant_keeps_its_policy: That isn't changed.
// - grant_keeps_its_approvers: Those aren't changed.
// - grant_is_shortened_in_its_turn: A person brings its expiry forward, and not into the past.
// - grant_is_revoked_in_its_turn: A revocation is dated by the turn that saves it.
// - grant_names_its_revoker: That's a person or the operator.
// - child_ends_within_parent: A child starts after its parent, and ends no later.

import server/db
import server/db_rules
import server/idempotency_sql

pub type Migrations {}

// At startup the server runs any of these that it hasn't run before. To change a table, add a step
// at the end, and never edit one that has run. So a step that's marked "Dropped" still runs, but a
// later one undoes it.
//
// Many of the later checks are plain triggers. Unless a comment says otherwise, that's because a
// rule from db_rules would slow each update of a request or a grant, and so a large lock-out.
pub Migrations is db.Schema { steps = before_token_lapses + token_steps }

// The steps are grouped by the feature that they came with. These are the databases that older
// builds left, which the tests upgrade.
pub const before_lock_outs: List<db.Step> = first_steps
pub const before_policies: List<db.Step> = before_lock_outs + lock_out_steps
pub const before_shortening: List<db.Step> = before_policies + policy_steps
pub const before_token_lapses: List<db.Step> = before_shortening + shortening_steps

const first_steps: List<db.Step> = [
  db.app_id("04edcb94fd74b57c"),
  idempotency_sql.create_table,
  db.step(
    "create_person",
    """
      create table person (
        name text primary key,
        kind text not null check (kind in ('engineer', 'approver', 'officer')),
        token_hash bytea unique)
      """,
  ),
  db.step(
    "create_role",
    """
      create table role (
        name text primary key,
        max_minutes integer not null check (max_minutes > 0))
      """,
  ),
  db.step(
    "create_clock",
    """
      create table clock (
        is_the_row boolean primary key default true check (is_the_row),
        at timestamptz not null);
      insert into clock (at) values ('epoch')
      """,
  ),
  db.step(
    "create_shift",
    """
      create table shift (
        id bigserial primary key,
        name text not null,
        starts_at timestamptz not null unique,
        added_by text not null references person)
      """,
  ),

  // The foreign key on `closed_by` is gone. `request_names_its_closer` has its job.
  db.step(
    "create_request",
    """
      create table request (
        id bigserial primary key,
        role text not null references role,
        requester text not null references person,
        recipient text not null references person,
        parent_id bigint,
        minutes integer not null check (minutes > 0),
        reason text not null,
        requested_at timestamptz not null,
        state text not null default 'pending'
          check (state in ('pending', 'approved', 'refused', 'withdrawn')),
        closed_by text references person,
        closed_at timestamptz,
        check ((parent_id is null) = (recipient = requester)),
        check (num_nulls(closed_by, closed_at) = case state when 'pending' then 2 else 0 end));
      create index request_by_requester on request (requester, id);
      create index request_by_recipient on request (recipient, id);
      create index request_by_state on request (state, id)
      """,
  ),
  db_rules.on_delete("request_is_kept", "request", "false"),
  db_rules.on_update(
    "request_is_closed_once",
    "request",
    """
      old.state = 'pending'
        and (new.id, new.role, new.requester, new.recipient, new.minutes, new.requested_at)
          = (old.id, old.role, old.requester, old.recipient, old.minutes, old.requested_at)
        and new.reason = old.reason and new.parent_id is not distinct from old.parent_id
      """,
  ),

  // The primary key is gone, since a request may have several approvals, and so is the index.
  db.step(
    "create_approval",
    """
      create table approval (
        request_id bigint primary key references request,
        shift_id bigint not null references shift,
        approver text not null references person,
        requester text not null references person,
        recipient text not null references person,
        constraint approver_is_a_peer check (approver not in (requester, recipient)));
      create index approval_by_shift on approval (shift_id)
      """,
  ),
  db_rules.on_delete("approval_is_kept", "approval", "false"),
  db_rules.on_update("approval_is_final", "approval", "false"),

  // The foreign key on `revoked_by` is gone, and `grant_names_its_revoker` has its job. The one
  // on `request_id` refers to `request` today.
  db.step(
    "create_grant",
    """
      create table role_grant (
        id bigserial primary key,
        request_id bigint not null unique references approval,
        role text not null references role,
        holder text not null references person,
        parent_id bigint references role_grant,
        depth integer not null,
        requested_by text not null references person,
        approved_by text not null references person,
        starts_at timestamptz not null,
        expires_at timestamptz not null check (expires_at > starts_at),
        revoked_at timestamptz check (revoked_at > starts_at and revoked_at < expires_at),
        revoked_by text references person,
        revoked_with bigint references role_grant,
        ends_at timestamptz not null generated always as (coalesce(revoked_at, expires_at)) stored,
        check (num_nulls(revoked_at, revoked_by, revoked_with) in (0, 3)),
        unique (id, role, holder));
      create index grant_by_holder on role_grant (holder, id);
      create index grant_by_requester on role_grant (requested_by, id);
      create index grant_by_parent on role_grant (parent_id);
      alter table request add constraint only_a_holder_passes_on
        foreign key (parent_id, role, requester) references role_grant (id, role, holder)
      """,
  ),
  db_rules.on_insert(
    "grant_is_what_was_approved",
    "role_grant",
    """
      exists (
        select 1 from request join approval on approval.request_id = request.id
        where request.id = new.request_id and request.state = 'approved'
          and (request.role, request.requester, request.recipient)
            = (new.role, new.requested_by, new.holder)
          and (request.closed_by, request.closed_at) = (new.approved_by, new.starts_at)
          and request.parent_id is not distinct from new.parent_id
          and (approval.approver, approval.requester, approval.recipient)
            = (new.approved_by, new.requested_by, new.holder)
          and new.expires_at <= new.starts_at + request.minutes * interval '1 minute')
      """,
  ),
  db_rules.on_delete("grant_is_kept", "role_grant", "false"),

  // Dropped. `grant_only_ends_sooner` replaces it.
  db_rules.on_update(
    "grant_is_only_revoked_once",
    "role_grant",
    """
      old.revoked_at is null
        and (new.id, new.request_id, new.role, new.holder, new.requested_by, new.approved_by)
          = (old.id, old.request_id, old.role, old.holder, old.requested_by, old.approved_by)
        and (new.depth, new.starts_at, new.expires_at) = (old.depth, old.starts_at, old.expires_at)
        and new.parent_id is not distinct from old.parent_id
      """,
  ),

  // Dropped. `child_ends_within_parent` replaces it.
  db_rules.always(
    "child_is_within_parent",
    "role_grant",
    """
      parent_id is null or exists (
        select 1 from role_grant parent
        where parent.id = role_grant.parent_id and parent.depth + 1 = role_grant.depth
          and parent.starts_at < role_grant.starts_at
          and role_grant.expires_at <= parent.expires_at and role_grant.ends_at <= parent.ends_at)
      """,
  ),

  db.step(
    "index_grant_by_time",
    "create index grant_by_time on role_grant using gist (tstzrange(starts_at, ends_at))",
  ),
  db.step(
    "index_approval_by_approver",
    """
      create index approval_by_approver on approval (shift_id, approver);
      drop index approval_by_shift
      """,
  ),

  // This searches the saved rows, so it holds even if `decision.decide` is handed the wrong ones.
  // The `distinct` has each person looked up by the index, and not by a pass over the shift.
  db_rules.on_insert(
    "approval_closes_no_circle",
    "approval",
    """
      not exists (
        with recursive reached (person) as (
          values (new.requester), (new.recipient)
          union
          select gainer.person from reached, lateral (
            select distinct unnest(array[given.requester, given.recipient]) as person
            from approval given
            where given.shift_id = new.shift_id and given.approver = reached.person) gainer)
        select 1 from reached where reached.person = new.approver)
      """,
  ),
  db_rules.on_update("clock_only_moves_forward", "clock", "new.at > old.at"),
  db_rules.on_delete("clock_is_kept", "clock", "false"),

  // Nothing is dated before the turn that saves it (see clock.stet). `time_of_turn` is null
  // unless this transaction wrote the clock's row, outside any savepoint. A rule from db_rules
  // can't ask which transaction it's in, so these are plain triggers.
  db.step(
    "date_changes_by_their_turn",
    """
      create function time_of_turn() returns timestamptz language plpgsql as $$ begin
        return (select at from clock where xmin = pg_current_xact_id()::xid);
      end $$;
      create function refuse_write() returns trigger language plpgsql as $$ begin
        raise integrity_constraint_violation using constraint = tg_name;
      end $$;
      create trigger grant_starts_in_its_turn after insert on role_grant for each row
        when ((new.starts_at = time_of_turn()) is not true) execute function refuse_write();
      create trigger grant_is_revoked_in_its_turn after update on role_grant for each row
        when (new.revoked_at is not null and (new.revoked_at = time_of_turn()) is not true)
        execute function refuse_write();
      create trigger shift_is_not_backdated after insert on shift for each row
        when ((new.starts_at >= time_of_turn()) is not true) execute function refuse_write();
      create trigger started_shift_is_kept after delete on shift for each row
        when ((old.starts_at > time_of_turn()) is not true) execute function refuse_write()
      """,
  ),
  db_rules.on_update("shift_is_final", "shift", "false"),

  // Dropped. `approval_is_in_running_shift` replaces it.
  db_rules.on_insert(
    "approval_is_in_its_shift",
    "approval",
    """
      new.shift_id = (
        select shift.id from shift
        where shift.starts_at <= (
          select made.starts_at from role_grant made where made.request_id = new.request_id)
        order by shift.starts_at desc limit 1)
      """,
  ),

  db_rules.on_update(
    "person_keeps_name_and_kind",
    "person",
    "(new.name, new.kind) = (old.name, old.kind)",
  ),
  db_rules.on_delete("person_is_kept", "person", "false"),
  db_rules.on_update("role_is_final", "role", "false"),
  db_rules.on_delete("role_is_kept", "role", "false"),
  db_rules.on_insert(
    "approver_approves_an_engineer",
    "approval",
    """
      (select kind from person where person.name = new.approver) = 'approver'
        and (select kind from person where person.name = new.recipient) <> 'officer'
      """,
  ),
  db_rules.on_insert(
    "request_is_within_role_limit",
    "request",
    "new.minutes <= (select max_minutes from role where role.name = new.role)",
  ),
  db.step(
    "index_grant_by_expiry",
    "create index concurrently if not exists grant_by_expiry on role_grant (expires_at)",
  ),
]

const lock_out_steps: List<db.Step> = [
  // A lock-out is made by "(operator)", who isn't a person, so a trigger replaces each of these
  // foreign keys. A rule from db_rules would cost a lock-out more for each row that it ends.
  db.step(
    "let_operator_withdraw",
    """
      create function is_person(text) returns boolean language plpgsql as $$ begin
        return exists (select 1 from person where name = $1);
      end $$;
      create trigger request_names_its_closer after insert or update on request for each row
        when (new.closed_by is not null
          and (new.closed_by, new.state) <> ('(operator)', 'withdrawn')
          and not is_person(new.closed_by))
        execute function refuse_write();
      alter table request drop constraint request_closed_by_fkey
      """,
  ),
  db.step(
    "let_operator_revoke",
    """
      create trigger grant_names_its_revoker after insert or update on role_grant for each row
        when (new.revoked_by is not null and new.revoked_by <> '(operator)'
          and not is_person(new.revoked_by))
        execute function refuse_write();
      alter table role_grant drop constraint role_grant_revoked_by_fkey
      """,
  ),

  // Dropped. The step `check_holder_token` replaces it with a trigger of the same name.
  db_rules.on_insert(
    "grant_goes_to_nobody_locked_out",
    "role_grant",
    "(select token_hash from person where person.name = new.holder) is not null",
  ),
]

const policy_steps: List<db.Step> = [
  // An older build would ignore policies, so it must not start.
  db.step(
    "create_policy",
    """
      create table policy (
        id bigserial primary key,
        role text not null references role,
        eligible text[],
        approvers text[],
        approvals_needed integer not null check (approvals_needed between 1 and 3),
        set_by text not null references person,
        set_at timestamptz not null);
      create index policy_by_role on policy (role, id);
      create trigger policy_is_set_in_its_turn after insert on policy for each row
        when ((new.set_at = time_of_turn()) is not true) execute function refuse_write()
      """,
  ).block_rollback(),
  db_rules.on_update("policy_is_final", "policy", "false"),
  db_rules.on_delete("policy_is_kept", "policy", "false"),

  // Between them, the next two keep a role from anyone who isn't eligible for it.
  db_rules.on_insert(
    "grant_goes_to_someone_eligible",
    "role_grant",
    """
      coalesce(
        (select new.holder = any(eligible) from policy where policy.role = new.role
         order by policy.id desc limit 1),
        true)
      """,
  ),
  db_rules.on_insert(
    "policy_leaves_only_eligible_holders",
    "policy",
    """
      new.eligible is null or not exists (
        select 1 from role_grant held
        where held.role = new.role and held.ends_at > new.set_at
          and held.holder <> all(new.eligible))
      """,
  ),
  db.step(
    "add_grant_policy",
    "alter table role_grant add column policy_id bigint references policy",
  ),
  db_rules.on_insert(
    "grant_is_under_newest_policy",
    "role_grant",
    "new.policy_id is not distinct from (select max(id) from policy where policy.role = new.role)",
  ),
  db.step(
    "keep_grant_policy",
    """
      create trigger grant_keeps_its_policy after update on role_grant for each row
        when (new.policy_id is distinct from old.policy_id) execute function refuse_write()
      """,
  ),
  db.step(
    "check_role_approvers",
    """
      create function policy_of_request(bigint) returns policy language plpgsql as $$ begin
        return (
          select policy from policy where role = (select role from request where id = $1)
          order by id desc limit 1);
      end $$;
      create trigger approver_is_among_the_roles after insert on approval for each row
        when (new.approver <> all((policy_of_request(new.request_id)).approvers))
        execute function refuse_write()
      """,
  ),

  // Those who approved before `approved_by`, oldest first.
  db.step(
    "add_earlier_approvers",
    "alter table role_grant add column earlier_approvers text[] not null default array[]::text[]",
  ),
  db.step(
    "keep_grant_approvers",
    """
      create trigger grant_keeps_its_approvers after update on role_grant for each row
        when (new.earlier_approvers <> old.earlier_approvers) execute function refuse_write()
      """,
  ),

  // An approval from before this step has a null `at`, since none can be changed. The default
  // dates one from an older build that's still serving.
  db.step(
    "add_approval_time",
    """
      alter table approval add column at timestamptz;
      alter table approval alter column at set default time_of_turn();
      create trigger approval_is_given_in_its_turn after insert on approval for each row
        when ((new.at = time_of_turn()) is not true) execute function refuse_write()
      """,
  ),

  // A request may have several approvals. `grant_is_what_was_approved` ties its grant to the
  // last of them.
  db.step(
    "index_approval_by_request",
    "create unique index concurrently if not exists approval_by_request on approval (request_id, at)",
  ),
  db.step(
    "refer_grant_to_request",
    """
      alter table role_grant drop constraint role_grant_request_id_fkey,
        add constraint role_grant_request_id_fkey foreign key (request_id) references request
          not valid
      """,
  ),
  db.step(
    "validate_grant_request",
    "alter table role_grant validate constraint role_grant_request_id_fkey",
  ),
  db.step("allow_several_approvals", "alter table approval drop constraint approval_pkey"),
  db_rules.on_insert(
    "approval_is_in_running_shift",
    "approval",
    """
      new.shift_id = (
        select shift.id from shift where shift.starts_at <= new.at
        order by shift.starts_at desc limit 1)
      """,
  ),
  db.step(
    "check_waiting_approvals",
    """
      create function check_approval() returns trigger language plpgsql as $$ begin
        if not exists (
          select 1 from request
          where (request.id, request.requester, request.recipient)
              = (new.request_id, new.requester, new.recipient)
            and case request.state
              when 'pending' then (policy_of_request(request.id)).approvals_needed > 1
              else exists (
                select 1 from role_grant made
                where (made.request_id, made.approved_by, made.starts_at)
                  = (new.request_id, new.approver, new.at)) end)
        then
          raise integrity_constraint_violation using constraint = tg_name;
        end if;
        return null;
      end $$;
      create constraint trigger approval_waits_or_makes_its_grant after insert on approval
        deferrable initially deferred for each row execute function check_approval()
      """,
  ),
  db_rules.drop("approval_is_in_its_shift"),

  // A trigger keeps this, so that a lock-out by an older build that's still serving is dated too.
  db.step(
    "date_lock_outs",
    """
      alter table person add column locked_out_at timestamptz;
      create function date_lock_out() returns trigger language plpgsql as $$ begin
        new.locked_out_at :=
          case when new.token_hash is null then (select at from clock) else old.locked_out_at end;
        return new;
      end $$;
      create trigger lock_out_is_dated before update on person for each row
        execute function date_lock_out()
      """,
  ),

  // This finds the lapses for itself, so it holds even if `tally.count` is handed the wrong rows.
  db_rules.on_insert(
    "grant_has_enough_approvers",
    "role_grant",
    """
      cardinality(new.earlier_approvers) + 1
          >= coalesce((select approvals_needed from policy where policy.id = new.policy_id), 1)
        and cardinality(new.earlier_approvers) + 1 = (
          select count(distinct given.approver)
          from approval given join person giver on giver.name = given.approver
          where given.request_id = new.request_id
            and given.approver = any(new.earlier_approvers || new.approved_by)
            and (giver.locked_out_at is null or giver.locked_out_at < given.at)
            and given.at > all (select set_at from policy where policy.id = new.policy_id)
            and not exists (
              select 1 from shift
              where shift.starts_at > given.at and shift.starts_at <= new.starts_at))
      """,
  ),
]

const shortening_steps: List<db.Step> = [
  // A grant's expiry may be brought forward, though never into the past.
  db.step(
    "add_grant_shortening",
    """
      alter table role_grant add column shortened_by text, add column shortened_at timestamptz;
      create trigger grant_is_shortened_in_its_turn after update on role_grant for each row
        when ((new.expires_at, new.shortened_by, new.shortened_at)
            is distinct from (old.expires_at, old.shortened_by, old.shortened_at)
          and (new.shortened_at = time_of_turn() and is_person(new.shortened_by)
            and new.shortened_at <= new.expires_at and new.expires_at < old.expires_at) is not true)
        execute function refuse_write()
      """,
  ),
  db_rules.on_update(
    "grant_only_ends_sooner",
    "role_grant",
    """
      old.revoked_at is null and new.expires_at <= old.expires_at
        and (new.id, new.request_id, new.role, new.holder, new.requested_by, new.approved_by)
          = (old.id, old.request_id, old.role, old.holder, old.requested_by, old.approved_by)
        and (new.depth, new.starts_at) = (old.depth, old.starts_at)
        and new.parent_id is not distinct from old.parent_id
      """,
  ),
  db_rules.drop("grant_is_only_revoked_once"),

  // A child that was revoked can't be changed, so it keeps its expiry if its parent is shortened.
  db_rules.always(
    "child_ends_within_parent",
    "role_grant",
    """
      parent_id is null or exists (
        select 1 from role_grant parent
        where parent.id = role_grant.parent_id and parent.depth + 1 = role_grant.depth
          and parent.starts_at < role_grant.starts_at and role_grant.ends_at <= parent.ends_at
          and (role_grant.expires_at <= parent.expires_at
            or role_grant.revoked_at < parent.shortened_at))
      """,
  ),
  db_rules.drop("child_is_within_parent"),
]

const token_steps: List<db.Step> = [
  // A replacement takes no turn, so it's dated by the last that was saved. It has waited for any
  // change that holds the old token, so only the new token's approvals are later than that.
  db.step(
    "date_token_replacements",
    """
      alter table person add column token_replaced_at timestamptz;
      create function date_replacement() returns trigger language plpgsql as $$ begin
        new.token_replaced_at := case when new.token_hash <> old.token_hash
          then (select at from clock) else old.token_replaced_at end;
        return new;
      end $$;
      create trigger replacement_is_dated before update on person for each row
        execute function date_replacement()
      """,
  ),

  // This is a plain trigger, or each replacement would wait while a large lock-out is committed.
  db.step(
    "check_replaced_tokens",
    """
      create function check_earlier_tokens() returns trigger language plpgsql as $$ begin
        perform from person where name = any(new.earlier_approvers) for share;
        if exists (
          select 1 from person giver
          where giver.name = any(new.earlier_approvers) and giver.token_replaced_at >= (
            select max(given.at) from approval given
            where given.request_id = new.request_id and given.approver = giver.name))
        then
          raise integrity_constraint_violation using constraint = tg_name;
        end if;
        return null;
      end $$;
      create trigger grant_rests_on_no_replaced_token after insert on role_grant for each row
        execute function check_earlier_tokens()
      """,
  ),

  // This is a plain trigger because rules from db_rules share their locks by a hash. One that
  // read a token would have some people's replacements wait while a large lock-out is committed.
  db.step(
    "check_holder_token",
    """
      create function check_holder_token() returns trigger language plpgsql as $$ begin
        if (select token_hash from person where name = new.holder for share) is null then
          raise integrity_constraint_violation using constraint = tg_name;
        end if;
        return null;
      end $$;
      create constraint trigger grant_goes_to_nobody_locked_out after insert on role_grant
        deferrable initially deferred for each row execute function check_holder_token()
      """,
  ),

  // This drops only the rule from db_rules. The trigger of the same name stays in force.
  db_rules.drop("grant_goes_to_nobody_locked_out"),
]
