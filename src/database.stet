// The tables. Every statement in the program is checked against them.
import server/db
import server/db_rules
import server/idempotency_sql
import server/jobs_sql
import server/members_sql
import server/session_sql

pub type Migrations {}

// At startup the server runs any of these that it hasn't run before. To change a table, add a step
// at the end, and never edit one that has run.
pub Migrations is db.Schema {
  steps = [
    // Another app has another id, so neither starts on the other's database.
    db.app_id("878b62745084ab91"),
    idempotency_sql.create_table,
    members_sql.create_table,
    session_sql.create_table,
    db.step("create_holiday", "create table holiday (day date primary key, name text not null)"),
    jobs_sql.create_calls_table,
    members_sql.create_reset_table,
    db.step(
      "create_payee",
      """
        create table payee (
          id bigserial primary key,
          name text not null,
          email text not null,
          added_by text not null references st_member,
          routing_number text not null,
          account_number text not null,
          account_type text not null,
          details_version bigint not null default 1,
          changed_on date,
          state text not null default 'prenote',
          sent_on date,
          banking_days bigint,
          last_banking_day date,
          return_code text,
          constraint state_is_known check (state in ('prenote', 'waiting', 'live', 'needs_details')),
          constraint tested_payee_has_entry check (
            num_nonnulls(sent_on, banking_days, last_banking_day)
              = case when state in ('waiting', 'live') then 3 else 0 end),
          constraint returned_payee_has_code check (
            (state = 'needs_details') = (return_code is not null)));
        create index payee_by_state on payee (state, id)
        """,
    ),
    db.step(
      "add_payee_due_at",
      """
        alter table payee add column due_at timestamptz;
        create index payee_by_due_at on payee (due_at, id) where due_at is not null
        """,
    ),
    db_rules.on_update(
      "new_details_need_a_test",
      "payee",
      """
        (new.routing_number = old.routing_number
          and new.account_number = old.account_number
          and new.account_type = old.account_type)
        or (new.state = 'prenote' and new.details_version > old.details_version)
        """,
    ),
    db.step(
      "index_payee_by_last_banking_day",
      "create index payee_by_last_banking_day on payee (last_banking_day)",
    ),
    db.step(
      "create_payment",
      """
        create table payment (
          id bigserial primary key,
          payee_id bigint not null references payee,
          amount_cents bigint not null,
          reference text not null,
          approved boolean not null,
          payee_state text not null,
          details_version bigint not null,
          decided_at timestamptz not null default now());
        create index payment_by_payee on payment (payee_id, id)
        """,
    ),
    db.step(
      "create_notice",
      """
        alter table payee add column state_changes bigint not null default 0;
        create table notice (
          id bigserial primary key,
          payee_id bigint not null references payee,
          state_change bigint not null,
          kind text not null,
          return_code text,
          status text not null default 'queued',
          tries bigint not null default 0,
          due_at timestamptz default now(),
          constraint one_notice_per_change unique (payee_id, state_change),
          constraint return_notice_has_code check ((kind = 'returned') = (return_code is not null)));
        create index notice_by_due_at on notice (due_at, id) where status in ('queued', 'handing_over')
        """,
    ),
    // Earlier builds keep the rules from here on, so it's safe to go back to one.
    db_rules.on_insert("new_payee_is_untested", "payee", "new.state = 'prenote'").ignorable(),
    // Only a new version of the details ends a return, and it starts untested and dated today. The
    // database doesn't know the bank's zone, so "today" allows for any zone, and an hour's error.
    db_rules.on_update(
      "new_version_starts_again",
      "payee",
      """
        case when new.details_version = old.details_version
          then new.changed_on is not distinct from old.changed_on
            and (old.state <> 'needs_details' or new.state = 'needs_details')
          else new.details_version > old.details_version and new.state = 'prenote'
            and new.changed_on >= (now() at time zone 'UTC' - interval '13 hours')::date
        end
        """,
    ).ignorable(),
    // The weekdays are counted from 0001-01-01, a Monday. A rule that also read the holidays would
    // have all writes of payees take turns. The last check allows for any zone too, and once it's
    // true it stays so.
    db.step(
      "check_waits",
      """
        alter table payee
          add constraint entry_follows_details check (sent_on >= changed_on) not valid,
          add constraint wait_has_its_weekdays check (
            banking_days >= 1
            and extract(isodow from last_banking_day) <= 5
            and (last_banking_day - date '0001-01-01') / 7 * 5 + extract(isodow from last_banking_day)
              - (sent_on - date '0001-01-01') / 7 * 5 - least(extract(isodow from sent_on), 5)
              >= banking_days) not valid,
          add constraint live_after_its_wait check (
            state <> 'live'
            or last_banking_day < (now() at time zone 'UTC' + interval '15 hours')::date) not valid
        """,
    ).ignorable(),
    db.step(
      "validate_waits",
      """
        alter table payee
          validate constraint entry_follows_details,
          validate constraint wait_has_its_weekdays,
          validate constraint live_after_its_wait
        """,
    ).ignorable(),
    // As one of db_rules, this would have a payee's payments take turns, and slow each write of a
    // payee. That isn't needed, since a change that overlaps a payment can count as coming after
    // it.
    db.step(
      "approval_needs_live_payee",
      """
        create function check_approval() returns trigger language plpgsql as $$
        begin
          if new.payee_state <> 'live' or not exists (
            select 1 from payee
            where id = new.payee_id and state = 'live' and details_version = new.details_version)
          then
            raise check_violation using constraint = 'approval_needs_live_payee';
          end if;
          return null;
        end $$;
        create trigger approval_needs_live_payee after insert on payment
          for each row when (new.approved) execute function check_approval()
        """,
    ).ignorable(),
    db_rules.on_update("payment_is_final", "payment", "false").ignorable(),
    db_rules.on_update(
      "ended_notice_stays_ended",
      "notice",
      """
        new.payee_id = old.payee_id and new.state_change = old.state_change
        and (old.status in ('queued', 'handing_over') or new.status not in ('queued', 'handing_over'))
        """,
    ).ignorable(),
    db_rules.on_delete("notice_is_kept", "notice", "false").ignorable(),
    // This takes the place of new_version_starts_again. It also lets details that have no date be
    // given one, which is that of their test entry, or else today's.
    db_rules.on_update(
      "details_keep_their_date",
      "payee",
      """
        case when new.details_version = old.details_version
          then (new.changed_on is not distinct from old.changed_on
              or old.changed_on is null and new.changed_on
                >= coalesce(old.sent_on, (now() at time zone 'UTC' - interval '13 hours')::date))
            and (old.state <> 'needs_details' or new.state = 'needs_details')
          else new.details_version > old.details_version and new.state = 'prenote'
            and new.changed_on >= (now() at time zone 'UTC' - interval '13 hours')::date
        end
        """,
    ),
    db_rules.drop("new_version_starts_again"),
    // An earlier build can't add a payee after this, since it would leave it undated.
    db_rules.on_insert(
      "new_payee_is_dated_today",
      "payee",
      "new.changed_on >= (now() at time zone 'UTC' - interval '13 hours')::date",
    ),
    // An entry has its batch's status, by the foreign key, so that an index can keep one version of
    // a payee's details out of two batches.
    db.step(
      "create_batch",
      """
        create table batch (
          id bigserial primary key,
          status text not null default 'open',
          entry_class text not null,
          made_on date not null,
          entry_count bigint not null,
          file text not null,
          sent_on date,
          recorded_count bigint,
          unique (id, status),
          constraint status_is_known check (status in ('open', 'sent', 'cancelled')),
          constraint sent_batch_has_date check (
            num_nonnulls(sent_on, recorded_count) = case when status = 'sent' then 2 else 0 end));
        create index batch_by_made_on on batch (made_on);
        create table batch_entry (
          serial bigint primary key,
          trace_number text not null unique,
          batch_id bigint not null,
          batch_status text not null default 'open',
          payee_id bigint not null references payee,
          details_version bigint not null,
          outcome text,
          foreign key (batch_id, batch_status) references batch (id, status) on update cascade);
        create index batch_entry_by_batch on batch_entry (batch_id, serial);
        create unique index details_are_in_one_batch on batch_entry (payee_id, details_version)
          where batch_status <> 'cancelled'
        """,
    ).ignorable(),
    db_rules.on_update(
      "batch_is_only_closed",
      "batch",
      """
        old.status = 'open' and new.file = old.file and new.entry_class = old.entry_class
        and new.made_on = old.made_on and new.entry_count = old.entry_count
        """,
    ).ignorable(),
    db_rules.on_update(
      "entry_keeps_its_details",
      "batch_entry",
      """
        new.serial = old.serial and new.trace_number = old.trace_number and new.batch_id = old.batch_id
        and new.payee_id = old.payee_id and new.details_version = old.details_version
        """,
    ).ignorable(),
    db_rules.on_delete("entry_is_kept", "batch_entry", "false").ignorable(),
    db_rules.always(
      "batch_has_its_entries",
      "batch",
      "entry_count = (select count(*) from batch_entry where batch_id = batch.id)",
    ).ignorable(),
    // A rejected batch is a cancelled one that has a withdrawn_count. An earlier build just doesn't
    // show that.
    db.step(
      "add_batch_withdrawn_count",
      """
        alter table batch
          add column withdrawn_count bigint,
          add constraint rejected_batch_is_cancelled check (
            withdrawn_count is null or status = 'cancelled') not valid,
          drop constraint sent_batch_has_date,
          add constraint sent_batch_has_date check (
            num_nonnulls(sent_on, recorded_count)
              = case when status = 'sent' or withdrawn_count is not null then 2 else 0 end) not valid
        """,
    ).ignorable(),
    db.step(
      "validate_batches",
      """
        alter table batch
          validate constraint rejected_batch_is_cancelled,
          validate constraint sent_batch_has_date
        """,
    ).ignorable(),
    // This takes the place of batch_is_only_closed. It also lets a sent batch be rejected.
    db_rules.on_update(
      "batch_is_only_closed_or_rejected",
      "batch",
      """
        new.file = old.file and new.entry_class = old.entry_class
        and new.made_on = old.made_on and new.entry_count = old.entry_count
        and case when new.withdrawn_count is null then old.status = 'open'
          else old.status = 'sent' and new.sent_on = old.sent_on
            and new.recorded_count = old.recorded_count
        end
        """,
    ).ignorable(),
    db_rules.drop("batch_is_only_closed").ignorable(),
    db.step(
      "add_notice_was_refused",
      "alter table notice add column was_refused boolean not null default false",
    ).ignorable(),
    db.step("add_notice_retries", "alter table notice add column retries bigint not null default 0")
      .ignorable(),
    db.step(
      "index_failed_notices",
      "create index concurrently if not exists failed_notice on notice (id) where status = 'failed'",
    ).ignorable(),
    // This takes the place of ended_notice_stays_ended. It also lets a failed notice be retried.
    db_rules.on_update(
      "only_failed_notice_is_retried",
      "notice",
      """
        new.payee_id = old.payee_id and new.state_change = old.state_change
        and case when old.status in ('queued', 'handing_over') then true
          when old.status = 'failed'
            then new.status not in ('queued', 'handing_over') or new.retries > old.retries
          else new.status not in ('queued', 'handing_over', 'failed')
        end
        """,
    ).ignorable(),
    db_rules.drop("ended_notice_stays_ended").ignorable(),
  ]
}
