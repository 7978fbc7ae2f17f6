// The tables, and the rules that the database checks before each commit.
import server/db
import server/db_rules
import server/idempotency_sql

pub type Migrations {}

// At startup the server runs any of these that it hasn't run before. To change a table, add a step
// at the end, and never edit one that has run.
pub Migrations is db.Schema {
  steps = [
    // Another app has another id, so neither starts on the other's database.
    db.app_id("38163379cd6d7574"),
    idempotency_sql.create_table,
    db.step(
      "create_account",
      """
        create table account (
          id bigserial primary key,
          name text not null,
          role text not null,
          token_hash bytea unique);
        insert into account (name, role) values ('admin', 'staff')
        """,
    ),
    db.step(
      "create_sets",
      """
        create table puppet_set (
          id bigserial primary key,
          owner_id bigint not null references account,
          name text not null,
          unique (owner_id, id));
        create table figure (
          id bigserial primary key,
          set_id bigint not null,
          owner_id bigint not null,
          name text not null,
          foreign key (owner_id, set_id) references puppet_set (owner_id, id));
        create index figure_by_set on figure (set_id, id)
        """,
    ),
    db.step(
      "create_loans",
      """
        create table loan (
          id bigserial primary key,
          set_id bigint not null references puppet_set,
          parent_id bigint references loan,
          lender_ids bigint[] not null,
          lender_id bigint not null references account,
          borrower_id bigint not null references account,
          starts_on date not null,
          due_on date not null,
          travel_days integer not null check (travel_days >= 0),
          onward_links integer not null check (onward_links >= 0),
          may_perform boolean not null,
          forbids text[] not null,
          instructions text[] not null,
          unique (lender_id, id),
          constraint has_time_to_return check (starts_on + travel_days <= due_on),
          constraint has_no_cycle check (borrower_id <> all (lender_ids)));
        create index loan_by_set on loan (set_id);
        create index loan_by_parent on loan (parent_id);
        create index loan_by_borrower on loan (borrower_id, id);
        create index loan_by_lenders on loan using gin (lender_ids);

        create table loan_figure (
          loan_id bigint not null,
          figure_id bigint not null references figure,
          lender_id bigint not null,
          stage text not null default 'promised' check (
            stage in ('promised', 'outbound', 'borrowed', 'homebound', 'returned', 'canceled')),
          since date not null,
          is_open boolean not null
            generated always as (stage not in ('returned', 'canceled')) stored,
          is_away boolean not null
            generated always as (stage in ('outbound', 'borrowed', 'homebound')) stored,
          primary key (loan_id, figure_id),
          foreign key (lender_id, loan_id) references loan (lender_id, id));
        create index loan_figure_by_figure on loan_figure (figure_id, is_open)
        """,
    ),
    db_rules.on_insert(
      "chain_starts_at_owner",
      "loan",
      """
        new.parent_id is not null or new.lender_ids = array[new.lender_id] and exists (
          select 1 from puppet_set where id = new.set_id and owner_id = new.lender_id)
        """,
    ),
    db_rules.on_insert(
      "chain_continues_from_borrower",
      "loan",
      """
        new.parent_id is null or exists (
          select 1 from loan parent
          where parent.id = new.parent_id and parent.set_id = new.set_id
            and parent.borrower_id = new.lender_id
            and parent.lender_ids || new.lender_id = new.lender_ids)
        """,
    ),
    db_rules.on_insert(
      "lent_figure_is_in_the_set",
      "loan_figure",
      """
        (select set_id from figure where id = new.figure_id)
          = (select set_id from loan where id = new.loan_id)
        """,
    ),
    // A closed loan is history, so it doesn't limit a change to its parent's travel days.
    db_rules.always(
      "onward_loan_ends_in_time",
      "loan",
      """
        parent_id is null
          or exists (
            select 1 from loan parent
            where parent.id = loan.parent_id and parent.starts_on <= loan.starts_on
              and loan.due_on + parent.travel_days <= parent.due_on)
          or not exists (select 1 from loan_figure where loan_id = loan.id and is_open)
        """,
    ),
    db_rules.always(
      "onward_loan_is_as_strict",
      "loan",
      """
        parent_id is null or exists (
          select 1 from loan parent
          where parent.id = loan.parent_id and loan.onward_links < parent.onward_links
            and (parent.may_perform or not loan.may_perform)
            and loan.forbids @> parent.forbids and loan.instructions @> parent.instructions)
        """,
    ),
    db.step(
      "create_handovers",
      """
        create table handover (
          id bigserial primary key,
          loan_id bigint not null references loan,
          recorded_by text not null check (recorded_by in ('lender', 'borrower')),
          action text not null check (action in ('sent', 'received')),
          figure_ids bigint[] not null,
          note text not null,
          recorded_at timestamptz not null default now());
        create index handover_by_loan on handover (loan_id, id)
        """,
    ),
    // No chain forks, since a lender has a figure away with one borrower at most. With the rule
    // after this, none has a gap either, so it leads to exactly one holder.
    db.step(
      "one_holder",
      "create unique index one_holder on loan_figure (figure_id, lender_id) where is_away",
    ),
    db_rules.always(
      "chain_is_unbroken",
      "loan_figure",
      """
        not is_open or exists (
          select 1 from loan
          where loan.id = loan_figure.loan_id and (loan.parent_id is null or exists (
            select 1 from loan_figure earlier
            where earlier.loan_id = loan.parent_id and earlier.figure_id = loan_figure.figure_id
              and earlier.is_open and (earlier.stage = 'borrowed' or not loan_figure.is_away))))
        """,
    ),
    db_rules.on_update(
      "open_until_returned",
      "loan_figure",
      "old.is_open and (not old.is_away or new.is_away or new.stage = 'returned')",
    ),
    db_rules.on_delete("lent_figure_is_kept", "loan_figure", "false"),
    // The key to `figure` is deferred so that an unknown id is refused just as a stranger's is.
    db.step(
      "create_performances",
      """
        create table performance (
          id bigserial primary key,
          member_id bigint not null references account,
          title text not null,
          date date not null,
          travel_days integer not null check (travel_days >= 0),
          kinds text[] not null,
          needed_on date not null,
          free_on date not null);
        create index performance_by_member on performance (member_id, date, id);

        create table performance_figure (
          performance_id bigint not null references performance on delete cascade,
          figure_id bigint not null references figure deferrable initially deferred,
          primary key (performance_id, figure_id))
        """,
    ),
    db.step(
      "add_recalls",
      "alter table performance add is_recalling boolean not null default false",
    ),
    db_rules.on_insert(
      "new_promise_is_free",
      "loan_figure",
      """
        not exists (
          select 1 from loan own
            join loan_figure promise on promise.figure_id = new.figure_id
            join loan rival on rival.id = promise.loan_id
          where own.id = new.loan_id and rival.id <> own.id
            and promise.lender_id = new.lender_id and promise.is_open
            and rival.starts_on <= own.due_on and rival.due_on >= own.starts_on)
        """,
    ),
    db_rules.on_update(
      "added_days_are_free",
      "loan",
      """
        not exists (
          select 1 from loan_figure own
            join loan_figure promise on promise.figure_id = own.figure_id
            join loan rival on rival.id = promise.loan_id
          where own.loan_id = new.id and own.is_open and rival.id <> new.id
            and promise.lender_id = new.lender_id and promise.is_open
            and rival.starts_on <= new.due_on and rival.due_on >= new.starts_on)
        """,
    ),
    db_rules.on_update(
      "terms_are_kept",
      "loan",
      """
        new.starts_on <= old.starts_on and new.due_on >= old.due_on
          and new.onward_links = old.onward_links and new.may_perform = old.may_perform
          and new.forbids = old.forbids and new.instructions = old.instructions
        """,
    ),
    // Plans and recalls go by a performance's span, and never look at its date.
    db_rules.always(
      "span_is_around_date",
      "performance",
      "needed_on = performance.date - travel_days and free_on = performance.date + 1 + travel_days",
    ),
    db.step(
      "add_lends_back",
      "alter table performance add lends_back boolean not null default false",
    ),
    db.step(
      "index_recalls_that_lend_back",
      """
        create index concurrently if not exists performance_lending_back
        on performance (member_id, free_on) where is_recalling and lends_back
        """,
    ),
    // This replaces the rule that's dropped below, which let no figure be promised again. It
    // doesn't ask which figures a recall has, since a search for each one can outlast a large
    // receipt.
    db_rules.on_update(
      "open_until_returned_or_lent_back",
      "loan_figure",
      """
        old.is_open and (not old.is_away or new.is_away or new.stage = 'returned'
          or new.stage = 'promised' and exists (
            select 1 from loan join performance on performance.member_id = any (loan.lender_ids)
            where loan.id = new.loan_id and performance.is_recalling and performance.lends_back
              and performance.free_on > new.since))
        """,
    ),
    db_rules.drop("open_until_returned"),
    // This replaces that rule in turn, since a receipt may come in the week after a recall.
    db_rules.on_update(
      "open_until_returned_or_in_a_break",
      "loan_figure",
      """
        old.is_open and (not old.is_away or new.is_away or new.stage = 'returned'
          or new.stage = 'promised' and exists (
            select 1 from loan join performance on performance.member_id = any (loan.lender_ids)
            where loan.id = new.loan_id and performance.is_recalling and performance.lends_back
              and performance.free_on > new.since - 7))
        """,
    ),
    db_rules.drop("open_until_returned_or_lent_back"),
  ]
}
