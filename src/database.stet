// The tables, and the rules that the database keeps whichever route or program writes to it.
import sql
import server/db
import server/db_rules
import server/idempotency_sql

pub type Migrations {}

// What two names of papers or inks are compared by: A to Z are in lower case, and spaces, tabs,
// line breaks and no-break spaces are left out. Postgres's `lower` would change other letters too.
// This is part of the steps that use it, so it can't be edited either.
const name_key: Sql = """
  translate(replace(name, U&'\\00A0', ''),
    E'ABCDEFGHIJKLMNOPQRSTUVWXYZ \\t\\r\\n', 'abcdefghijklmnopqrstuvwxyz')
  """

// At startup the server runs any of these that it hasn't run before. To change a table, add a step
// at the end, and never edit one that has run.
pub Migrations is db.Schema {
  steps = [
    // Another app has another id, so neither starts on the other's database.
    db.app_id("6f1b9e56e5afc8f4"),
    idempotency_sql.create_table,
    db.step(
      "create_account",
      """
        create table account (
          id bigserial primary key,
          name text not null,
          role text not null check (role in ('sales', 'planner', 'admin')),
          token_hash bytea unique);
        insert into account (name, role) values ('admin', 'admin')
        """,
    ),
    db.step(
      "create_catalog",
      """
        create table paper (id bigserial primary key, name text not null unique);
        create table ink (id bigserial primary key, name text not null unique)
        """,
    ),
    db.step(
      "create_customer",
      """
        create table customer (
          id bigserial primary key,
          name text not null,
          overrun_limit bigint not null check (overrun_limit between 0 and 1000000000))
        """,
    ),
    // A job's inks are kept in ascending order, so that the same inks are equal arrays.
    db.step(
      "create_job",
      """
        create table job (
          id bigserial primary key,
          customer_id bigint not null references customer,
          title text not null,
          quantity bigint not null check (quantity between 1 and 1000000000),
          paper_id bigint not null references paper,
          ink_ids bigint[] not null check (cardinality(ink_ids) > 0));
        create index job_by_customer on job (customer_id, id)
        """,
    ),
    // A job has one `sheet_id`, so it can't be on two sheets. Its foreign key takes in the paper
    // and the inks, so it can only be on a sheet that has the same.
    db.step(
      "create_sheet",
      """
        create table sheet (
          id bigserial primary key,
          version bigint not null default 1,
          paper_id bigint not null references paper,
          ink_ids bigint[] not null check (cardinality(ink_ids) > 0),
          slots bigint not null check (slots between 1 and 1000),
          spoilage_percent numeric(4, 2) not null check (spoilage_percent between 0 and 99.99),
          run_length bigint not null default 0 check (run_length >= 0),
          unique (id, paper_id, ink_ids));
        alter table job
          add sheet_id bigint,
          add slots bigint check (slots between 1 and 1000),
          add check ((sheet_id is null) = (slots is null)),
          add constraint job_matches_sheet foreign key (sheet_id, paper_id, ink_ids)
            references sheet (id, paper_id, ink_ids);
        create index job_by_sheet on job (sheet_id, id)
        """,
    ),
    db.step(
      "add_sheet_is_printed",
      "alter table sheet add is_printed boolean not null default false",
    ),
    // The routes refuse all of the following first, and say why. These hold if a route forgets to.
    db_rules.always(
      "sheet_has_room",
      "sheet",
      "slots >= (select coalesce(sum(job.slots), 0) from job where job.sheet_id = sheet.id)",
    ),
    db_rules.always(
      "run_suits_job",
      "job",
      """
        not exists (
          select 1 from sheet, customer
          where sheet.id = job.sheet_id and customer.id = job.customer_id and not sheet.is_printed
            and job.slots * div(sheet.run_length * (100 - sheet.spoilage_percent), 100)
              not between job.quantity and job.quantity + customer.overrun_limit)
        """,
    ),
    db_rules.on_update(
      "job_is_not_taken_over",
      "job",
      "old.sheet_id is null or new.sheet_id is null or new.sheet_id = old.sheet_id",
    ),
    db_rules.on_delete("only_waiting_job_is_canceled", "job", "old.sheet_id is null"),
    db_rules.on_update("printed_sheet_is_final", "sheet", "not old.is_printed"),
    db_rules.on_update(
      "printed_jobs_are_final",
      "job",
      """
        not exists (select 1 from sheet where sheet.id = old.sheet_id and sheet.is_printed)
          and not exists (select 1 from sheet where sheet.id = new.sheet_id and sheet.is_printed)
        """,
    ),
    db.step(
      "index_waiting_jobs",
      "create index waiting_job_by_setup on job (paper_id, ink_ids, id) where sheet_id is null",
    ),
    // `run_suits_job` leaves out printed sheets, since a limit may be lowered afterward. So the run
    // is checked once more as it's printed, and an update is the only way to become printed.
    db_rules.on_update(
      "printed_run_suits_jobs",
      "sheet",
      """
        not new.is_printed or not exists (
          select 1 from job, customer
          where job.sheet_id = new.id and customer.id = job.customer_id
            and job.slots * div(new.run_length * (100 - new.spoilage_percent), 100)
              not between job.quantity and job.quantity + customer.overrun_limit)
        """,
    ),
    db_rules.on_update(
      "printed_sheet_has_jobs",
      "sheet",
      "not new.is_printed or exists (select 1 from job where job.sheet_id = new.id)",
    ),
    db_rules.on_insert("new_sheet_is_unprinted", "sheet", "not new.is_printed"),
    // The rules above about what has been printed only see updates.
    db_rules.on_insert("new_job_is_waiting", "job", "new.sheet_id is null"),
    db_rules.on_delete("printed_sheet_is_kept", "sheet", "not old.is_printed"),
    // `issued_under` is the hash of the token that this one was issued under, or null for
    // ADMIN_TOKEN. Its foreign key keeps a token from outlasting that one. An older build wouldn't
    // record it.
    db.step(
      "add_account_issued_under",
      """
        alter table account
          add issued_under bytea constraint issuer_has_not_ended references account (token_hash),
          add check (token_hash is not null or issued_under is null);
        create index account_by_issuer on account (issued_under)
        """,
    ).block_rollback(),
    // Account 1 has ADMIN_TOKEN alone, which isn't stored.
    db.step(
      "end_token_of_first_admin",
      """
        update account set token_hash = null where id = 1;
        alter table account add constraint first_admin_has_no_token
          check (id <> 1 or token_hash is null)
        """,
    ),
    // Where look-alikes are already stored, the first holds the name, and the index skips the rest.
    db.step(
      "refuse_look_alike_papers",
      """
        alter table paper add is_old_look_alike boolean not null default false;
        update paper set is_old_look_alike = true where id in (
          select id from paper except select min(id) from paper group by {name_key});
        create unique index paper_by_name_key on paper ({name_key}) where not is_old_look_alike
        """,
    ),
    db.step(
      "refuse_look_alike_inks",
      """
        alter table ink add is_old_look_alike boolean not null default false;
        update ink set is_old_look_alike = true where id in (
          select id from ink except select min(id) from ink group by {name_key});
        create unique index ink_by_name_key on ink ({name_key}) where not is_old_look_alike
        """,
    ),
    // See tokens.stet. An older build would accept a token whatever ADMIN_TOKEN it began with.
    db.step(
      "add_account_token_seal",
      """
        alter table account add token_seal bytea;
        update account set token_seal = '' where token_hash is not null
        """,
    ).block_rollback(),
  ]
}
