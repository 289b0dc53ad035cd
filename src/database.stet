// The tables, and the rules that the database keeps whichever route or program writes to it.
import server/db
import server/db_rules
import server/idempotency_sql

// For a transaction whose statements look up many rows, one at a time. Until Postgres has counted a
// table that has just been filled, it may scan all of it for each, or keep a plan from when it was
// small. It would also spend half a second compiling statements that mostly run in far less.
pub fn plan_for_lookups(edit tx: db.Tx) {
  _ = tx.one<Text>("""
    select set_config('enable_seqscan', 'off', true) || set_config('jit', 'off', true)
      || set_config('plan_cache_mode', 'force_custom_plan', true)
    """)
}

pub type Migrations {}

// At startup the server runs any of these that it hasn't run before. To change a table, add a step
// at the end, and never edit one that has run.
pub Migrations is db.Schema {
  steps = [
    db.app_id("d2893aab89b4363f"),
    idempotency_sql.create_table,
    db.step(
      "create_library",
      "create table library (id bigserial primary key, name text not null unique)",
    ),
    db.step(
      "create_account",
      """
        create table account (
          id bigserial primary key,
          name text not null,
          role text not null,
          library_id bigint references library,
          token_hash bytea unique,
          constraint only_librarians_have_libraries
            check ((role = 'librarian') = (library_id is not null)));
        insert into account (name, role) values ('admin', 'admin')
        """,
    ),
    db.step(
      "create_title",
      """
        create table title (
          id bigserial primary key,
          library_id bigint not null references library,
          record_number text not null,
          name text not null,
          author text,
          search_text text not null,
          unique (library_id, record_number))
        """,
    ),
    db.step(
      "create_volume",
      """
        create table volume (
          barcode text primary key,
          owner_id bigint not null references library,
          tray text not null);
        create table volume_title (
          barcode text not null references volume,
          title_id bigint not null references title,
          position integer not null,
          primary key (barcode, title_id));
        create index volume_by_title on volume_title (title_id, barcode)
        """,
    ),
    db_rules.on_update("owner_never_changes", "volume", "new.owner_id = old.owner_id"),
    db_rules.always(
      "volume_holds_a_work",
      "volume",
      "exists (select 1 from volume_title where volume_title.barcode = volume.barcode)",
    ),
    db.step(
      "create_hold",
      """
        create table hold (
          id bigserial primary key,
          title_id bigint not null references title,
          library_id bigint not null references library,
          reader text not null,
          requested_at timestamptz not null default now(),
          constraint one_place_in_line unique (title_id, library_id, reader))
        """,
    ),
    db_rules.on_update(
      "hold_keeps_its_place",
      "hold",
      """
        new.id = old.id and new.requested_at = old.requested_at
          and new.library_id = old.library_id and new.reader = old.reader
        """,
    ),
    db.step(
      "merge_titles",
      """
        alter table title add column merged_into bigint references title;
        create index title_by_survivor on title (merged_into)
        """,
    ),
    db_rules.always(
      "merged_title_is_empty",
      "title",
      """
        merged_into is null or (
          not exists (select 1 from hold where hold.title_id = title.id)
          and not exists (select 1 from volume_title where volume_title.title_id = title.id)
          and not exists (select 1 from title other where other.merged_into = title.id))
        """,
    ),
    db.step("withdraw_volumes", "alter table volume add column withdrawn_at timestamptz"),
    db_rules.on_update(
      "last_copy_stays",
      "volume",
      """
        new.withdrawn_at is null or old.withdrawn_at is not null or not exists (
          select 1 from volume_title link
          where link.barcode = new.barcode and not exists (
            select 1 from volume_title other join volume spare on spare.barcode = other.barcode
            where other.title_id = link.title_id and spare.withdrawn_at is null))
        """,
    ),

    // A volume that came back on paper would count as a spare for the real last copy.
    db_rules.on_update(
      "withdrawal_is_final",
      "volume",
      """
        old.withdrawn_at is null or (new.withdrawn_at = old.withdrawn_at and new.tray = old.tray)
        """,
    ),

    // Either would free a barcode, to be added again with another owner or with no withdrawal.
    db_rules.on_delete("volume_stays_on_record", "volume", "false"),
    db_rules.on_update("barcode_never_changes", "volume", "new.barcode = old.barcode"),

    // A hold is only deleted once it's marked as ended by its own library, or if its reader is left
    // with an earlier place. An older build doesn't mark holds, so it couldn't end any.
    db.step("mark_ended_holds", "alter table hold add column ended_by bigint"),
    db_rules.on_delete(
      "reader_stays_in_line",
      "hold",
      """
        old.ended_by = old.library_id
          or old.id > (
            select kept.id from hold kept
            where kept.library_id = old.library_id and kept.reader = old.reader
              and kept.title_id = (
                select coalesce(merged_into, id) from title where title.id = old.title_id))
        """,
    ).block_rollback(),

    // This changes no table. An older build would show every reader's code, so it mustn't start.
    db.step("keep_readers_private", "select 1 as keep_readers_private").block_rollback(),

    // A loan keeps the title that it was made for, even once that's merged away. An older build
    // would take a volume that's out for a spare.
    db.step(
      "create_loan",
      """
        create table loan (
          id bigserial primary key,
          barcode text not null references volume,
          title_id bigint not null references title,
          library_id bigint not null references library,
          reader text not null,
          lent_at timestamptz not null default now(),
          due_at timestamptz not null,
          returned_at timestamptz);
        create unique index one_loan_at_a_time on loan (barcode) where returned_at is null
        """,
    ).block_rollback(),

    // This replaces reader_stays_in_line, and adds one way to leave a line: the hold is marked as
    // served by its own reader's loan. A rule that also read the links would slow large merges.
    //
    // It reads the holds, so of two transactions that write any at once, one is run again. A loan
    // relies on that, or a hold could be saved after it with an earlier id (slow/stalled_hold.py).
    db.step("mark_served_holds", "alter table hold add column served_by bigint"),
    db_rules.on_delete(
      "reader_stays_in_line_until_served",
      "hold",
      """
        old.ended_by = old.library_id
          or old.id > (
            select kept.id from hold kept
            where kept.library_id = old.library_id and kept.reader = old.reader
              and kept.title_id = (
                select coalesce(merged_into, id) from title where title.id = old.title_id))
          or exists (
            select 1 from loan
            where loan.id = old.served_by and loan.returned_at is null
              and loan.library_id = old.library_id and loan.reader = old.reader)
        """,
    ),
    db_rules.drop("reader_stays_in_line"),

    // Returned loans pile up, and the lists mustn't have to read past them.
    db.step(
      "index_open_loans",
      """
        create index open_loans on loan (id) where returned_at is null;
        create index open_loans_by_library on loan (library_id, id) where returned_at is null
        """,
    ),

    // A volume has its loan's due date while it's out, so that no search for a copy has to read the
    // loans. Postgres plans that very badly if it last counted them when few were open.
    db.step(
      "add_due_dates",
      """
        alter table volume add column due_at timestamptz,
          add constraint withdrawn_volume_is_not_out check (withdrawn_at is null or due_at is null)
        """,
    ),
    db_rules.always(
      "due_date_matches_loan",
      "volume",
      """
        due_at is not distinct from (
          select loan.due_at from loan
          where loan.barcode = volume.barcode and loan.returned_at is null)
        """,
    ),

    // This replaces last_copy_stays, which took a copy that's out for a spare.
    db_rules.on_update(
      "last_copy_stays_on_the_shelf",
      "volume",
      """
        new.withdrawn_at is null or old.withdrawn_at is not null or not exists (
          select 1 from volume_title link
          where link.barcode = new.barcode and not exists (
            select 1 from volume_title other join volume spare on spare.barcode = other.barcode
            where other.title_id = link.title_id
              and spare.withdrawn_at is null and spare.due_at is null))
        """,
    ),
    db_rules.drop("last_copy_stays"),
    db.step(
      "index_volumes_off_the_shelf",
      """
        create index concurrently if not exists off_the_shelf on volume (barcode)
        where (withdrawn_at is not null or due_at is not null)
        """,
    ),

    // A rule is checked for each row, but volumes that go together have to be checked together, or
    // each work they share is searched again for each of them. So a statement that withdraws any
    // passes them through this table as one row. It's always empty, and is only there for its rule.
    db.step(
      "gather_withdrawals",
      """
        create table withdrawal (barcodes text[] not null);
        create function gather_withdrawals() returns trigger language plpgsql as $$
        declare
          leaving text[] := array(
            select barcode from new_rows where withdrawn_at is not null
            except select barcode from old_rows where withdrawn_at is not null);
        begin
          if cardinality(leaving) > 0 then
            execute format('insert into %I.withdrawal values ($1)', tg_table_schema) using leaving;
            execute format('delete from %I.withdrawal', tg_table_schema);
          end if;
          return null;
        end $$;
        create trigger gather_withdrawals after update on volume
          referencing old table as old_rows new table as new_rows
          for each statement execute function gather_withdrawals()
        """,
    ),

    // This replaces last_copy_stays_on_the_shelf. One of a work's last few barcodes is usually a
    // spare, and is looked up. Past those, or past one volume's worth of works, a set of all that's
    // off the shelf is quicker. That's made from an array so that Postgres hashes it at any size.
    db_rules.on_insert(
      "last_copy_stays_for_each_work",
      "withdrawal",
      """
        not exists (
          select 1
          from unnest((
            select array_agg(distinct link.title_id) from volume_title link
            where link.barcode = any(new.barcodes))) with ordinality work (id, turn)
          where not exists (
            select 1
            from (
              select other.barcode,
                row_number() over (order by other.barcode desc rows unbounded preceding) as turn
              from volume_title other where other.title_id = work.id) tried
            where case
              when work.turn <= 1000 and tried.turn <= 4 then (
                select spare.withdrawn_at is null and spare.due_at is null
                from volume spare where spare.barcode = tried.barcode)
              else tried.barcode not in (
                select unnest(array(
                  select gone.barcode from volume gone
                  where (gone.withdrawn_at is not null or gone.due_at is not null))))
              end))
        """,
    ),
    db_rules.drop("last_copy_stays_on_the_shelf"),
  ]
}
