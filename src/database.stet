// The tables, and the rules that the database itself keeps. The steps below are their history, and
// this is what's in force after the last. Bring it up to date when you add one.
//
// ## Tables
// Each one's key comes first. The library has more of its own, such as for idempotency keys.
//   publisher        id; name (unique)
//   account          id; name, role, publisher_id, token_hash (unique)
//   imprint          id; name (unique), first_owner_id
//   sale             imprint_id, date; buyer_id
//   shortlisting     id; year, imprint_id, title, author
//   prize_year       year; the fields of rules.Rules, is_decided
//   entry            id; year, publisher_id, rank (unique together), title, imprint_id, editions,
//                    authors
//   ruling           id; title, author, first_published
//   finding          id; first, second, same, reason
//   disregard        entry_id; reason
//   year_to_respell  year, until respelling.stet has been over it
// A decision adds to these four, and then sets is_decided:
//   report           year, publisher_id; report, admin_report
//   eligible_book    entry_id; year, title, authors, imprint, isbns, first_published
//   entry_mark       mark, entry_id; published_on, eligible_in
//   short_title      short_title, entry_id
//
// ## Rules
// - Every id that a row gives exists, and so does the year of an entry, a report or an eligible
//   book. An account has a publisher exactly when that's its role.
// - A decided year's row is never changed or deleted, and nor is any row of the decision's four
//   tables (the rules that end in _is_final and _is_kept).
// - Nothing is added to those tables for a decided year, and its entries aren't added to, changed
//   or deleted (decided_year_is_closed). A year in year_to_respell may still gain marks and short
//   titles, and only a migration can put one there. The check_year_undecided that does this is the
//   one in the step create_short_title.
// - A report or an eligible book is only saved with its year's decision (report_needs_decision and
//   eligible_book_needs_decision).
// - No mark is eligible twice (eligible_once), or in a year that isn't its entry's
//   (eligible_in_own_year).
// - Only a refused entry of a decided year is disregarded (disregard_needs_refusal), and a
//   disregard never moves to another (disregard_keeps_entry).
// - A write to imprint, sale, shortlisting, ruling, finding or disregard conflicts with a running
//   decision, so it either counts in it or waits (counts_in_decisions).
import sql
import server/db
import server/db_rules
import server/idempotency_sql

// Has respelling.stet go over every year that's decided.
const respell_decided_years: Sql = """
  alter table year_to_respell drop constraint decided_year_is_closed;
  insert into year_to_respell select year from prize_year where is_decided on conflict do nothing;
  alter table year_to_respell add constraint decided_year_is_closed check (false) not valid
  """

pub type Migrations {}

// At startup the server runs any of these that it hasn't run before. To change a table, add a step
// at the end, and never edit one that has run. For a rule that spans rows, such as a total, add a
// step from server/db_rules.
pub Migrations is db.Schema {
  steps = [
    // Another app has another id, so neither starts on the other's database. Only change it if you
    // copy this project to begin a new app.
    db.app_id("28fcbfed12289c4a"),
    idempotency_sql.create_table,
    db.step(
      "create_publisher",
      "create table publisher (id bigserial primary key, name text not null unique)",
    ),
    db.step(
      "create_account",
      """
        create table account (
          id bigserial primary key,
          name text not null,
          role text not null,
          publisher_id bigint references publisher,
          token_hash bytea unique,
          check ((role = 'publisher') = (publisher_id is not null)))
        """,
    ),
    db.step(
      "create_imprint",
      """
        create table imprint (
          id bigserial primary key,
          name text not null unique,
          first_owner_id bigint not null references publisher);
        create table sale (
          imprint_id bigint not null references imprint,
          date date not null,
          buyer_id bigint not null references publisher,
          primary key (imprint_id, date))
        """,
    ),
    db.step(
      "create_prize_year",
      """
        create table prize_year (
          year integer primary key,
          closes_on date not null,
          published_from date not null,
          published_to date not null,
          countries text[] not null,
          resident_from date not null,
          resident_to date not null,
          min_resident_days integer not null,
          base_entries integer not null,
          entries_per_shortlisting integer not null,
          lookback_years integer not null)
        """,
    ),
    db.step(
      "create_shortlisting",
      """
        create table shortlisting (
          id bigserial primary key,
          year integer not null,
          imprint_id bigint not null references imprint,
          title text not null,
          author text not null,
          mark text not null unique)
        """,
    ),
    db.step(
      "create_entry",
      """
        create table entry (
          id bigserial primary key,
          year integer not null references prize_year,
          publisher_id bigint not null references publisher,
          rank integer not null,
          title text not null,
          imprint_id bigint not null references imprint,
          editions jsonb not null,
          authors jsonb not null,
          unique (year, publisher_id, rank))
        """,
    ),
    db.step(
      "create_decision",
      """
        alter table prize_year add is_decided boolean not null default false;
        create table report (
          year integer not null references prize_year,
          publisher_id bigint not null references publisher,
          report jsonb not null,
          primary key (year, publisher_id));
        create table eligible_book (
          entry_id bigint primary key references entry,
          year integer not null references prize_year,
          title text not null,
          authors text[] not null,
          imprint text not null,
          isbns text[] not null,
          first_published date not null);
        create index eligible_book_by_year on eligible_book (year)
        """,
    ),
    db_rules.on_update("decided_year_is_final", "prize_year", "not old.is_decided"),
    db_rules.on_update("report_is_final", "report", "false"),
    db_rules.on_delete("report_is_kept", "report", "false"),
    db_rules.on_update("eligible_book_is_final", "eligible_book", "false"),
    db_rules.on_delete("eligible_book_is_kept", "eligible_book", "false"),
    db.step(
      "create_entry_mark",
      """
        create table entry_mark (
          mark text not null,
          entry_id bigint not null references entry,
          published_on date not null,
          eligible_in integer references prize_year,
          primary key (mark, entry_id));
        create index entry_mark_by_entry on entry_mark (entry_id);
        create unique index eligible_once on entry_mark (mark) where eligible_in is not null
        """,
    ),
    db.step(
      "create_ruling",
      """
        create table ruling (
          id bigserial primary key,
          title text not null,
          author text not null,
          first_published date not null,
          mark text not null unique)
        """,
    ),
    db_rules.on_delete("decided_year_is_kept", "prize_year", "not old.is_decided"),
    db_rules.on_update("entry_mark_is_final", "entry_mark", "false"),
    db_rules.on_delete("entry_mark_is_kept", "entry_mark", "false"),

    // db_rules only looks at the commit, when the rows of a decision can't be told from ones that
    // were added later. These triggers look after each statement, and a decision sets is_decided
    // last. The lock keeps a write that passed from committing after the decision.
    db.step(
      "decided_year_is_closed",
      """
        create function check_year_undecided() returns trigger language plpgsql as $$
        declare
          years integer[];
        begin
          if tg_table_name = 'entry_mark' then
            years = array(select distinct year from entry where id in (select entry_id from changed));
          else
            years = array(select distinct year from changed);
          end if;
          if (select bool_or(is_decided)
              from (select is_decided from prize_year where year = any(years) for share) locked) then
            raise check_violation using
              message = 'that year has been decided', constraint = 'decided_year_is_closed';
          end if;
          return null;
        end $$;
        create trigger no_late_insert after insert on report
          referencing new table as changed execute function check_year_undecided();
        create trigger no_late_insert after insert on eligible_book
          referencing new table as changed execute function check_year_undecided();
        create trigger no_late_insert after insert on entry_mark
          referencing new table as changed execute function check_year_undecided();
        create trigger no_late_insert after insert on entry
          referencing new table as changed execute function check_year_undecided();
        create trigger no_late_update after update on entry
          referencing old table as changed execute function check_year_undecided();
        create trigger no_late_move after update on entry
          referencing new table as changed execute function check_year_undecided();
        create trigger no_late_delete after delete on entry
          referencing old table as changed execute function check_year_undecided()
        """,
    ),

    // Nor can a report or an eligible book be added early, so only the decision itself adds any.
    db_rules.on_insert(
      "report_needs_decision",
      "report",
      "(select is_decided from prize_year where year = new.year)",
    ),
    db_rules.on_insert(
      "eligible_book_needs_decision",
      "eligible_book",
      "(select is_decided from prize_year where year = new.year)",
    ),

    // These marks are worked out as the rows are read, so they follow a change to marks.stet.
    db.step("drop_shortlisting_mark", "alter table shortlisting drop mark").block_rollback(),
    db.step("drop_ruling_mark", "alter table ruling drop mark").block_rollback(),

    // The years that were decided before a change to marks.stet, until respelling.stet has added
    // their entries' new marks. The check keeps anything but a migration from adding a year.
    db.step(
      "create_year_to_respell",
      """
        create table year_to_respell (year integer primary key);
        insert into year_to_respell select year from prize_year where is_decided;
        alter table year_to_respell add constraint decided_year_is_closed check (false) not valid;
        create or replace function check_year_undecided() returns trigger language plpgsql as $$
        declare
          years integer[];
        begin
          if tg_table_name = 'entry_mark' then
            years = array(
              select year from entry where id in (select entry_id from changed)
              except select year from year_to_respell);
          else
            years = array(select distinct year from changed);
          end if;
          if (select bool_or(is_decided)
              from (select is_decided from prize_year where year = any(years) for share) locked) then
            raise check_violation using
              message = 'that year has been decided', constraint = 'decided_year_is_closed';
          end if;
          return null;
        end $$
        """,
    ),

    // If many entries had one mark, Postgres would take every mark to be common, and scan the table
    // for each one that history.stet follows.
    db.step(
      "expect_rare_marks",
      "alter table entry_mark alter mark set (n_distinct = -1); analyze entry_mark",
    ).ignorable(),

    // An older build would go on believing these entries, and decide a year by them for good.
    db.step(
      "create_disregard",
      "create table disregard (entry_id bigint primary key references entry, reason text not null)",
    ).block_rollback(),

    // Only a decided year's entries have marks.
    db_rules.on_insert(
      "disregard_needs_refusal",
      "disregard",
      "(select bool_and(eligible_in is null) from entry_mark where entry_id = new.entry_id)",
    ),
    db_rules.on_update("disregard_keeps_entry", "disregard", "new.entry_id = old.entry_id"),

    // db_rules watches each row that's added to a table which a rule reads, and a decision adds
    // hundreds of thousands of marks. Those never change, so this trigger only watches disregards.
    db.step(
      "check_disregard_by_trigger",
      """
        create function check_entry_refused() returns trigger language plpgsql as $$
        begin
          if (select bool_and(eligible_in is null) from entry_mark where entry_id = new.entry_id)
              is not true then
            raise check_violation using
              message = 'that entry was not refused', constraint = 'disregard_needs_refusal';
          end if;
          return null;
        end $$;
        create constraint trigger disregard_needs_refusal after insert on disregard
          initially deferred for each row execute function check_entry_refused()
        """,
    ),
    db_rules.drop("disregard_needs_refusal"),

    // An older build would ignore these, and could take a book twice.
    db.step(
      "create_finding",
      """
        create table finding (
          id bigserial primary key,
          first jsonb not null,
          second jsonb not null,
          same boolean not null,
          reason text not null)
        """,
    ).block_rollback(),

    // Like a mark, this is stored for each entry of a decided year, and respelling.stet adds it for
    // the years that are decided already. An older build would decide a year without storing any.
    db.step(
      "create_short_title",
      """
        create table short_title (
          short_title text not null,
          entry_id bigint not null references entry,
          primary key (short_title, entry_id));
        create index short_title_by_entry on short_title (entry_id);
        alter table year_to_respell drop constraint decided_year_is_closed;
        insert into year_to_respell select year from prize_year where is_decided
          on conflict do nothing;
        alter table year_to_respell add constraint decided_year_is_closed check (false) not valid;
        create or replace function check_year_undecided() returns trigger language plpgsql as $$
        declare
          years integer[];
        begin
          if tg_table_name in ('entry_mark', 'short_title') then
            years = array(
              select year from entry where id in (select entry_id from changed)
              except select year from year_to_respell);
          else
            years = array(select distinct year from changed);
          end if;
          if (select bool_or(is_decided)
              from (select is_decided from prize_year where year = any(years) for share) locked) then
            raise check_violation using
              message = 'that year has been decided', constraint = 'decided_year_is_closed';
          end if;
          return null;
        end $$;
        create trigger no_late_insert after insert on short_title
          referencing new table as changed execute function check_year_undecided()
        """,
    ).block_rollback(),
    db_rules.on_update("short_title_is_final", "short_title", "false"),
    db_rules.on_delete("short_title_is_kept", "short_title", "false"),

    // A foreign key is checked for each row, and this one took a fifth of a large decision. The
    // trigger checks a batch at a time, and that the year is the entry's own.
    db.step(
      "check_eligible_in_by_trigger",
      """
        create function check_eligible_in() returns trigger language plpgsql as $$
        begin
          if exists (
              select from (select distinct entry_id, eligible_in from changed) added
              where eligible_in <> (select year from entry where id = added.entry_id)) then
            raise check_violation using
              message = 'that entry is of another year', constraint = 'eligible_in_own_year';
          end if;
          return null;
        end $$;
        create trigger eligible_in_own_year after insert on entry_mark
          referencing new table as changed execute function check_eligible_in();
        alter table entry_mark drop constraint entry_mark_eligible_in_fkey
        """,
    ),

    // The administrators' version of a report, if it differs by naming a rival's entry. An older
    // build would drop `same_as` from a decided year's results.
    db.step("add_admin_report", "alter table report add admin_report jsonb").block_rollback(),

    // An older build would read a sign such as ™ as letters, and could take a book twice.
    db.step("respell_ownership_signs", respell_decided_years).block_rollback(),

    // An older build would store short titles in which an invisible character hides an article.
    db.step("respell_short_titles", respell_decided_years).block_rollback(),

    // A decision reads these tables. Postgres could treat it as earlier than a write to one, and
    // yet save it after that write was answered. So each write reads what a decision writes. The
    // two then conflict, and whichever ends later is run again.
    db.step(
      "conflict_with_decisions",
      """
        create function conflict_with_decisions() returns trigger language plpgsql as $$
        begin
          perform from prize_year where not is_decided;
          return null;
        end $$;
        create trigger counts_in_decisions before insert or update or delete on imprint
          execute function conflict_with_decisions();
        create trigger counts_in_decisions before insert or update or delete on sale
          execute function conflict_with_decisions();
        create trigger counts_in_decisions before insert or update or delete on shortlisting
          execute function conflict_with_decisions();
        create trigger counts_in_decisions before insert or update or delete on ruling
          execute function conflict_with_decisions();
        create trigger counts_in_decisions before insert or update or delete on finding
          execute function conflict_with_decisions();
        create trigger counts_in_decisions before insert or update or delete on disregard
          execute function conflict_with_decisions()
        """,
    ),
  ]
}
