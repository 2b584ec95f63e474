// The tables, and how accounts are kept. The steps below are a history, and this is what they add
// up to today. Bring it up to date when you add one.
//
// ## Tables
// The library has others, for accounts, sessions, mailed codes, jobs and repeated requests.
// - person: the address of each account.
// - reviewer: each address that the chair has listed, with its load cap. It may have no account.
// - paper: its submitter, title, abstract and authors, the count `coauthors_removed`, and an
//   `unassigned_reason`, which is null if it has a panel.
// - bid, declaration: a person's bid on a paper, and a conflict that they've declared with one.
// - lasting_declaration: who had declared a conflict with one of a submitter's deleted papers.
// - past_author: each author of each paper in the history.
// - webmail_domain: a copy of the list in addresses.stet.
// - assignment, old_seat: each member of a paper's panel, and of its old panel.
// - run: each run's kind, status and numbers. An index lets only one be running.
// - repair_change: who joined and left each paper that a repair filled.
// - plan_turn: one row, which a run updates in order to have the plan to itself.
//
// Deleting a paper deletes its bids, declarations, panel and old panel.
//
// ## Checks
// A change that would break one is refused, so a change that brings a conflict has to take the
// panel away too. The first is a foreign key, and the rest are checked at the commit.
// - reviewer_is_confirmed: whoever is assigned has an account. They also have to be listed.
// - three_reviewers_or_a_reason: a paper has one or the other.
// - whole_old_panel_only_if_unassigned: an old panel has three members, and its paper has no panel.
// - within_load_cap: nobody has more papers than their cap.
// - no_declared_conflict, no_author_or_colleague, no_same_institution: no member of a panel has
//   declared a conflict, is an author, or shares a domain or an institution with one.
// - no_past_coauthor: nor has one written with an author. After a change to assignment or
//   past_author, `check_no_past_coauthor` looks at every panel, once. After a change to a paper's
//   authors, `check_new_authors` looks at that paper's.
//
// ## Other triggers
// - keep_declarations and pass_on_declarations copy a deleted paper's declarations to
//   lasting_declaration, and from there to each paper that its submitter adds.
// - count_removed_coauthors keeps a paper's `coauthors_removed`.
// - take_plan_turn and share_plan_turn have changes wait while a run saves its answer. The second
//   is on paper, declaration, reviewer, past_author, assignment and old_seat.
import server/db
import server/db_rules
import server/idempotency_sql
import server/jobs_sql
import server/members
import server/members_sql
import server/session_sql

pub const accounts: members_sql.Accounts = members_sql.Accounts {
  options: members.Options { names: :confirmed_emails },
}

pub type Migrations {}

// At startup the server runs any of these that it hasn't run before. To change a table, add a step
// at the end, and never edit one that has run.
pub Migrations is db.Schema {
  steps = [
    db.app_id("752e0cf1a67ad78b"),
    members_sql.create_table,
    session_sql.create_table,
    idempotency_sql.create_table,
    jobs_sql.create_calls_table,
    members_sql.create_email_code_table,
    db.step(
      "create_person",
      """
        create table person (
          member_id text primary key references st_member on delete cascade,
          address text not null unique)
        """,
    ),
    members_sql.create_reset_table,
    db.step(
      "create_paper",
      """
        create table paper (
          id bigserial primary key,
          submitter_id text not null references person,
          title text not null,
          abstract text not null,
          authors text[] not null);
        create index paper_by_submitter on paper (submitter_id, id)
        """,
    ),
    db.step(
      "create_reviewer",
      """
        create table reviewer (
          id bigserial primary key,
          address text not null unique,
          load_cap bigint not null check (load_cap >= 0))
        """,
    ),
    // These refer to the person, so that they outlast a reviewer's being removed and listed again.
    db.step(
      "create_bid_and_declaration",
      """
        create table bid (
          reviewer text not null references person (address),
          paper_id bigint not null references paper on delete cascade,
          level text not null check (level in ('eager', 'willing', 'unwilling')),
          primary key (reviewer, paper_id));
        create index bid_by_paper on bid (paper_id);
        create table declaration (
          reviewer text not null references person (address),
          paper_id bigint not null references paper on delete cascade,
          primary key (reviewer, paper_id));
        create index declaration_by_paper on declaration (paper_id)
        """,
    ),
    db.step(
      "create_past_author",
      """
        create table past_author (work text not null, address text not null, primary key (work, address));
        create index past_author_by_address on past_author (address, work)
        """,
    ),
    db.step(
      "create_assignment",
      """
        alter table paper add column unassigned_reason text default 'awaiting_run';
        create table assignment (
          paper_id bigint not null references paper on delete cascade,
          reviewer text not null references reviewer (address),
          primary key (paper_id, reviewer));
        create index assignment_by_reviewer on assignment (reviewer)
        """,
    ),
    db_rules.always(
      "three_reviewers_or_a_reason",
      "paper",
      """
        (select count(*) from assignment where paper_id = paper.id)
          = case when unassigned_reason is null then 3 else 0 end
        """,
    ),
    db_rules.always(
      "within_load_cap",
      "reviewer",
      "load_cap >= (select count(*) from assignment where assignment.reviewer = reviewer.address)",
      message: "The reviewer has more papers than that. Reassign some first.",
    ),
    db_rules.always(
      "no_declared_conflict",
      "assignment",
      """
        not exists (
          select 1 from declaration
          where declaration.reviewer = assignment.reviewer and declaration.paper_id = assignment.paper_id)
        """,
    ),
    db.step(
      "create_run",
      """
        create table run (
          id bigserial primary key,
          status text not null check (status in ('running', 'done', 'failed')),
          started_at timestamptz not null default now(),
          ended_at timestamptz,
          assigned bigint,
          unassigned bigint,
          total_bid bigint,
          is_best boolean);
        create unique index one_run_at_a_time on run (status) where status = 'running'
        """,
    ),

    // This is only the first part of the list, and add_regional_webmail_domains has the rest. A
    // test keeps the two together the same as the list in addresses.stet.
    db.step(
      "create_webmail_domain",
      """
        create table webmail_domain (domain text primary key);
        insert into webmail_domain select found[1] from regexp_matches('
          gmail.com googlemail.com
          outlook.com outlook.de outlook.es outlook.fr outlook.jp msn.com
          hotmail.com hotmail.co.uk hotmail.de hotmail.es hotmail.fr hotmail.it
          live.com live.ca live.cn live.co.uk live.de live.fr live.it live.nl
          yahoo.com yahoo.ca yahoo.co.in yahoo.co.jp yahoo.co.uk yahoo.com.au yahoo.com.br
          yahoo.de yahoo.es yahoo.fr yahoo.it ymail.com rocketmail.com aol.com
          icloud.com me.com mac.com
          proton.me protonmail.com protonmail.ch pm.me tuta.com tuta.io tutanota.com
          fastmail.com fastmail.fm hey.com mail.com mailbox.org posteo.de zoho.com zohomail.com
          gmx.com gmx.at gmx.ch gmx.de gmx.net web.de t-online.de
          free.fr laposte.net orange.fr libero.it seznam.cz wp.pl
          mail.ru bk.ru inbox.ru list.ru yandex.com yandex.ru ya.ru ukr.net
          qq.com foxmail.com 126.com 163.com yeah.net sina.com sohu.com aliyun.com
          naver.com daum.net hanmail.net rediffmail.com
        ', '[a-z0-9.-]+', 'g') found
        """,
    ),
    db_rules.always(
      "no_author_or_colleague",
      "assignment",
      """
        not exists (
          select 1 from paper, unnest(paper.authors) author (address)
          where paper.id = assignment.paper_id and (
            author.address = assignment.reviewer
            or split_part(author.address, '@', -1) = split_part(assignment.reviewer, '@', -1)
              and not exists (
                select 1 from webmail_domain where domain = split_part(assignment.reviewer, '@', -1))))
        """,
    ),

    // Mostly replaced: check_past_coauthors_by_bits has the current `check_no_past_coauthor`, and
    // check_new_authors_by_paper the current trigger on paper. What's still in use from here is
    // `is_first_to_need_check`, and the triggers on assignment and past_author.
    //
    // db_rules would check this again for each row of the history, which is too slow for a large
    // import. So a transaction's first change asks for one check of every assignment, at its
    // commit. That takes no locks, and relies on a transaction's being serializable, or having the
    // plan to itself. The error's code is the one that db_rules uses, which makes it a 500.
    db.step(
      "no_past_coauthor",
      """
        create function is_first_to_need_check() returns boolean language sql as $$
          select case when current_setting('workshop.check_is_due', true) = 'yes' then false
            else set_config('workshop.check_is_due', 'yes', true) = 'yes' end
        $$;
        create function check_no_past_coauthor() returns trigger language plpgsql as $$
        begin
          perform set_config('workshop.check_is_due', 'no', true);
          if exists (
            select mine.address, theirs.address
            from past_author mine join past_author theirs on theirs.work = mine.work
            where mine.address in (select reviewer from assignment)
            intersect
            select reviewer, unnest(authors) from assignment join paper on paper.id = paper_id
          ) then
            raise using errcode = '23R01', constraint = 'no_past_coauthor',
              message = 'the transaction would break the rule no_past_coauthor';
          end if;
          return null;
        end
        $$;
        create constraint trigger no_past_coauthor after insert or update on assignment
          initially deferred for each row when (is_first_to_need_check())
          execute function check_no_past_coauthor();
        create constraint trigger no_past_coauthor after insert or update on past_author
          initially deferred for each row when (is_first_to_need_check())
          execute function check_no_past_coauthor();
        create constraint trigger no_past_coauthor after update of authors on paper
          initially deferred for each row when (is_first_to_need_check())
          execute function check_no_past_coauthor()
        """,
    ),
    db.step(
      "assign_only_confirmed",
      """
        alter table assignment add constraint reviewer_is_confirmed
          foreign key (reviewer) references person (address) not valid
        """,
    ),
    db.step(
      "validate_assign_only_confirmed",
      "alter table assignment validate constraint reviewer_is_confirmed",
    ),

    // The second part of the list that create_webmail_domain began.
    db.step(
      "add_regional_webmail_domains",
      """
        insert into webmail_domain select found[1] from regexp_matches('
          hotmail.be hotmail.ca hotmail.ch hotmail.co.jp hotmail.com.ar hotmail.com.au hotmail.com.br
          hotmail.nl hotmail.se
          live.be live.com.ar live.com.au live.com.mx live.dk live.ie live.in live.jp live.no live.se
          outlook.be outlook.com.au outlook.com.br outlook.in outlook.it outlook.pt
          yahoo.co.id yahoo.com.ar yahoo.com.hk yahoo.com.mx yahoo.com.sg yahoo.com.tw
          yahoo.gr yahoo.ie yahoo.in yahoo.se
          gmx.co.uk gmx.fr gmx.us tutamail.com tutanota.de yandex.by yandex.kz yandex.ua
          139.com sina.cn vip.qq.com nate.com rambler.ru
        ', '[a-z0-9.-]+', 'g') found
        """,
    ),

    // This replaces the function in no_past_coauthor. It makes the same check, with a bit for each
    // reviewer in place of a row for each pair of coauthors. Its plan may date from when the
    // history was small, so it mustn't have a nested loop.
    db.step(
      "check_past_coauthors_by_bits",
      """
        create or replace function check_no_past_coauthor() returns trigger language plpgsql
          set enable_nestloop = off as $$
        begin
          perform set_config('workshop.check_is_due', 'no', true);
          if exists (
            with member as materialized (
              select reviewer, rpad('1', (count(*) over ())::int, '0')::varbit
                >> (row_number() over () - 1)::int as bits
              from assignment group by reviewer
            ), written as (
              select work, bit_or(bits) as bits
              from past_author join member on reviewer = address group by work
            ), coauthor as (
              select address, bit_or(bits) as bits
              from past_author join written using (work) group by address
            ), panel as (
              select paper_id, bit_or(bits) as bits
              from assignment join member using (reviewer) group by paper_id
            )
            select from coauthor join (
              select unnest(authors) as address, bits from panel join paper on paper.id = paper_id
            ) author using (address)
            where bit_count(coauthor.bits & author.bits) > 0
          ) then
            raise using errcode = '23R01', constraint = 'no_past_coauthor',
              message = 'the transaction would break the rule no_past_coauthor';
          end if;
          return null;
        end
        $$
        """,
    ),

    // Departments are one institution. This runs once, to release the panels that were stored
    // before that rule, and no_same_institution then keeps it, beside no_author_or_colleague.
    db.step(
      "release_same_institution",
      """
        with released as (
          update paper set unassigned_reason = 'late_conflict'
          where exists (
            select 1 from assignment, unnest(paper.authors) author (address),
              split_part(assignment.reviewer, '@', -1) mine (domain),
              split_part(author.address, '@', -1) theirs (domain)
            where assignment.paper_id = paper.id
              and split_part(mine.domain, '.', -2) = split_part(theirs.domain, '.', -2)
              and split_part(mine.domain, '.', -1) = split_part(theirs.domain, '.', -1)
              and (split_part(mine.domain, '.', -3) = split_part(theirs.domain, '.', -3)
                or mine.domain !~ '(^|[.])(ac|co|com|edu|go|gov|ne|net|or|org|re|res)[.][a-z][a-z]$')
              and not exists (
                select 1 from webmail_domain where webmail_domain.domain in (mine.domain, theirs.domain)))
          returning id)
        delete from assignment where paper_id in (select id from released)
        """,
    ),
    db_rules.always(
      "no_same_institution",
      "assignment",
      """
        not exists (
          select 1 from paper, unnest(paper.authors) author (address),
            split_part(assignment.reviewer, '@', -1) mine (domain),
            split_part(author.address, '@', -1) theirs (domain)
          where paper.id = assignment.paper_id
            and split_part(mine.domain, '.', -2) = split_part(theirs.domain, '.', -2)
            and split_part(mine.domain, '.', -1) = split_part(theirs.domain, '.', -1)
            and (split_part(mine.domain, '.', -3) = split_part(theirs.domain, '.', -3)
              or mine.domain !~ '(^|[.])(ac|co|com|edu|go|gov|ne|net|or|org|re|res)[.][a-z][a-z]$')
            and not exists (
              select 1 from webmail_domain where webmail_domain.domain in (mine.domain, theirs.domain)))
        """,
    ),

    // A declared conflict outlasts its paper, and passes to those that the account submits later.
    // These are triggers so that they cover every way of deleting or adding a paper, and so that no
    // author's route has to reach the declarations.
    db.step(
      "pass_on_declarations",
      """
        create table lasting_declaration (
          submitter_id text not null references person,
          reviewer text not null references person (address),
          primary key (submitter_id, reviewer));
        create function keep_declarations() returns trigger language plpgsql as $$
        begin
          insert into lasting_declaration (submitter_id, reviewer)
            select old.submitter_id, reviewer from declaration where paper_id = old.id
            on conflict do nothing;
          return old;
        end
        $$;
        create trigger keep_declarations before delete on paper
          for each row execute function keep_declarations();
        create function pass_on_declarations() returns trigger language plpgsql as $$
        begin
          insert into declaration (reviewer, paper_id)
            select reviewer, new.id from lasting_declaration where submitter_id = new.submitter_id;
          return null;
        end
        $$;
        create trigger pass_on_declarations after insert on paper
          for each row execute function pass_on_declarations()
        """,
    ),

    // A row for each member of a paper's old panel. It outlasts the reviewer's being removed.
    db.step(
      "create_old_seat",
      """
        create table old_seat (
          paper_id bigint not null references paper on delete cascade,
          reviewer text not null,
          primary key (paper_id, reviewer))
        """,
    ),
    db_rules.always(
      "whole_old_panel_only_if_unassigned",
      "paper",
      """
        (select count(*) from old_seat where paper_id = paper.id)
          in (0, case when unassigned_reason is null then 0 else 3 end)
        """,
    ),
    db.step(
      "add_run_kind",
      "alter table run add column kind text not null default 'fresh' check (kind in ('fresh', 'repair'))",
    ),

    // This is a record, so it outlasts the paper and the reviewers.
    db.step(
      "create_repair_change",
      """
        create table repair_change (
          run_id bigint not null references run,
          paper_id bigint not null,
          added text[] not null,
          dropped text[] not null,
          primary key (run_id, paper_id))
        """,
    ),

    // This replaces no_past_coauthor's trigger on paper. Any author can change a paper's authors,
    // so that checks the one paper and not every assignment. It has to use the index, even if the
    // history has grown since it was analyzed.
    db.step(
      "check_new_authors_by_paper",
      """
        create function check_new_authors() returns trigger language plpgsql
          set plan_cache_mode = force_custom_plan set enable_seqscan = off as $$
        begin
          if exists (
            select work from past_author
            where address = any(array(select reviewer from assignment where paper_id = new.id))
            intersect
            select work from past_author
            where address = any(array(select unnest(authors) from paper where id = new.id))
          ) then
            raise using errcode = '23R01', constraint = 'no_past_coauthor',
              message = 'the transaction would break the rule no_past_coauthor';
          end if;
          return null;
        end
        $$;
        drop trigger no_past_coauthor on paper;
        create constraint trigger no_past_coauthor after update of authors on paper
          initially deferred for each row execute function check_new_authors()
        """,
    ),

    // A run updates this one row in order to have the plan to itself, and every other change to the
    // plan shares it. A serializable transaction that began before the run's commit then fails, and
    // is run again. The advisory lock makes them queue, or sharers could keep overtaking the run.
    db.step(
      "take_turns_with_runs",
      """
        create table plan_turn (taken bigint not null);
        insert into plan_turn values (0);
        create function take_plan_turn() returns trigger language plpgsql as $$
        begin
          perform pg_advisory_xact_lock('plan_turn'::regclass::int8);
          return null;
        end
        $$;
        create trigger take_plan_turn before update on plan_turn execute function take_plan_turn();
        create function share_plan_turn() returns trigger language plpgsql as $$
        begin
          perform pg_advisory_xact_lock_shared('plan_turn'::regclass::int8);
          perform from plan_turn for share;
          return null;
        end
        $$;
        create trigger share_plan_turn before insert or update or delete on paper
          execute function share_plan_turn();
        create trigger share_plan_turn before insert or update or delete on declaration
          execute function share_plan_turn();
        create trigger share_plan_turn before insert or update or delete on reviewer
          execute function share_plan_turn();
        create trigger share_plan_turn before insert or update or delete on past_author
          execute function share_plan_turn();
        create trigger share_plan_turn before insert or update or delete on assignment
          execute function share_plan_turn();
        create trigger share_plan_turn before insert or update or delete on old_seat
          execute function share_plan_turn()
        """,
    ),

    // This is a trigger so that it covers every way of changing a paper, and nothing can lower it.
    db.step(
      "count_removed_coauthors",
      """
        alter table paper add column coauthors_removed bigint not null default 0;
        create function count_removed_coauthors() returns trigger language plpgsql as $$
        begin
          new.coauthors_removed = old.coauthors_removed
            + (select count(*) from unnest(old.authors) address where address <> all(new.authors));
          return new;
        end
        $$;
        create trigger count_removed_coauthors before update of authors, coauthors_removed on paper
          for each row execute function count_removed_coauthors()
        """,
    ),
  ]
}
