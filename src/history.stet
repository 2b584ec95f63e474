// The history of who has written a paper with whom, which the chair fills.
import codec
import json { Json }
import sha256
import sql { Row }
import server/db { Tx }
import server/http { Staff }
import server/verbs { Verbs }
import ./access { Papers }
import ./addresses { Address }
import ./coauthors { Bits, Coauthors }
import ./stored_plan

pub fn add_routes(edit router: http.Router<Text>) {
  // A bibliography's other fields, such as titles, may be left in.
  options = http.Options {
    ..stored_plan.route_options,
    max_body: 4 << 20,
    ignores_unknown_names: true,
  }

  router.with(options, group => group.change("POST /history", add))

  // At the quotas this is as much as thirteen imports, and takes about 10 s.
  slow = http.Options { ..stored_plan.route_options, cpu: 30s, time_limit: 2m }
  router.with(slow, group => group.change("POST /history/submissions", add_submissions))

  router.change("DELETE /history", clear)
}

data PastPaper is Row { authors: List<Address> }
data History is Json { papers: List<PastPaper> }
data PastAuthor is Row { work: Text, address: Address }

fn add(chair: Staff<Text>, edit tx: Tx, history: History) {
  record(edit tx, chair, history.papers)
  stored_plan.release_after_import(edit tx)
}

fn add_submissions(chair: Staff<Text>, edit tx: Tx) {
  record(edit tx, chair, tx.all<PastPaper>("select authors from {access.papers_for_chair(chair)}"))
  stored_plan.release_after_import(edit tx)
}

fn record(edit tx: Tx, chair: Staff<Text>, papers: [PastPaper]) {
  var rows = List<PastAuthor>()
  for paper in papers {
    work = work_id(paper)
    for address in Set.of(paper.authors) { rows.push(PastAuthor { work, address }) }
  }

  _ = tx.insert_all_new_and_count(access.history_for_chair(chair), "work, address", rows)
}

// A past paper is known by its authors, so importing it again adds nothing.
fn work_id(paper: PastPaper) -> Text {
  authors = paper.authors.map(author => author.lowercase).sorted().join(" ")
  codec.hex(sha256.sha256(authors)[..16])
}

fn clear(chair: Staff<Text>, edit tx: Tx) {
  tx.execute("delete from {access.history_for_chair(chair)}")
}

// Whether any of `people` has written with any of `others`. It reads only their own rows, where
// `past_coauthors` may read the whole history.
pub fn have_written_together(edit tx: Tx, people: [Address], others: [Address]) -> Bool {
  // After a large import, Postgres may not yet know that the index is quicker.
  shared_work = query_without<Text>(
    edit tx,
    "enable_seqscan",
    """
      select work from {access.history()} where address = any({people}::text[])
      intersect select work from {access.history()} where address = any({others}::text[]) limit 1
      """,
  )

  not shared_work.is_empty()
}

// Sends a query with one of the planner's settings turned off, and then puts the setting back for
// the rest of the transaction.
fn query_without<R: Row + Owned>(edit tx: Tx, setting: Str, query: sql.Statement<R>) -> List<R> {
  _ = tx.one<Text>("select set_config({setting}, 'off', true)")
  rows = tx.all<R>(query)
  _ = tx.one<Text>("select set_config({setting}, null, true)")
  rows
}

// `bits` says which of the people who were asked about have written with this author.
data Coauthor is Row { address: Text, bits: Bits }

// Returns, for each of `people` in order, the authors of `papers` whom they've written with.
pub fn past_coauthors(edit tx: Tx, people: [Address], papers: sql.Rows<Papers>) -> List<Coauthors> {
  claim if succeeds {
    result.size == people.size
      and any Tx.all<Coauthor>(_, _) returned rows { has_just(result, rows) }
  }

  // The bits are gathered for each past paper and then for each author, so that no step has a row
  // for each pair. Postgres may still be planning for the history as it was before a large import,
  // and a nested loop would then take minutes.
  rows = query_without<Coauthor>(
    edit tx,
    "enable_nestloop",
    """
      with written as (
        select mine.work,
          bit_or((select rpad('1', {people.size}::int, '0')::varbit) >> (asked.place - 1)::int) as bits
        from unnest({people}::text[]) with ordinality asked (address, place)
          join {access.history()} mine on mine.address = asked.address
        group by mine.work
      ), coauthor as (
        select theirs.address, bit_or(written.bits) as bits
        from written join {access.history()} theirs on theirs.work = written.work
        where theirs.address in (select unnest(paper.authors) from {papers})
        group by theirs.address
      )
      select address, array(
        select substring(coauthor.bits from generate_series(1, {people.size}::int, 64) for 64)::bit(64)::int8
      ) as bits
      from coauthor
      """,
  )

  by_person(people.size, rows)
}

fn by_person(count: Size, rows: [Coauthor]) -> List<Coauthors> {
  claim result.size == count and has_just(result, rows)

  bits_by_author = Frozen.of(Map.of(rows, row => (row.address, row.bits)))
  List.filled_by(count, place => Coauthors { bits_by_author, place })
}

// No pair is lost, and none is added, given that the statement has one row for each author.
spec fn has_just(people: [Coauthors], rows: [Coauthor]) -> Bool {
  if every i in 0..rows.size {
    every j in 0..i { rows[i].address != rows[j].address }
  } {
    every place, theirs in people {
      every author: Address {
        theirs.has(author) == any row in rows {
          row.address == author.lowercase and coauthors.is_set(row.bits, place)
        }
      }
    }
  }
}
