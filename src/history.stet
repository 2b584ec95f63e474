// The imported history of who has written a paper with whom.
import codec
import json { Json }
import sha256
import sql { Row }
import server/db { Tx }
import server/http { Staff }
import server/verbs { Verbs }
import ./access
import ./addresses { Address }
import ./stored_plan

pub fn add_routes(edit router: http.Router<Text>) {
  // A bibliography's other fields, such as titles, may be left in.
  options = http.Options {
    ..stored_plan.route_options,
    max_body: 4 << 20,
    ignores_unknown_names: true,
  }

  router.with(options, group => group.change("POST /history", add))
  router.change("DELETE /history", clear)
}

data PastPaper { authors: List<Address> }
data History is Json { papers: List<PastPaper> }
data PastAuthor is Row { work: Text, address: Address }

fn add(chair: Staff<Text>, edit tx: Tx, history: History) {
  var rows = List<PastAuthor>()
  for paper in history.papers {
    work = work_id(paper)
    for address in Set.of(paper.authors) { rows.push(PastAuthor { work, address }) }
  }

  _ = tx.insert_all_new_and_count(access.history_for_chair(chair), "work, address", rows)
  stored_plan.release_conflicted_papers(edit tx)
}

// A past paper is known by its authors, so importing it again adds nothing.
fn work_id(paper: PastPaper) -> Text {
  authors = paper.authors.map(author => author.lowercase).sorted().join(" ")
  codec.hex(sha256.sha256(authors)[..16])
}

fn clear(chair: Staff<Text>, edit tx: Tx) {
  tx.execute("delete from {access.history_for_chair(chair)}")
}

data Coauthor is Row { of_whom: Address, address: Address }

// Returns, for each of `people`, the authors of submitted papers whom they've written with.
pub fn past_coauthors(edit tx: Tx, people: [Address]) -> Map<Address, Set<Address>> {
  claim if succeeds {
    any Tx.all<Coauthor>(_, _) returned pairs { has_just(result, pairs) }
  }

  by_person(people, tx.all<Coauthor>("""
    select distinct mine.address as of_whom, theirs.address
    from {access.history()} mine join {access.history()} theirs on theirs.work = mine.work
    where mine.address = any({people}::text[])
      and theirs.address in (select unnest(paper.authors) from {access.all_papers()})
    """))
}

fn by_person(people: [Address], pairs: [Coauthor]) -> Map<Address, Set<Address>> {
  claim has_just(result, pairs)

  var coauthors = Map.of(people, person => (person, Set<Address>()))
  for at, found in pairs {
    invariant has_just(coauthors, pairs[..at])

    coauthors.get_or_insert(found.of_whom, Set()).add(found.address)
  }

  coauthors
}

// No pair is lost, and none is added.
spec fn has_just(coauthors: Map<Address, Set<Address>>, pairs: [Coauthor]) -> Bool {
  (every pair in pairs {
    coauthors.get(pair.of_whom) is some(theirs) and theirs.has(pair.address)
  })
    and every person, theirs in coauthors {
      every other in theirs {
        any pair in pairs { pair.of_whom == person and pair.address == other }
      }
    }
}
