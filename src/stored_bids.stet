// Loads everyone's bids, for a run.
import sql { Row }
import server/db { Tx }
import ./access
import ./addresses { Address }
import ./bids { Bid, BidsByReviewer }

data SameBids is Row { reviewer: Address, level: Bid, paper_ids: List<Int> }

pub fn load(edit tx: Tx) -> BidsByReviewer {
  claim if succeeds {
    any Tx.all<SameBids>(_, _) returned groups { has_just(result, groups) }
  }

  by_reviewer(tx.all<SameBids>("""
    select reviewer, level, array_agg(paper_id) as paper_ids from {access.all_bids()}
    group by reviewer, level
    """))
}

fn by_reviewer(groups: [SameBids]) -> BidsByReviewer {
  claim has_just(result, groups)

  var placed = BidsByReviewer()
  for at, group in groups {
    invariant has_just(placed, groups[..at])

    add_bids(edit placed.get_or_insert(group.reviewer, Map()), group)
  }

  placed
}

fn add_bids(edit theirs: Map<Int, Bid>, group: SameBids) {
  claim every id: Int {
    theirs.get(id) == if group.paper_ids.has(id) { some(group.level) } else { (old theirs).get(id) }
  }

  for paper_id in group.paper_ids { theirs[paper_id] = group.level }
}

// No bid is lost, added or altered.
spec fn has_just(placed: BidsByReviewer, groups: [SameBids]) -> Bool {
  (every group in groups {
    every id in group.paper_ids {
      placed.get(group.reviewer) is some(theirs) and theirs.has(id)
    }
  })
    and every reviewer, theirs in placed {
      every id, bid in theirs {
        any group in groups {
          group.reviewer == reviewer and group.level == bid and group.paper_ids.has(id)
        }
      }
    }
}
