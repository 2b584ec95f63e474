// What reviewers say of papers, and what that adds to an assignment's total.
import json { Json }
import sql { Row }
import ./addresses { Address }
import ./solver { Points }

pub type Bid = eager | willing | unwilling
pub Bid is Json
pub Bid is Row

// A reviewer who hasn't bid is chosen before one who is unwilling.
pub table points(bid: Bid?) -> Points {
  some(:eager)     => 2
  some(:willing)   => 1
  none             => 0
  some(:unwilling) => -1
}

// Each reviewer's bids, by paper id.
pub type BidsByReviewer = Map<Address, Map<Int, Bid>>

pub fn points_for(placed: BidsByReviewer, reviewer: Address, paper_id: Int) -> Points {
  points(placed.get(reviewer)?.get(paper_id))
}
