// What reviewers say of papers, and what that adds to an assignment's total.
import json { Json }
import sql { Row }
import ./solver { Points }

pub type Bid = eager | willing | unwilling
pub Bid is Json
pub Bid is Row

// A reviewer who hasn't bid is chosen before one who is unwilling.
pub table points(bid: Bid?) -> Points {
  some(:eager)     => 2
  some(:willing)   => 1
  none             => 0
  some(:unwilling) => -1
}
