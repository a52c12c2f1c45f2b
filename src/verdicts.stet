// What the statement shows about one order.
import ./differences { Difference }
import ./histories { History }
import ./matches { Matches }

pub type Verdict =
  | no_remark  // There's no statement, or it has nothing to add.
  | differs(List<Difference>)

// `at` is the order's position among those that were matched.
pub fn judge(history: History, at: Size, matched: Matches) -> Verdict {
  found = differences.find(history.order.ledger, matched.by_order[at])
  if found.is_empty() { :no_remark } else { :differs(found) }
}
