// An event usually finds its order by its ClOrdID, as chains.stet links them. These steps first
// refile the events whose ClOrdID would lead to the wrong order.
import ./events { Event }
import ./mass_cancels
import ./reuse

// `mass_ids` has the ClOrdIDs of the mass cancels in the logs.
pub fn refile(edit events: List<Event>, mass_ids: Set<Text>) {
  unseen_ids = mass_cancels.unseen_ids(events)
  if not mass_ids.is_empty() or not unseen_ids.is_empty() {
    mass_cancels.refile_answers(edit events, mass_ids, unseen_ids)
    mass_cancels.drop_overall_answers(edit events)
    mass_cancels.mark_shared_exchange_ids(edit events)
  }

  // This comes last, as it links the orders to learn whose each OrderID is. A mass cancel's ClOrdID
  // would join its orders there, and would look reused if it had been refused.
  reuse.settle(edit events)
}
