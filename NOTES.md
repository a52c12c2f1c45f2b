# Notes

## Open questions
- **Which orders does a lost message belong to?** A missing sequence number doesn't say. Every order
  that was open at the time is marked uncertain. An order that had already finished isn't, though
  the lost message could have canceled one of its fills. The gap itself is always listed.
- **Do the links carry one FIX session or two?** The spec doesn't say, so the logs decide. Messages
  with the same sender and target share one numbering, unless the two logs use one number for
  different messages.
- **Is a log that starts above number 1 missing something?** It's taken to be a log that was started
  mid-session, and not a gap. Nor can numbers show a loss after a log's last line.

## Rules that must always hold
1. A fill counts once, however often it's repeated and on whichever links.
2. An order's filled quantity is the exact sum of its fills, each as last corrected, without the
   canceled ones.
3. An amendment that's rejected, or not yet confirmed, leaves the earlier price and quantity in force.
4. An order has one history under all of its identifiers, and no other order's messages are in it.
5. An order with a gap in its messages is marked uncertain.
6. An order is listed as disagreeing exactly when its final quantities differ from the exchange's.

## Other rules
- Reports keep their link's order, and TransactTime decides between the links. Within one tick of
  that clock they follow CumQty. If a fill is corrected or canceled in a tick in which both links
  carry reports, several orders of events may fit. A wrong choice among them can flag a sound order.
