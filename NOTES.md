# Notes

## Open questions
- **Which orders does a lost message belong to?** A missing sequence number doesn't say. Every order
  that was open at the time is marked uncertain. An order that had already finished isn't, though
  the lost message could have canceled one of its fills. The gap itself is always listed.
- **Do the links carry one FIX session or two?** The spec doesn't say, so the logs decide. Messages
  with the same sender and target share one numbering, unless the two logs use one number for
  different messages.
- **Is a log that starts above number 1 missing something?** It's taken to be a log that was started
  mid-session, and not a gap. Nor can numbers show a loss after a log's last line.
- **Does a canceled fill reopen its quantity?** It does here, as in FIX, unless the order has ended.
  At an exchange that doesn't reopen it, the order is listed as disagreeing on its open quantity.
- **How long is an identifier unique?** The logs are taken to be for one firm at one exchange, with
  no ClOrdID used for two new orders. If one is, they share a history, marked uncertain if they differ.

## Rules that must always hold
1. A fill counts once, however often it's repeated and on whichever links.
2. An order's filled quantity is the exact sum of its fills, each as last corrected, without the
   canceled ones.
3. An amendment that's rejected, or not yet confirmed, leaves the earlier price and quantity in force.
4. An order has one history under all of its identifiers, and no other order's messages are in it.
5. An order with a gap in its messages is marked uncertain.
6. An order is listed as disagreeing exactly when its final quantities differ from the exchange's.

## Other rules
- Reports keep their link's order, and TransactTime decides between the links. Within one tick of
  that clock they follow CumQty. If a fill is corrected or canceled in a tick in which both links
  carry reports, several orders of events may fit. A wrong choice among them can flag a sound order.
- Copies of a fill have the same ExecID, and copies of a request the same ClOrdID. If they differ, the
  first original that was sent is used.
- A correction or a cancellation may name a fill or any correction of it. One whose fill is missing
  isn't applied, and nor is a correction of a canceled fill.
- A confirmed amendment takes its quantity from the firm's request, and its price from the exchange's
  report. If one doesn't say, the other is used, and then the earlier value.
- The exchange's OrderID links identifiers too, but two new orders with different ClOrdIDs are never
  joined.
- Rejecting a second copy of an order or an amendment leaves the first in force. If the order was
  sent twice and accepted, and the rejection doesn't say that it's for a duplicate, it's uncertain.
- A session-level or business-level reject isn't an answer, so its request stays unanswered.
- An order that was rejected or done for the day is open again if the exchange goes on working it.
- A resend or a gap fill closes a gap. A SequenceReset that isn't a gap fill doesn't.
- An unreadable line is a gap by itself only where sequence numbers couldn't show its loss, as at the
  end of a log. A line with neither BodyLength nor CheckSum is trusted to be whole.
- A quantity may be written as `100.00`. One that's fractional, negative or above 2^63 - 1 makes its
  message unusable and its order uncertain. Totals and prices have no limit.
- A figure that the exchange's last report leaves out isn't compared, except that its last CumQty
  stands. The figures on a rejected amendment or duplicate are ignored.
