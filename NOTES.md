# Notes

## Open questions
None.

## Rules that must always hold
1. A fill counts once, however often it's repeated and on whichever links.
2. An order's filled quantity is the exact sum of its fills, each as last corrected, without the
   canceled ones.
3. An amendment that's rejected, or not yet confirmed, leaves the earlier price and quantity in force.
4. An order has one history under all of its identifiers, and no other order's messages are in it. A
   restart, a refused request or a mass cancel never silently puts one there.
5. An order is listed as disagreeing exactly when its final quantities differ from the exchange's.
6. An order with a gap in its messages is marked uncertain. A loss that the numbers show is listed, and
   marks the orders that were open during it, whether or not the numbers start again before or after.
7. Where the logs show how the links are numbered and nothing was lost, no gap is listed.
8. A number from one side of a restart never fills a gap on the other, except that a resend first
   sent in the very tick of a restart is taken to follow it.
9. A correction or a bust with its trade's time gives the same final figures as one with its own,
   where the logs show when it was first sent.
10. An open order that's never heard of after a session breaks off is uncertain, and no other order
    gets that reason.
11. Every statement row that isn't skipped, and every standing fill, is either paired with exactly one
    equal counterpart or listed.
12. A statement never changes an order's events, final figures, reasons or disagreements. It only takes
    an order off the Uncertain list if its standing fills are exactly the statement's rows for it, and
    the order keeps its mark.
13. A session or business reject never changes an order's fills. One that names no request changes no
    history, and only counts toward the sequence numbers.
14. One refusal never answers two sendings of a request.

## Other rules
These are the rules that neither SPEC.md nor README.md gives.

### Identifiers
- The logs are for one firm at one exchange, with no ClOrdID used for two new orders.
- The exchange's OrderID links identifiers too, unless it's on a request or a rejection. Two new orders
  with different ClOrdIDs are never joined.
- Placeholders link nothing. Those are an OrderID of NONE or 0, an OrigClOrdID of NONE, and on an
  execution report a ClOrdID of NONE beside an OrderID, or an OrigClOrdID of 0 unless it's a
  replacement.

### Copies and repeats
- Copies of a fill have the same ExecID, and copies of a request the same ClOrdID. If they differ,
  the first original that was sent is used.
- A status report with the same TransactTime and CumQty as an earlier one is a copy.
- A repeat with no ExecID, TransactTime or OrigSendingTime is a copy of the last report that said the
  same. It has to be marked as a repeat, unless it confirms an amendment.

### The order of the rows
- Reports keep the order of any link that carried them, even if its clock is set back. A resend is
  placed by its OrigSendingTime, and a copy that comes after newer reports shows no order.
- Where neither link shows the order, TransactTime decides. Within one tick of that clock reports
  follow CumQty, and then the order's identifiers. If a fill is corrected or canceled in such a tick,
  several orders of events may fit. A wrong choice among them can flag a sound order.
- A correction or a bust is taken to have its trade's time if its TransactTime is no later than the
  trade's, or the trade is missing. It's placed by when it and the other reports were first sent. If
  it's only seen as a repeat with no OrigSendingTime, it goes where CumQty fits, between the trade and
  the repeat, and counts as being in one tick with any report between those.
- Two corrections of one fill, or two changes of the terms, make the order uncertain if they come in
  one tick, or the second is a repeat with no time of its own, and neither a link nor their
  identifiers show which was last.

### Fills and terms
- A correction or a cancellation may name a fill or any correction of it. One whose fill is missing
  isn't applied, and nor is a correction of a canceled fill.
- A canceled fill reopens its quantity, as in FIX, unless the order has ended. At an exchange that
  doesn't reopen it, the order is listed as disagreeing on its open quantity.
- A confirmed amendment takes its quantity from the firm's request, and its price from the exchange's
  report. If one doesn't say, the other is used, and then the earlier value.
- An order that was rejected or done for the day is open again if the exchange goes on working it. It
  may then be accepted under a new OrderID if it was done for the day. Any other acceptance under a
  second OrderID makes it uncertain.
- A quantity may be written as `100.00`. One that's fractional, negative or above 2^63 - 1 makes its
  message unusable and its order uncertain. Totals and prices have no limit.

### The exchange's figures
- If reports leave a figure out, the last CumQty stands, the last OrderQty stands until the terms
  change, and the last LeavesQty stands through pending and status reports. Otherwise it isn't
  compared.
- A report or a reject that ends the order counts as a LeavesQty of 0, whatever it says.
- The figures on a copy aren't compared, and nor are those on a rejection of anything but the order
  itself. A pending report that gives the quantity that was asked for only counts for its CumQty.
- An OrdStatus of partly filled or finished, on a rejection too, makes the order uncertain if its
  history doesn't get that far. So does a CumQty, on a copy or a rejection, that it never had.

### Sequence numbers and restarts
- A log that starts above number 1 has no gap there, unless it carries on the other link's session.
- Numbers start again at a logon whose number had already been reached, with or without
  ResetSeqNumFlag. If one side's logon is lost, the other's shows the restart, provided that the next
  number had been reached too. If both are, it's seen at the first number that's used for a second
  message, or is below all those since the last restart. A resend never starts them again.
- A resend belongs to the side of a restart that its OrigSendingTime gives, or else to where it's
  seen. One with PossResend has a new number, so it always belongs where it's seen.

### Gaps
- A resend or a gap fill closes a gap. A SequenceReset that isn't a gap fill doesn't.
- Numbers that are lost just after a restart are a gap from the last message before the restart.
- An unreadable line is a gap by itself only where sequence numbers couldn't show its loss, as at the
  end of a log or at number 1. That gap takes in the lines on each side, and its own SendingTime if
  that can be made out.
- An order had begun by the earliest time on its messages, or on the exchange's next line in the log
  that placed it. So the firm's clock may be ahead, but the exchange's links have to share a clock.
- An order is clear of a gap if the message just before the gap finished it, or the one just after
  began it. A repeat with PossResend, or without OrigSendingTime, doesn't count as beginning it.

### Sessions that break off
- The exchange is whoever sends reports, or receives requests. In a session with none, and with names
  that aren't seen elsewhere, it's the party that's seen second.
- A session's last message may be a resend. If both links carry it, the first copy is named. An order
  that's sent after it wasn't open at that break.
- On a break's own link, the lines show whether an original came after it. Otherwise the time of
  first sending has to be later, unless the message follows that session's restart. Of two sessions
  that break off in one tick, microwave's is named.
- After a break, an execution report counts even if it can't be used. A cancel reject, a reject or a
  copy doesn't.

### Sendings and refusals
- A rejection by execution report ends the order if it has the ClOrdID of the order or of a confirmed
  amendment, and doesn't say that it's for a duplicate. But if that request was sent twice and accepted,
  the first copy stays in force and the order is uncertain. So it is if an accepted order was resent
  with PossDupFlag and then gets a session or business reject.
- One message in both logs has the same CompIDs, MsgSeqNum and SendingTime in each. A request that
  differs in any of those, or in PossResend, is another sending, even within one tick.
- A resend with PossDupFlag counts in place of its original, if its OrigSendingTime and its number
  both show that the original isn't in the logs.
- Refusals with one ExecID count once. So does one that the other link repeats under a number of its
  own, unless the request took both links.
- A refusal is a second copy's if more sendings came before it than the request has refusals in all.
  So an order that's refused and then sent again is still printed as rejected, and is uncertain.
- A cancel needs no answer, however often it was sent, if its order ends as canceled.

### Session and business rejects
- A reject never names a message from its own sender, even where there are no TargetCompIDs.
- A reject can name a request that can't be used, whose order stays uncertain, but not an unreadable
  line.
- A reject with two RefSeqNums names nothing, and one with two Texts shows neither. Its TransactTime
  is ignored, and it has no say in the order of the other reports.
- A reject is a copy of the last one for its ClOrdID with the same Text, unless one log shows that they
  were first sent at two times. It's never a copy of a report or a cancel reject.
- A resent reject's original has its CompIDs, its RefSeqNum and its OrigSendingTime, or if it gives no
  time, is the last with its Text. That's looked for in its own log, and then in the other. If there's
  none, the resend is on the side of a restart that its OrigSendingTime gives.
- A restart in either direction comes between a message and a reject, whichever log shows it. But a
  request that follows the firm's restart is on the new side, even before the exchange's logon. And a
  reject can name a request that's resent with PossDupFlag from before a restart, if only the other log
  has lines from then, and the new numbers never reach its own.

### A ClOrdID that a refused request shares
- An OrigClOrdID with that value names the order that was accepted under it, or else the one that
  wasn't refused. A report's own OrigClOrdID outranks its OrderID.
- A refusal with no OrigClOrdID is for a request that's still waiting, even if it has the other order's
  OrderID. If two are waiting and its OrderID doesn't choose, both orders are uncertain.
- A report under a refused amendment's or cancel's ClOrdID shows an order from before the logs if it
  has another OrderID than that request's order. One with no OrderID does too, and marks both, unless
  it's a status report. A pending report never does.

### Mass cancels
- A mass cancel is known by its request or by the exchange's answer (35=r). If both are missing, a
  ClOrdID that cancels two orders is still taken for one, and they're uncertain for its missing request.
- A refusal or a pending report that names no order is in no history. Any other report that names none
  gets an uncertain history of its own, under the mass cancel's ClOrdID.
- If a report has only an OrderID that two orders were accepted under, both are uncertain.
- If a mass cancel reuses a request's ClOrdID, only cancellations and pending reports are taken for its.

### The statement
- Column names and fields are taken as written, with their case and spaces. A line of only spaces is
  blank. An empty `client_id` is none. Bytes that aren't UTF-8 are read as U+FFFD.
- A statement is also refused, with its line, if it's empty, has a stray or unclosed quote or a lone
  CR, or names one of the five columns twice.
- If a row's `exec_id` is both one fill's own and that of another's correction, it names the first. The
  ExecID of a bust, or of a correction that wasn't applied, names a missing fill.
- A fill that was reported with quantity 0 counts as canceled.
- Only an uncertain order with no differences gets an `unconfirmed:` line. A request that can't be
  used counts there as having no answer, until a report or a rejection answers its ClOrdID.

## Known limits
README.md gives some more, each beside its rule.

### A loss or a fault that marks no order
- A gap doesn't mark an order that had finished, which includes one that was done for the day, even if
  it's good till canceled and the gap is on the next day. A lost or garbled bust of a filled order
  leaves it printed as filled, with only the gap listed, unless a statement is given.
- If both links die, no order is marked, however long the firm goes on trying to log on. Only the
  exchange's messages show a break.
- A lost logon shows no restart if the next number is past all of those before it, so there's no break.
- Gap fills are trusted to skip only session messages. If one skips a report, no gap is listed.
- A line with neither BodyLength nor CheckSum is trusted to be whole, so `32=30` cut to `32=3` is a
  fill of 3.
- A garbled last line whose time can't be made out ends its gap at the line before. An order that
  began later on the other link isn't marked.
- The clocks are trusted in two cases where the lines show no order. A resend that was first sent just
  as the clock was set back is placed too early, so an earlier correction can win with no flag. And if
  the firm's clock is ahead, a new order isn't marked for a gap that ends just then on the other link.
- A resend that was first sent in a restart's tick may fill a gap after the restart, and leave its own
  open (rule 8).

### A history that can be wrong
- An order from before the logs takes its first terms from a pending report that echoes an amendment,
  even if that's then rejected, which breaks rule 3. It's uncertain like any such order, but if only
  the price was amended, a statement can confirm it at the refused price.
- The exchange's price is never compared. An order that's sent at 10 and accepted with `44=9.95` is
  printed at 10.00, and a status report that clears a break's mark doesn't show a lost change of price.
- The other figures on a status report that's taken for a copy are ignored, so a new OrderQty or
  LeavesQty there is no disagreement.
- An order stays open and unmarked after a status report with `39=8` (rejected) and no LeavesQty, or
  after a cancel reject with `39=8|102=1`, which says that the exchange doesn't know it.
- A partial cancel, such as `150=4|39=0|38=100|151=60`, ends the order, with open 0.
- If two orders share an OrderID, a fill with no ClOrdID goes to the first, whatever its symbol and
  side. Neither is marked as uncertain for that.
- A ClOrdID is only sorted out between two orders if the logs have a refusal under it. If that's lost,
  its reports go to one of them, and only a gap, a break or an unanswered request marks them.
- A reject's RefMsgType (372) isn't checked. One whose RefSeqNum names an accepted order that was only
  sent once ends that order, with no mark.

### A flag where nothing is wrong
- A confirmed cancel "has no answer" if the exchange later reports its order as done for the day.
- A restart and a move to the other link within one tick can list a gap where nothing was lost, and
  mark the open orders, which breaks rule 7.
- A logon at 1 that the exchange refuses as too low counts as a restart. If the firm then logs on at 6,
  messages 2 to 5 are a gap, and the open orders are uncertain.
- A reject that's first seen after the firm's restart, and before the exchange's, names nothing from
  before them. That request has no answer.
- After a break, a report doesn't count if it's only seen as a repeat, with no OrigSendingTime and no
  TransactTime after the break, as it may be an earlier report. If it was lost in the break itself, its
  order is marked though it's right.

### Malformed requests
- An amendment that's refused for having no OrigClOrdID becomes an uncertain order of its own, though
  it has its order's OrderID.
- A new order with two Symbols is an unreadable line and a gap, and its reject isn't shown.
- If an amendment is refused, and then sent with other terms under the same ClOrdID and confirmed, the
  order gets the refused quantity. It's marked as uncertain, and disagrees with the exchange's figures.

### The statement
- If several orders have a row's `client_id`, its `order_id` doesn't choose among them, so the row has
  no order. That includes a ClOrdID that a refused request reused. The row then only holds back an
  order with its OrderID or with an unanswered request, so another that shares its `client_id` can be
  confirmed.

### Speed
- A full resend takes quadratic time where each link has its own session, with the same CompIDs, and
  their numbers keep in step. The report is right, but a million lines can take over a minute.
