# Reviews

Since these were written, bugs 1 to 3 of each review have been fixed, and so have the four cases under
"A reject can end the wrong order". The rest are known limits.

## 2027-01-08, after session and business rejects (23b46f3)
I read the code, and ran the built program on:
- about 30 hand-written days: rejects that meet resends, restarts, gaps, a dead link or a statement;
  reused identifiers; malformed requests; and a Text that quotes a message.
- 15,000 mutated copies of the logs in golden/. None panicked. In the 3,675 with rejects, turning those
  into heartbeats changed no final quantity, price or filled quantity.
- each log twice over and on both links, a log cut at every byte, CRLF, links, pipes, a folder, a full
  disk, and the report read as a log. I found no bug there.
- up to 500,000 lines: one order with 100,000 fills, amendments or rejects, 20,000 restarts, 2,000
  sessions, 100,000 gaps, and a 6 MB line. The slowest took 7.4 s.

There are three bugs. In each, an order is wrong and isn't marked. Where just one log is shown, the
other is `/dev/null`.

### 1. A refused request that reuses a ClOrdID moves a fill to the wrong order
A1 is amended to A2. A new order then reuses A2 and is rejected as a duplicate, and A1 is filled.

    8=FIX.4.4|35=D|49=FIRM|56=EXCH|34=1|52=20270108-09:30:01|11=A1|55=ACME|54=1|38=100|44=10|
    8=FIX.4.4|35=8|49=EXCH|56=FIRM|34=1|52=20270108-09:30:02|11=A1|37=X1|17=K1|150=0|39=0|14=0|151=100|
    8=FIX.4.4|35=G|49=FIRM|56=EXCH|34=2|52=20270108-09:30:03|11=A2|41=A1|38=100|44=11|
    8=FIX.4.4|35=8|49=EXCH|56=FIRM|34=2|52=20270108-09:30:04|11=A2|41=A1|37=X1|17=K2|150=5|39=0|14=0|151=100|
    8=FIX.4.4|35=D|49=FIRM|56=EXCH|34=3|52=20270108-09:30:05|11=A2|55=BOLT|54=2|38=100|44=7|
    8=FIX.4.4|35=8|49=EXCH|56=FIRM|34=3|52=20270108-09:30:06|11=A2|37=NONE|17=K3|150=8|39=8|103=6|
    8=FIX.4.4|35=8|49=EXCH|56=FIRM|34=4|52=20270108-09:30:07|11=A2|37=X1|17=E1|150=F|39=2|55=ACME|54=1|32=100|31=11|14=100|151=0|

**Right:** A1 is filled, and the BOLT order never traded. The fill has A1's OrderID, symbol and side.
Rule 4 keeps one order's messages out of another's history, and NOTES.md only excuses a ClOrdID that's
used for two *new* orders. At the least, both should be uncertain.

**It printed** `Order A1: buy ACME, open` with `filled 0, open 100`, and `Order A2: sell BOLT, filled`.
Nothing is listed, and it exits with 0.

Two more inputs go the same way:
- The new order A2 comes first and gets a Reject (35=3), and the amendment then uses that ClOrdID.
- An order B1 was placed before the logs begin. An amendment with `11=B1|41=A1` gets a cancel reject,
  and B1 is then filled under its own OrderID. There's one history, in which A1 is filled, and exit 0.

### 2. A reject of an order's second copy is taken to end the order
Microwave dies just after A1 is sent, so its acceptance is lost. Microwave's log:

    8=FIX.4.4|35=A|49=FIRM|56=EXCH|34=1|52=20270108-09:30:01|
    8=FIX.4.4|35=A|49=EXCH|56=FIRM|34=1|52=20270108-09:30:02|
    8=FIX.4.4|35=D|49=FIRM|56=EXCH|34=2|52=20270108-09:30:03|11=A1|55=ACME|54=1|38=100|44=10|

The firm sends it again on fiber, and the exchange refuses that copy:

    8=FIX.4.4|35=A|49=FIRM|56=EXCH|34=1|52=20270108-09:30:04|
    8=FIX.4.4|35=A|49=EXCH|56=FIRM|34=1|52=20270108-09:30:05|
    8=FIX.4.4|35=D|49=FIRM|56=EXCH|34=2|52=20270108-09:30:06|97=Y|11=A1|55=ACME|54=1|38=100|44=10|
    8=FIX.4.4|35=j|49=EXCH|56=FIRM|34=2|52=20270108-09:30:07|45=2|58=Duplicate ClOrdID|

**Right:** A1 is uncertain, as it may be live. The reject names the second copy, and the first has no
answer. NOTES.md says that rejecting a second copy leaves the first in force. With an execution report
that has `150=8|103=6` in place of the reject, or with a heartbeat, it's `open [UNCERTAIN]`.

**It printed** `Order A1: buy ACME, rejected` with `open 0`. Nothing is listed, and it exits with 0. It
does so even if a status report or a pending report has just shown the order with `151=100`. A
rejection by `150=8|39=8` with no OrdRejReason does the same as the reject.

### 3. An order that's sent again after its rejection isn't marked when the answer is lost
The exchange's message 3, which accepts the second try, is lost.

    8=FIX.4.4|35=D|49=FIRM|56=EXCH|34=1|52=20270108-09:30:01|11=A1|55=ACME|54=1|38=100|44=10|
    8=FIX.4.4|35=j|49=EXCH|56=FIRM|34=1|52=20270108-09:30:02|45=1|58=Throttled|
    8=FIX.4.4|35=0|49=EXCH|56=FIRM|34=2|52=20270108-09:30:03|
    8=FIX.4.4|35=D|49=FIRM|56=EXCH|34=2|52=20270108-09:30:04|97=Y|11=A1|55=ACME|54=1|38=100|44=10|
    8=FIX.4.4|35=0|49=EXCH|56=FIRM|34=4|52=20270108-09:30:06|

**Right:** A1 is uncertain. It was sent during the gap and that request has no answer, and SPEC.md
marks an order with a gap in its messages. The known limit on finished orders doesn't fit, since the
log shows the order being sent after it was rejected.

**It printed** `Order A1: buy ACME, rejected` and `Uncertain: 0`, with only the gap listed. If the second
try is the last line of fiber's log, so that no number shows a loss, nothing is listed and it exits
with 0.

### For the owner to decide
I saw each of these. They follow the ticket, README.md or NOTES.md, but could hurt.

**A reject can end the wrong order.** In each of these an accepted, live order is printed as rejected,
and isn't marked. Should an order that's accepted and then gets a reject be uncertain? Should a reject's
RefMsgType (372) have to fit?
- After a restart, the reject is for a status request (35=H) with an older order's number. Exit 0. This
  is the first open question in NOTES.md.
- After a restart, both logs have the reject, but only fiber's has its request. Both that request and
  an older order in microwave's log are rejected. Nothing was lost, so there's no gap. Exit 0.
- With no restart, the reject is for a gap fill that stood in for the order's number. Exit 0.
- One log has two sessions from FIRM, to GW1 and GW2. GW1's reject goes to a later order with that
  number that was sent to GW2. The second open question only keeps apart different SenderCompIDs.

**Malformed requests, which the ticket is about, often still need a look by hand.**
- An amendment that's refused for having no OrigClOrdID becomes an uncertain order of its own, though
  it has the order's OrderID.
- One with `38=200.5` gets `request A2 rejected`, and its order stays uncertain.
- A new order with two Symbols is an unreadable line and a gap, and its reject isn't shown.
- If an amendment for 2000 is refused, and is confirmed for 200 under the same ClOrdID, the final
  quantity is the refused 2000. The order is marked as uncertain and as disagreeing.

**Others.**
- A status report with an earlier one's TransactTime and CumQty is a copy, and its other figures are
  ignored. So when the last says `38=60|151=60` and the history has 100, nothing disagrees. Exit 0.
- A status report with `39=8` (rejected) and no LeavesQty leaves the order open and unmarked. Exit 0.
- A logon at 1 that the exchange refuses as too low counts as a restart. When the firm then logs on at
  6, messages 2 to 5 are a gap and the open orders are uncertain, though nothing was lost.
- These known limits are as NOTES.md says: a gap doesn't mark a filled order, a gap fill can hide a
  report, `32=30` cut to `32=3` passes with no checksum, and two orders can be confirmed while a row
  with their shared `client_id` has no order.

## 2027-01-08, second review of the same code (427458d)
The first review's three bugs are still open, and aren't repeated here. I read the code, and tried:
- about 30 hand-written days on what that review left out: reports after an amendment or a cancel,
  changes sent on both links, orders from before the logs, mass cancels, control characters in a Text,
  and statements with a byte order mark and quoted lines.
- 20,000 days from a simulator of my own, against the truth and a true statement. They mix what
  README.md says isn't tried together: resend requests, restarts, moves, losses, whole-second and
  skewed clocks, backdated corrections and rejects. None panicked. Two had a wrong order that wasn't
  marked uncertain, both from the first review's reject after a restart. One showed bug 6. About 45
  flagged an order though nothing was lost. Of the five that I read, four were ties within a tick, as
  NOTES.md allows, and one was that reject again.
- up to 1.2 million lines: repeated status reports, 100,000 chained corrections, a day in one tick,
  reversed and damaged logs, and two sessions with a full resend. Only bug 7 was slow.

There are seven bugs. In 1 to 3, an order is wrong and isn't marked. Where just one log is shown, the
other is `/dev/null`. "Placed" stands for these first two lines of microwave's log:

    8=FIX.4.4|35=D|49=FIRM|56=EXCH|34=1|52=20270108-09:30:01|11=A1|55=ACME|54=1|38=100|44=10|
    8=FIX.4.4|35=8|49=EXCH|56=FIRM|34=1|52=20270108-09:30:02|11=A1|37=X1|17=K1|150=0|39=0|14=0|151=100|

### 1. An amendment that's refused as a duplicate is taken never to have happened
Placed, and then microwave dies just after an amendment is sent, so its confirmation is lost:

    8=FIX.4.4|35=G|49=FIRM|56=EXCH|34=2|52=20270108-09:30:03|11=A2|41=A1|38=200|44=11|

The firm sends it again on fiber. The exchange refuses that copy as a duplicate, with the new terms:

    8=FIX.4.4|35=A|49=FIRM|56=EXCH|34=1|52=20270108-09:30:04|
    8=FIX.4.4|35=A|49=EXCH|56=FIRM|34=1|52=20270108-09:30:05|
    8=FIX.4.4|35=G|49=FIRM|56=EXCH|34=2|52=20270108-09:30:06|97=Y|11=A2|41=A1|38=200|44=11|
    8=FIX.4.4|35=8|49=EXCH|56=FIRM|34=2|52=20270108-09:30:07|11=A2|41=A1|37=X1|17=K3|150=8|39=0|103=6|38=200|44=11|14=0|151=200|

**Right:** A1 is uncertain, as the first copy has no answer. It's really 200 at 11.00. NOTES.md says that
rejecting a second copy of an amendment leaves the first in force. Unlike the first review's bug 2,
the rejection here says that it's for a duplicate (`103=6`), which does mark a new order.

**It printed** `amendment A2 rejected` and `final: 100 at 10.00, filled 0, open 100`. Nothing is listed,
and it exits with 0. A cancel goes the same way, and the order is printed as open. A cancel reject
with `102=6` is also printed as `amendment A2 rejected`, and only the break marks that order.

### 2. An amended order stays open when the exchange rejects it
Placed, and then:

    8=FIX.4.4|35=G|49=FIRM|56=EXCH|34=2|52=20270108-09:30:03|11=A2|41=A1|38=100|44=11|
    8=FIX.4.4|35=8|49=EXCH|56=FIRM|34=2|52=20270108-09:30:04|11=A2|41=A1|37=X1|17=K2|150=5|39=0|14=0|151=100|
    8=FIX.4.4|35=8|49=EXCH|56=FIRM|34=3|52=20270108-09:30:05|11=A2|37=X1|17=K3|150=8|39=8|103=0|14=0|151=0|58=Credit limit|

**Right:** A1 is rejected with open 0, as it is when the same report comes with no amendment. At the
least it disagrees, since the exchange's last LeavesQty is 0 (rule 6). A2 was only sent once.

**It printed** `Order A1: buy ACME, open`, `second copy of A2 rejected "Credit limit"` and `open 100`.
Nothing is listed, and it exits with 0.

### 3. A mass cancel puts one order's cancellation in another's history
Placed, and then a second order and a mass cancel. Each report has the mass cancel's ClOrdID and its
own order's OrderID.

    8=FIX.4.4|35=D|49=FIRM|56=EXCH|34=2|52=20270108-09:30:03|11=B1|55=BOLT|54=2|38=100|44=7|
    8=FIX.4.4|35=8|49=EXCH|56=FIRM|34=2|52=20270108-09:30:04|11=B1|37=X2|17=K2|150=0|39=0|14=0|151=100|
    8=FIX.4.4|35=q|49=FIRM|56=EXCH|34=3|52=20270108-09:30:05|11=M1|530=7|
    8=FIX.4.4|35=8|49=EXCH|56=FIRM|34=3|52=20270108-09:30:07|11=M1|37=X1|17=K3|150=4|39=4|14=0|151=0|
    8=FIX.4.4|35=8|49=EXCH|56=FIRM|34=4|52=20270108-09:30:07|11=M1|37=X2|17=K4|150=4|39=4|14=0|151=0|

**Right:** both are canceled. The last report has B1's OrderID, and rule 4 keeps it out of A1's history.

**It printed** `Order B1: sell BOLT, open` with `open 100` and no mark. A1 has both `canceled` rows and
both OrderIDs, and is uncertain as "the request for M1 is missing". If the reports also have an
OrigClOrdID, both orders are canceled, and both have that doubt.

### 4. A rejected amendment sets the terms of an order from before the logs
The log begins mid-session, and A1 is 100 at 10. The pending report echoes the amendment, as NOTES.md
allows.

    8=FIX.4.4|35=G|49=FIRM|56=EXCH|34=50|52=20270108-09:30:03|11=A2|41=A1|55=ACME|54=1|38=200|44=11|
    8=FIX.4.4|35=8|49=EXCH|56=FIRM|34=70|52=20270108-09:30:04|11=A2|41=A1|37=X1|17=K2|150=E|39=E|38=200|44=11|14=0|151=200|
    8=FIX.4.4|35=9|49=EXCH|56=FIRM|34=71|52=20270108-09:30:05|11=A2|41=A1|37=X1|39=0|434=2|
    8=FIX.4.4|35=8|49=EXCH|56=FIRM|34=72|52=20270108-09:30:06|11=A1|37=X1|17=E1|150=F|39=2|38=100|44=10|32=100|31=10|14=100|151=0|

**Right:** `100 at 10.00`, as the fill says, or else `? at ?`. SPEC.md says that a rejected amendment
leaves the earlier price and quantity in force.

**It printed** `partly filled` and `final: 200 at 11.00, filled 100, open 100`, and listed it as
disagreeing. It's also uncertain, like any order from before the logs. If only the price was amended
and a statement agrees, it prints the refused price with `[FILLS CONFIRMED]`, and exits with 0.

### 5. A confirmed cancel has "no answer" once the order is done for the day
Placed, and then:

    8=FIX.4.4|35=F|49=FIRM|56=EXCH|34=2|52=20270108-09:30:04|11=A2|41=A1|
    8=FIX.4.4|35=8|49=EXCH|56=FIRM|34=2|52=20270108-09:30:05|11=A2|41=A1|37=X1|17=K2|150=4|39=4|14=0|151=0|
    8=FIX.4.4|35=8|49=EXCH|56=FIRM|34=3|52=20270108-16:00:00|11=A2|37=X1|17=K3|150=3|39=3|14=0|151=0|

**Right:** it isn't uncertain, and the exit code is 0. The cancel was answered, and nothing is missing.

**It printed** `uncertain: the request for A2 has no answer` below the row that answers it, and exits
with 1. At an exchange that sends such reports, that would list every canceled order.

### 6. A restart and a move to fiber in one tick list gaps where nothing was lost
One session, with times in whole seconds. Microwave's log:

    8=FIX.4.4|35=A|49=FIRM|56=EXCH|34=1|52=20270108-09:30:01|
    8=FIX.4.4|35=A|49=FIRM|56=EXCH|34=3|52=20270108-09:30:03|
    8=FIX.4.4|35=5|49=FIRM|56=EXCH|34=4|52=20270108-09:30:04|
    8=FIX.4.4|35=A|49=FIRM|56=EXCH|34=1|52=20270108-09:30:09|
    8=FIX.4.4|35=0|49=FIRM|56=EXCH|34=2|52=20270108-09:30:09|
    8=FIX.4.4|35=0|49=FIRM|56=EXCH|34=3|52=20270108-09:30:09|
    8=FIX.4.4|35=0|49=FIRM|56=EXCH|34=4|52=20270108-09:30:09|

Fiber's log:

    8=FIX.4.4|35=A|49=FIRM|56=EXCH|34=2|52=20270108-09:30:02|
    8=FIX.4.4|35=A|49=FIRM|56=EXCH|34=5|52=20270108-09:30:09|
    8=FIX.4.4|35=0|49=FIRM|56=EXCH|34=6|52=20270108-09:30:20|

**Right:** no gap (rule 8). The numbers run from 1 to 4, and then from 1 to 6.

**It printed** the gap `message 5 from FIRM to EXCH, before fiber:3`, though fiber:2 is that message, and
exits with 1. Open orders are marked uncertain for it. With fiber's second logon a second later, there's
no gap. It came up in 1 of the 20,000 days.

### 7. A full resend takes quadratic time where two sessions keep in step
Each link has its own session from FIRM to EXCH, with a logon at 1. Orders go to the links in turn, and
each is accepted and filled. At the end, microwave resends all of its reports, with `43=Y` and `122`.

**Right:** about 6 seconds for a million lines, as README.md says.

**It took** 3 s for 240,000 lines, 11.5 s for 480,000, and 74 s for a million. The report is right. A
million lines take 3 s if fiber has another SenderCompID, or if each order's link is drawn at random.

### For the owner to decide
I saw each of these. They follow README.md or NOTES.md, but could hurt. All but the last exit with 0.
- **If both links die, no order is marked.** The exchange falls silent at 09:30, and the logs show the
  firm's unanswered logons until 15:00. Only the exchange's messages count toward a break, though
  README.md gives the limit as logs that end within 60 seconds.
- **The exchange's price is never compared.** An order that's sent at 10 and accepted with `44=9.95` is
  printed at 10.00. After a lost amendment of the price, a status report with `44=11` clears the break's
  mark, and the order is still printed at 10.00.
- **An order that the exchange doesn't know stays open,** after a cancel reject with `39=8|102=1`. So do
  orders whose mass cancel is only confirmed by a 35=r.
- **A partial cancel ends the order.** `150=4|39=0|38=100|151=60` is printed as canceled, with open 0.
- **If two orders share an OrderID,** a fill with no ClOrdID goes to the first, though it has the second's
  symbol and side. Neither is marked.
- **A gap doesn't mark an order that was done for the day,** even a good-till-cancel one on the next day.
