# Reviews

## 2027-01-08, after session and business rejects (23b46f3)
I read the code, and ran the built program on:
- about 30 hand-written days: rejects that meet resends, restarts, gaps, a dead link or a statement;
  reused identifiers; malformed requests; and a Text that quotes a message.
- 15,000 mutated copies of the logs in golden/. None panicked. In the 3,675 with rejects, turning those
  into heartbeats changed no final quantity, price or filled quantity.
- each log twice over and on both links, a log cut at every byte, CRLF, links, pipes, a folder, a full
  disk, and the report read as a log. I found no bug there.
- up to 500,000 lines: one order with 100,000 fills, amendments or rejects, 20,000 restarts, 2,000
  sessions, 100,000 gaps, and a 6 MB line. The slowest took 7.4 s.

There are three bugs. In each, an order is wrong and isn't marked. Where just one log is shown, the
other is `/dev/null`.

### 1. A refused request that reuses a ClOrdID moves a fill to the wrong order
A1 is amended to A2. A new order then reuses A2 and is rejected as a duplicate, and A1 is filled.

    8=FIX.4.4|35=D|49=FIRM|56=EXCH|34=1|52=20270108-09:30:01|11=A1|55=ACME|54=1|38=100|44=10|
    8=FIX.4.4|35=8|49=EXCH|56=FIRM|34=1|52=20270108-09:30:02|11=A1|37=X1|17=K1|150=0|39=0|14=0|151=100|
    8=FIX.4.4|35=G|49=FIRM|56=EXCH|34=2|52=20270108-09:30:03|11=A2|41=A1|38=100|44=11|
    8=FIX.4.4|35=8|49=EXCH|56=FIRM|34=2|52=20270108-09:30:04|11=A2|41=A1|37=X1|17=K2|150=5|39=0|14=0|151=100|
    8=FIX.4.4|35=D|49=FIRM|56=EXCH|34=3|52=20270108-09:30:05|11=A2|55=BOLT|54=2|38=100|44=7|
    8=FIX.4.4|35=8|49=EXCH|56=FIRM|34=3|52=20270108-09:30:06|11=A2|37=NONE|17=K3|150=8|39=8|103=6|
    8=FIX.4.4|35=8|49=EXCH|56=FIRM|34=4|52=20270108-09:30:07|11=A2|37=X1|17=E1|150=F|39=2|55=ACME|54=1|32=100|31=11|14=100|151=0|

**Right:** A1 is filled, and the BOLT order never traded. The fill has A1's OrderID, symbol and side.
Rule 4 keeps one order's messages out of another's history, and NOTES.md only excuses a ClOrdID that's
used for two *new* orders. At the least, both should be uncertain.

**It printed** `Order A1: buy ACME, open` with `filled 0, open 100`, and `Order A2: sell BOLT, filled`.
Nothing is listed, and it exits with 0.

Two more inputs go the same way:
- The new order A2 comes first and gets a Reject (35=3), and the amendment then uses that ClOrdID.
- An order B1 was placed before the logs begin. An amendment with `11=B1|41=A1` gets a cancel reject,
  and B1 is then filled under its own OrderID. There's one history, in which A1 is filled, and exit 0.

### 2. A reject of an order's second copy is taken to end the order
Microwave dies just after A1 is sent, so its acceptance is lost. Microwave's log:

    8=FIX.4.4|35=A|49=FIRM|56=EXCH|34=1|52=20270108-09:30:01|
    8=FIX.4.4|35=A|49=EXCH|56=FIRM|34=1|52=20270108-09:30:02|
    8=FIX.4.4|35=D|49=FIRM|56=EXCH|34=2|52=20270108-09:30:03|11=A1|55=ACME|54=1|38=100|44=10|

The firm sends it again on fiber, and the exchange refuses that copy:

    8=FIX.4.4|35=A|49=FIRM|56=EXCH|34=1|52=20270108-09:30:04|
    8=FIX.4.4|35=A|49=EXCH|56=FIRM|34=1|52=20270108-09:30:05|
    8=FIX.4.4|35=D|49=FIRM|56=EXCH|34=2|52=20270108-09:30:06|97=Y|11=A1|55=ACME|54=1|38=100|44=10|
    8=FIX.4.4|35=j|49=EXCH|56=FIRM|34=2|52=20270108-09:30:07|45=2|58=Duplicate ClOrdID|

**Right:** A1 is uncertain, as it may be live. The reject names the second copy, and the first has no
answer. NOTES.md says that rejecting a second copy leaves the first in force. With an execution report
that has `150=8|103=6` in place of the reject, or with a heartbeat, it's `open [UNCERTAIN]`.

**It printed** `Order A1: buy ACME, rejected` with `open 0`. Nothing is listed, and it exits with 0. It
does so even if a status report or a pending report has just shown the order with `151=100`. A
rejection by `150=8|39=8` with no OrdRejReason does the same as the reject.

### 3. An order that's sent again after its rejection isn't marked when the answer is lost
The exchange's message 3, which accepts the second try, is lost.

    8=FIX.4.4|35=D|49=FIRM|56=EXCH|34=1|52=20270108-09:30:01|11=A1|55=ACME|54=1|38=100|44=10|
    8=FIX.4.4|35=j|49=EXCH|56=FIRM|34=1|52=20270108-09:30:02|45=1|58=Throttled|
    8=FIX.4.4|35=0|49=EXCH|56=FIRM|34=2|52=20270108-09:30:03|
    8=FIX.4.4|35=D|49=FIRM|56=EXCH|34=2|52=20270108-09:30:04|97=Y|11=A1|55=ACME|54=1|38=100|44=10|
    8=FIX.4.4|35=0|49=EXCH|56=FIRM|34=4|52=20270108-09:30:06|

**Right:** A1 is uncertain. It was sent during the gap and that request has no answer, and SPEC.md
marks an order with a gap in its messages. The known limit on finished orders doesn't fit, since the
log shows the order being sent after it was rejected.

**It printed** `Order A1: buy ACME, rejected` and `Uncertain: 0`, with only the gap listed. If the second
try is the last line of fiber's log, so that no number shows a loss, nothing is listed and it exits
with 0.

### For the owner to decide
I saw each of these. They follow the ticket, README.md or NOTES.md, but could hurt.

**A reject can end the wrong order.** In each of these an accepted, live order is printed as rejected,
and isn't marked. Should an order that's accepted and then gets a reject be uncertain? Should a reject's
RefMsgType (372) have to fit?
- After a restart, the reject is for a status request (35=H) with an older order's number. Exit 0. This
  is the first open question in NOTES.md.
- After a restart, both logs have the reject, but only fiber's has its request. Both that request and
  an older order in microwave's log are rejected. Nothing was lost, so there's no gap. Exit 0.
- With no restart, the reject is for a gap fill that stood in for the order's number. Exit 0.
- One log has two sessions from FIRM, to GW1 and GW2. GW1's reject goes to a later order with that
  number that was sent to GW2. The second open question only keeps apart different SenderCompIDs.

**Malformed requests, which the ticket is about, often still need a look by hand.**
- An amendment that's refused for having no OrigClOrdID becomes an uncertain order of its own, though
  it has the order's OrderID.
- One with `38=200.5` gets `request A2 rejected`, and its order stays uncertain.
- A new order with two Symbols is an unreadable line and a gap, and its reject isn't shown.
- If an amendment for 2000 is refused, and is confirmed for 200 under the same ClOrdID, the final
  quantity is the refused 2000. The order is marked as uncertain and as disagreeing.

**Others.**
- A status report with an earlier one's TransactTime and CumQty is a copy, and its other figures are
  ignored. So when the last says `38=60|151=60` and the history has 100, nothing disagrees. Exit 0.
- A status report with `39=8` (rejected) and no LeavesQty leaves the order open and unmarked. Exit 0.
- A logon at 1 that the exchange refuses as too low counts as a restart. When the firm then logs on at
  6, messages 2 to 5 are a gap and the open orders are uncertain, though nothing was lost.
- These known limits are as NOTES.md says: a gap doesn't mark a filled order, a gap fill can hide a
  report, `32=30` cut to `32=3` passes with no checksum, and two orders can be confirmed while a row
  with their shared `client_id` has no order.
