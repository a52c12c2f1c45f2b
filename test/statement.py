#!/usr/bin/env python3
# Runs the built program, $PROGRAM, on a statement of 200,000 rows, which it reads from a pipe.
# A gap makes every order uncertain. One order has a quarter of the rows, under as many OrderIDs, and
# a quarter of them have no order.
from harness import EXCHANGE, FIRM, MICROWAVE, Logs, expect_counts

EACH = 50_000

logs = Logs()
rows = ["order_id,client_id,exec_id,quantity,price"]
logs.send(MICROWAVE, FIRM, "35=D|11=LONG|38=1000000|44=10")
for n in range(EACH):
    logs.send(MICROWAVE, EXCHANGE, f"35=8|11=LONG|37=L{n}|150=F|17=L{n}|32=1|31=10")
    rows.append(f"L{n},,L{n},1,10")
    logs.send(MICROWAVE, FIRM, f"35=D|11=Right{n}|38=100|44=10")
    logs.send(MICROWAVE, EXCHANGE, f"35=8|11=Right{n}|37=R{n}|150=F|17=R{n}|32=30|31=10")
    rows.append(f"R{n},,R{n},30,10.00")
    logs.send(MICROWAVE, FIRM, f"35=D|11=Wrong{n}|38=100|44=10")
    logs.send(MICROWAVE, EXCHANGE, f"35=8|11=Wrong{n}|37=W{n}|150=F|17=W{n}|32=30|31=10")
    rows.append(f"W{n},Wrong{n},W{n},20,10")
    logs.send(MICROWAVE, FIRM, f"35=D|11=Unanswered{n}|38=100|44=10")
    rows.append(f"S{n},,S{n},5,10")

logs.lose(MICROWAVE, EXCHANGE)
logs.send(MICROWAVE, EXCHANGE, "35=8|11=LONG|150=I")

args = ["--statement", "/dev/stdin", "microwave.log", "/dev/null"]
report = logs.run(exit_code=1, args=args, stdin="\r\n".join(rows))
expect_counts(report, [
    ("[UNCERTAIN] [FILLS CONFIRMED]\n", EACH + 1),
    ("[UNCERTAIN] [STATEMENT DIFFERS]\n", EACH),
    ("  unconfirmed: statement:5 may be its fill\n", EACH),
    (f"\nUncertain: {2 * EACH}\n", 1),
    (f"\nDiffer from the statement: {EACH}\n", 1),
    (f"\nStatement rows with no order: {EACH}\n", 1),
    (f"\nUncertain, but fills confirmed: {EACH + 1}\n", 1),
])
