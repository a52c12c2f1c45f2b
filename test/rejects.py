#!/usr/bin/env python3
# Runs the built program, $PROGRAM, on about a million lines of one session that's copied on both
# links, where half of the messages are rejects. One order has a very long history of them.
from harness import BOTH, EXCHANGE, FIRM, Logs, expect_counts

ROUNDS = 80_000

logs = Logs()
logs.send(BOTH, FIRM, "35=D|11=LONG|38=100|44=10")
logs.send(BOTH, EXCHANGE, "35=8|11=LONG|150=F|17=E|32=30|31=10|14=30|151=70")
for n in range(ROUNDS):
    order = logs.send(BOTH, FIRM, f"35=D|11=A{n}|38=5|44=9")
    amendment = logs.send(BOTH, FIRM, f"35=G|11=B{n}|41=LONG|38=200|44=11")
    cancel = logs.send(BOTH, FIRM, f"35=F|11=C{n}|41=LONG")
    logs.send(BOTH, EXCHANGE, f"35=3|45={order}|58=Required tag missing")
    logs.send(BOTH, EXCHANGE, f"35=j|45={amendment}|58=Not authorized")
    logs.send(BOTH, EXCHANGE, f"35=3|45={cancel}")

report = logs.run(exit_code=0)
expect_counts(report, [
    ('  rejected "Required tag missing"  ', ROUNDS),
    ("final: 5 at 9.00, filled 0, open 0\n", ROUNDS),
    (' rejected "Not authorized"  ', ROUNDS),
    ("  cancel C", 2 * ROUNDS),
    ("final: 100 at 10.00, filled 30, open 70\n", 1),
    (f"Orders: {ROUNDS + 1}\n", 1),
])
