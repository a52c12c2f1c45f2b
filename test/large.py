#!/usr/bin/env python3
# Runs the built program, $PROGRAM, on a busy day of about a million lines with real checksums.
# Most orders are short, one has a very long history, and the fiber link keeps losing heartbeats.
from harness import BOTH, EXCHANGE, FIBER, FIRM, MICROWAVE, Logs, expect_counts

SHORT_ORDERS = 100_000

logs = Logs(has_checksums=True)
logs.send(MICROWAVE, EXCHANGE, "35=A")
logs.send(FIBER, EXCHANGE, "35=A")
logs.send(MICROWAVE, FIRM, "35=D|11=LONG0|55=ACME|54=1|38=1000000|44=10")
for n in range(SHORT_ORDERS):
    links = [n % 2]
    logs.send(links, FIRM, f"35=D|11=A{n}|55=ACME|54=1|38=100|44=10")
    logs.send(BOTH, EXCHANGE, f"35=8|11=A{n}|37=X{n}|150=F|17=E{n}|32=30|31=10|14=30|151=70")
    logs.send(links, FIRM, f"35=G|11=B{n}|41=A{n}|38=20|44=11")
    logs.send(links, EXCHANGE, f"35=8|11=A{n}|37=X{n}|150=G|17=C{n}|19=E{n}|32=20|31=10|14=20|151=80")
    logs.send(links, EXCHANGE, f"35=8|11=B{n}|41=A{n}|37=X{n}|150=5|17=R{n}|38=20|14=20|151=0")
    logs.send(links, FIRM, f"35=G|11=LONG{n + 1}|41=LONG{n}|38=1000000|44=10")
    logs.send(links, EXCHANGE, f"35=8|11=LONG{n + 1}|41=LONG{n}|150=5|17=S{n}|14={n}")
    logs.send(BOTH, EXCHANGE, f"35=8|11=LONG{n + 1}|150=F|17=L{n}|32=1|31=10|14={n + 1}")
    if n % 10 == 0:
        logs.lose(FIBER, EXCHANGE)
        logs.send(FIBER, EXCHANGE, "35=0")

report = logs.run(exit_code=1)
expect_counts(report, [
    ("final: 20 at 11.00, filled 20, open 0\n", SHORT_ORDERS),
    (f"final: 1000000 at 10.00, filled {SHORT_ORDERS}, open {1_000_000 - SHORT_ORDERS}\n", 1),
    (f"Orders: {SHORT_ORDERS + 1}\nDisagree with the exchange: 0\nUncertain: 1\n  LONG0: it was open", 1),
    (f"Gaps: {SHORT_ORDERS // 10}\n", 1),
    ("Unreadable lines: 0\n", 1),
])
