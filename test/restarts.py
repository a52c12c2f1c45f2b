#!/usr/bin/env python3
# Runs the built program, $PROGRAM, on a million lines of one session that keeps moving between the
# links and starting its numbers again. Every hundredth move loses a message while an order is open.
# The logger notes each connection in a line of its own, which can't be read and loses nothing.
from harness import EXCHANGE, FIRM, Logs, expect_counts

ROUNDS = 125_000

logs = Logs()
for n in range(ROUNDS):
    link = int(n % 3 == 0)
    lost = int(n % 100 == 0)
    logs.send([link], FIRM, "35=A|141=Y", number=1)
    logs.send([link], EXCHANGE, "35=A|141=Y", number=1)
    logs.write(link, "connected")
    logs.send([link], FIRM, f"35=D|11=A{n}|38=100|44=10", number=2)
    logs.send([link], EXCHANGE, f"35=8|11=A{n}|150=0", number=2)
    logs.send([1 - link], FIRM, "35=A", number=3)
    logs.send([1 - link], EXCHANGE, "35=A", number=3 + lost)
    logs.send([1 - link], EXCHANGE, f"35=8|11=A{n}|150=F|17=E{n}|32=100|31=10", number=4 + lost)
    logs.send([1 - link], FIRM, "35=0", number=4)

report = logs.run(exit_code=1)
expect_counts(report, [
    (f"Orders: {ROUNDS}\nDisagree with the exchange: 0\nUncertain: {ROUNDS // 100}\n", 1),
    (f"Gaps: {ROUNDS // 100}\n", 1),
    ("\n  message 3 from EXCH to FIRM", ROUNDS // 100),
    (f"Unreadable lines: {ROUNDS}\n", 1),
])
