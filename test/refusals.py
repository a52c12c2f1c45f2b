#!/usr/bin/env python3
# Runs the built program, $PROGRAM, on about a million lines that keep starting again. In each round
# a reject names nothing, a refused order reuses a ClOrdID, every order's cancel has the same one,
# and one order is sent yet again. A mass cancel ends the day.
from harness import EXCHANGE, FIRM, Logs, expect_counts

ROUNDS = 70_000

logs = Logs()
for n in range(ROUNDS):
    links = [n % 3 // 2]
    logs.send(links, FIRM, "35=A|141=Y", number=1)
    logs.send(links, EXCHANGE, "35=A|141=Y", number=1)
    logs.send(links, FIRM, f"35=D|11=A{n}|38=100|44=10")
    logs.send(links, EXCHANGE, f"35=8|11=A{n}|37=X{n}|17=K{n}|150=0")
    logs.send(links, FIRM, f"35=G|11=B{n}|41=A{n}|38=200|44=11")
    logs.send(links, EXCHANGE, f"35=8|11=B{n}|41=A{n}|37=X{n}|17=L{n}|150=5")
    logs.send(links, FIRM, f"35=D|11=B{n}|38=5|44=7")
    logs.send(links, EXCHANGE, f"35=8|11=B{n}|17=J{n}|150=8|103=6")
    logs.send(links, EXCHANGE, f"35=8|11=B{n}|37=X{n}|17=E{n}|150=F|32=30|31=11")
    logs.send(links, FIRM, f"35=F|11=SAME|41=B{n}")
    logs.send(links, EXCHANGE, f"35=8|11=SAME|17=R{n}|150=8")
    again = logs.send(links, FIRM, "35=D|11=AGAIN|38=1|44=1|97=Y")
    logs.send(links, EXCHANGE, f"35=j|45={again + n % 2}|58=Throttled {n}")
    logs.send(links, EXCHANGE, "35=5")

logs.send(links, FIRM, "35=q|11=M|530=7")
for n in range(ROUNDS):
    logs.send(links, EXCHANGE, f"35=8|11=M|37=X{n}|17=C{n}|150=4")

report = logs.run(exit_code=1)
expect_counts(report, [
    ("final: 200 at 11.00, filled 30, open 0\n", ROUNDS),
    ("final: 5 at 7.00, filled 0, open 0\n", ROUNDS),
    ("  cancel SAME rejected  ", ROUNDS),
    (' "Throttled ', ROUNDS // 2),
    (f"Orders: {2 * ROUNDS + 1}\nDisagree with the exchange: 0\nUncertain: 1\n", 1),
    ("  AGAIN: the request for AGAIN has no answer\nGaps: 0\n", 1),
])
