#!/usr/bin/env python3
# Runs the built program, $PROGRAM, on a million lines of one session that keeps breaking off and
# starting again on the other link. Every order stays open. Half get a status report in the last
# session, and one has its trade corrected in every session, each time with the trade's time.
import sys

from harness import EXCHANGE, FIBER, FIRM, Logs

ROUNDS = 166_000
TRADE = "31=10|60=20270108-09:00:00.004"

logs = Logs()
logs.send(FIBER, FIRM, "35=A")
logs.send(FIBER, EXCHANGE, "35=A")
logs.send(FIBER, FIRM, "35=D|11=LONG|38=1000000|44=10")
logs.send(FIBER, EXCHANGE, f"35=8|11=LONG|150=F|17=C0|32=1000|{TRADE}")
expected = []
for n in range(ROUNDS + 1):
    link = n % 2
    logs.send([link], FIRM, "35=A|141=Y", number=1)
    logs.send([link], EXCHANGE, "35=A|141=Y", number=1)
    logs.send([link], FIRM, f"35=D|11=A{n}|38=100|44=10")
    logs.send([link], EXCHANGE, f"35=8|11=A{n}|150=0")
    logs.send([link], EXCHANGE, f"35=8|11=LONG|150=G|17=C{n + 1}|19=C{n}|32={n + 1}|14={n + 1}|{TRADE}")
    if n % 2 == 1:
        expected.append(f"  A{n}: nothing was heard of it after a session broke off at {logs.last_place(link)}\n")

for n in range(0, ROUNDS, 2):
    logs.send([link], EXCHANGE, f"35=8|11=A{n}|150=I")

report = logs.run(exit_code=1)
if f"final: 1000000 at 10.00, filled {ROUNDS + 1}," not in report:
    sys.exit("the last correction didn't win")

summary = f"Disagree with the exchange: 0\nUncertain: {len(expected)}\n{''.join(expected)}Gaps: 0\nUnreadable lines: 0\n"
if not report.endswith(summary):
    sys.exit(f"the summary is wrong: {report.partition('Orders: ')[2][:500]}")
