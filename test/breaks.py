#!/usr/bin/env python3
# Runs the built program, $PROGRAM, on a million lines of one session that keeps breaking off and
# starting again on the other link. Every order stays open. Half get a status report in the last
# session, and one has its trade corrected in every session, each time with the trade's time.
import os
import subprocess
import sys

ROUNDS = 166_000
NAMES = ["microwave", "fiber"]
logs = [open(f"{name}.log", "w") for name in NAMES]
lines = [0, 0]
clock = 0
FIRM, EXCHANGE = "49=FIRM|56=EXCH", "49=EXCH|56=FIRM"
TRADE = "31=10|60=20270108-09:00:00.004"


def send(link, route, number, fields):
    global clock
    clock += 1
    lines[link] += 1
    time = f"20270108-09:{clock // 60_000:02}:{clock % 60_000 / 1000:06.3f}"
    logs[link].write(f"8=FIX.4.4|{route}|34={number}|52={time}|{fields}|\n")


send(1, FIRM, 1, "35=A")
send(1, EXCHANGE, 1, "35=A")
send(1, FIRM, 2, "35=D|11=LONG|38=1000000|44=10")
send(1, EXCHANGE, 2, f"35=8|11=LONG|150=F|17=C0|32=1000|{TRADE}")
expected = []
for n in range(ROUNDS + 1):
    link = n % 2
    send(link, FIRM, 1, "35=A|141=Y")
    send(link, EXCHANGE, 1, "35=A|141=Y")
    send(link, FIRM, 2, f"35=D|11=A{n}|38=100|44=10")
    send(link, EXCHANGE, 2, f"35=8|11=A{n}|150=0")
    send(link, EXCHANGE, 3, f"35=8|11=LONG|150=G|17=C{n + 1}|19=C{n}|32={n + 1}|14={n + 1}|{TRADE}")
    if n % 2 == 1:
        expected.append(f"  A{n}: nothing was heard of it after a session broke off at {NAMES[link]}:{lines[link]}\n")

for n in range(0, ROUNDS, 2):
    send(link, EXCHANGE, 4 + n // 2, f"35=8|11=A{n}|150=I")

for log in logs:
    log.close()

command = [os.environ["PROGRAM"], "microwave.log", "fiber.log"]
result = subprocess.run(command, capture_output=True, text=True, timeout=60)
if result.returncode != 1:
    sys.exit(f"expected exit code 1, but got {result.returncode}: {result.stderr}")

if f"final: 1000000 at 10.00, filled {ROUNDS + 1}," not in result.stdout:
    sys.exit("the last correction didn't win")

summary = f"Disagree with the exchange: 0\nUncertain: {len(expected)}\n{''.join(expected)}Gaps: 0\nUnreadable lines: 0\n"
if not result.stdout.endswith(summary):
    sys.exit(f"the summary is wrong: {result.stdout.partition('Orders: ')[2][:500]}")
