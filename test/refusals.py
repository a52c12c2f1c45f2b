#!/usr/bin/env python3
# Runs the built program, $PROGRAM, on about a million lines that keep starting again. In each round
# a reject names nothing, a refused order reuses a ClOrdID, every order's cancel has the same one,
# and one order is sent yet again. A mass cancel ends the day.
import os
import subprocess
import sys

ROUNDS = 70_000
logs = [open("microwave.log", "w"), open("fiber.log", "w")]
FIRM, EXCHANGE = "49=FIRM|56=EXCH", "49=EXCH|56=FIRM"
clock = 0


def send(route, fields):
    global clock
    clock += 1
    numbers[route] += 1
    time = f"20270108-09:{clock // 60_000:02}:{clock % 60_000 / 1000:06.3f}"
    log.write(f"8=FIX.4.4|{route}|34={numbers[route]}|52={time}|{fields}|\n")
    return numbers[route]


for n in range(ROUNDS):
    log, numbers = logs[n % 3 // 2], {FIRM: 0, EXCHANGE: 0}
    send(FIRM, "35=A|141=Y")
    send(EXCHANGE, "35=A|141=Y")
    send(FIRM, f"35=D|11=A{n}|38=100|44=10")
    send(EXCHANGE, f"35=8|11=A{n}|37=X{n}|17=K{n}|150=0")
    send(FIRM, f"35=G|11=B{n}|41=A{n}|38=200|44=11")
    send(EXCHANGE, f"35=8|11=B{n}|41=A{n}|37=X{n}|17=L{n}|150=5")
    send(FIRM, f"35=D|11=B{n}|38=5|44=7")
    send(EXCHANGE, f"35=8|11=B{n}|17=J{n}|150=8|103=6")
    send(EXCHANGE, f"35=8|11=B{n}|37=X{n}|17=E{n}|150=F|32=30|31=11")
    send(FIRM, f"35=F|11=SAME|41=B{n}")
    send(EXCHANGE, f"35=8|11=SAME|17=R{n}|150=8")
    again = send(FIRM, "35=D|11=AGAIN|38=1|44=1|97=Y")
    send(EXCHANGE, f"35=j|45={again + n % 2}|58=Throttled {n}")
    send(EXCHANGE, "35=5")

send(FIRM, "35=q|11=M|530=7")
for n in range(ROUNDS):
    send(EXCHANGE, f"35=8|11=M|37=X{n}|17=C{n}|150=4")

for log in logs:
    log.close()

command = [os.environ["PROGRAM"], "microwave.log", "fiber.log"]
result = subprocess.run(command, capture_output=True, text=True, timeout=60)
if result.returncode != 1:
    sys.exit(f"expected exit code 1, but got {result.returncode}: {result.stderr}")

for text, count in [
    ("final: 200 at 11.00, filled 30, open 0\n", ROUNDS),
    ("final: 5 at 7.00, filled 0, open 0\n", ROUNDS),
    ("  cancel SAME rejected  ", ROUNDS),
    (' "Throttled ', ROUNDS // 2),
    (f"Orders: {2 * ROUNDS + 1}\nDisagree with the exchange: 0\nUncertain: 1\n", 1),
    ("  AGAIN: the request for AGAIN has no answer\nGaps: 0\n", 1),
]:
    if result.stdout.count(text) != count:
        sys.exit(f"expected {text!r} {count} times, but found it {result.stdout.count(text)} times")
