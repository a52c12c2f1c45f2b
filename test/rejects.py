#!/usr/bin/env python3
# Runs the built program, $PROGRAM, on about a million lines of one session that's copied on both
# links, where half of the messages are rejects. One order has a very long history of them.
import os
import subprocess
import sys

ROUNDS = 80_000
logs = [open("microwave.log", "w"), open("fiber.log", "w")]
FIRM, EXCHANGE = "49=FIRM|56=EXCH", "49=EXCH|56=FIRM"
numbers = {FIRM: 0, EXCHANGE: 0}
clock = 0


def send(route, fields):
    global clock
    clock += 1
    numbers[route] += 1
    time = f"20270108-09:{clock // 60_000:02}:{clock % 60_000 / 1000:06.3f}"
    for log in logs:
        log.write(f"8=FIX.4.4|{route}|34={numbers[route]}|52={time}|{fields}|\n")
    return numbers[route]


send(FIRM, "35=D|11=LONG|38=100|44=10")
send(EXCHANGE, "35=8|11=LONG|150=F|17=E|32=30|31=10|14=30|151=70")
for n in range(ROUNDS):
    order = send(FIRM, f"35=D|11=A{n}|38=5|44=9")
    amendment = send(FIRM, f"35=G|11=B{n}|41=LONG|38=200|44=11")
    cancel = send(FIRM, f"35=F|11=C{n}|41=LONG")
    send(EXCHANGE, f"35=3|45={order}|58=Required tag missing")
    send(EXCHANGE, f"35=j|45={amendment}|58=Not authorized")
    send(EXCHANGE, f"35=3|45={cancel}")

for log in logs:
    log.close()

command = [os.environ["PROGRAM"], "microwave.log", "fiber.log"]
result = subprocess.run(command, capture_output=True, text=True, timeout=60)
if result.returncode != 0:
    sys.exit(f"expected exit code 0, but got {result.returncode}: {result.stderr}")

for text, count in [
    ('  rejected "Required tag missing"  ', ROUNDS),
    ("final: 5 at 9.00, filled 0, open 0\n", ROUNDS),
    (' rejected "Not authorized"  ', ROUNDS),
    ("  cancel C", 2 * ROUNDS),
    ("final: 100 at 10.00, filled 30, open 70\n", 1),
    (f"Orders: {ROUNDS + 1}\n", 1),
]:
    if result.stdout.count(text) != count:
        sys.exit(f"expected {text!r} {count} times, but found it {result.stdout.count(text)} times")
