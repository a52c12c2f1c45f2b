#!/usr/bin/env python3
# Runs the built program, $PROGRAM, on a busy day of about a million lines with real checksums.
# Most orders are short, one has a very long history, and the fiber link keeps losing heartbeats.
import os
import subprocess
import sys

SHORT_ORDERS = 100_000
logs = [open("microwave.log", "w"), open("fiber.log", "w")]
numbers = {}
clock = 0


def send(links, fields, is_lost=False):
    global clock
    clock += 1
    time = f"20270108-{9 + clock // 3_600_000:02}:{clock // 60_000 % 60:02}:{clock % 60_000 / 1000:06.3f}"
    kind, _, rest = fields.partition("|")
    route = "49=FIRM|56=EXCH" if kind in ("35=D", "35=G") else "49=EXCH|56=FIRM"
    for link in links:
        number = numbers[link, route] = numbers.get((link, route), 0) + 1
        body = f"{kind}|{route}|34={number}|52={time}|{rest}".replace("|", "\x01")
        head = f"8=FIX.4.4\x019={len(body)}\x01{body}"
        if not is_lost:
            logs[link].write(f"{head}10={sum(head.encode()) % 256:03}\x01\n")


send([0], "35=A|")
send([1], "35=A|")
send([0], "35=D|11=LONG0|55=ACME|54=1|38=1000000|44=10|")
for n in range(SHORT_ORDERS):
    link = [n % 2]
    send(link, f"35=D|11=A{n}|55=ACME|54=1|38=100|44=10|")
    send([0, 1], f"35=8|11=A{n}|37=X{n}|150=F|17=E{n}|32=30|31=10|14=30|151=70|")
    send(link, f"35=G|11=B{n}|41=A{n}|38=20|44=11|")
    send(link, f"35=8|11=A{n}|37=X{n}|150=G|17=C{n}|19=E{n}|32=20|31=10|14=20|151=80|")
    send(link, f"35=8|11=B{n}|41=A{n}|37=X{n}|150=5|17=R{n}|38=20|14=20|151=0|")
    send(link, f"35=G|11=LONG{n + 1}|41=LONG{n}|38=1000000|44=10|")
    send(link, f"35=8|11=LONG{n + 1}|41=LONG{n}|150=5|17=S{n}|14={n}|")
    send([0, 1], f"35=8|11=LONG{n + 1}|150=F|17=L{n}|32=1|31=10|14={n + 1}|")
    if n % 10 == 0:
        send([1], "35=0|", is_lost=True)
        send([1], "35=0|")

for log in logs:
    log.close()

result = subprocess.run([os.environ["PROGRAM"], "microwave.log", "fiber.log"], capture_output=True, text=True)
if result.returncode != 1:
    sys.exit(f"expected exit code 1, but got {result.returncode}: {result.stderr}")

for text, count in [
    ("final: 20 at 11.00, filled 20, open 0\n", SHORT_ORDERS),
    (f"final: 1000000 at 10.00, filled {SHORT_ORDERS}, open {1_000_000 - SHORT_ORDERS}\n", 1),
    (f"Orders: {SHORT_ORDERS + 1}\nDisagree with the exchange: 0\nUncertain: 1\n  LONG0: it was open", 1),
    (f"Gaps: {SHORT_ORDERS // 10}\n", 1),
    ("Unreadable lines: 0\n", 1),
]:
    if result.stdout.count(text) != count:
        sys.exit(f"expected {text!r} {count} times, but found it {result.stdout.count(text)} times")
