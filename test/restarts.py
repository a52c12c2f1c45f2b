#!/usr/bin/env python3
# Runs the built program, $PROGRAM, on a million lines of one session that keeps moving between the
# links and starting its numbers again. Every hundredth move loses a message while an order is open.
# The logger notes each connection in a line of its own, which can't be read and loses nothing.
import os
import subprocess
import sys

ROUNDS = 125_000
logs = [open("microwave.log", "w"), open("fiber.log", "w")]
clock = 0
FIRM, EXCHANGE = "49=FIRM|56=EXCH", "49=EXCH|56=FIRM"


def send(link, route, number, fields):
    global clock
    clock += 1
    time = f"20270108-09:{clock // 60_000:02}:{clock % 60_000 / 1000:06.3f}"
    logs[link].write(f"8=FIX.4.4|{route}|34={number}|52={time}|{fields}|\n")


for n in range(ROUNDS):
    link = int(n % 3 == 0)
    lost = int(n % 100 == 0)
    send(link, FIRM, 1, "35=A|141=Y")
    send(link, EXCHANGE, 1, "35=A|141=Y")
    logs[link].write("connected\n")
    send(link, FIRM, 2, f"35=D|11=A{n}|38=100|44=10")
    send(link, EXCHANGE, 2, f"35=8|11=A{n}|150=0")
    send(1 - link, FIRM, 3, "35=A")
    send(1 - link, EXCHANGE, 3 + lost, "35=A")
    send(1 - link, EXCHANGE, 4 + lost, f"35=8|11=A{n}|150=F|17=E{n}|32=100|31=10")
    send(1 - link, FIRM, 4, "35=0")

for log in logs:
    log.close()

command = [os.environ["PROGRAM"], "microwave.log", "fiber.log"]
result = subprocess.run(command, capture_output=True, text=True, timeout=60)
if result.returncode != 1:
    sys.exit(f"expected exit code 1, but got {result.returncode}: {result.stderr}")

for text, count in [
    (f"Orders: {ROUNDS}\nDisagree with the exchange: 0\nUncertain: {ROUNDS // 100}\n", 1),
    (f"Gaps: {ROUNDS // 100}\n", 1),
    ("\n  message 3 from EXCH to FIRM", ROUNDS // 100),
    (f"Unreadable lines: {ROUNDS}\n", 1),
]:
    if result.stdout.count(text) != count:
        sys.exit(f"expected {text!r} {count} times, but found it {result.stdout.count(text)} times")
