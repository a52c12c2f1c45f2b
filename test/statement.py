#!/usr/bin/env python3
# Runs the built program, $PROGRAM, on a statement of 200,000 rows, which it reads from a pipe.
# A gap makes every order uncertain. One order has a quarter of the rows, under as many OrderIDs, and
# a quarter of them have no order.
import os
import subprocess
import sys

EACH = 50_000
log = open("microwave.log", "w")
rows = ["order_id,client_id,exec_id,quantity,price"]
numbers = {"D": 0, "8": 0}


def send(kind, fields):
    numbers[kind] += 1
    clock = sum(numbers.values())
    time = f"20270108-09:{clock // 60_000:02}:{clock % 60_000 / 1000:06.3f}"
    route = "49=FIRM|56=EXCH" if kind == "D" else "49=EXCH|56=FIRM"
    log.write(f"8=FIX.4.4|35={kind}|{route}|34={numbers[kind]}|52={time}|{fields}|\n")


send("D", "11=LONG|38=1000000|44=10")
for n in range(EACH):
    send("8", f"11=LONG|37=L{n}|150=F|17=L{n}|32=1|31=10")
    rows.append(f"L{n},,L{n},1,10")
    send("D", f"11=Right{n}|38=100|44=10")
    send("8", f"11=Right{n}|37=R{n}|150=F|17=R{n}|32=30|31=10")
    rows.append(f"R{n},,R{n},30,10.00")
    send("D", f"11=Wrong{n}|38=100|44=10")
    send("8", f"11=Wrong{n}|37=W{n}|150=F|17=W{n}|32=30|31=10")
    rows.append(f"W{n},Wrong{n},W{n},20,10")
    send("D", f"11=Unanswered{n}|38=100|44=10")
    rows.append(f"S{n},,S{n},5,10")

numbers["8"] += 1
send("8", "11=LONG|150=I")
log.close()

command = [os.environ["PROGRAM"], "--statement", "/dev/stdin", "microwave.log", "/dev/null"]
result = subprocess.run(command, input="\r\n".join(rows), capture_output=True, text=True)
if result.returncode != 1:
    sys.exit(f"expected exit code 1, but got {result.returncode}: {result.stderr}")

for text, count in [
    ("[UNCERTAIN] [FILLS CONFIRMED]\n", EACH + 1),
    ("[UNCERTAIN] [STATEMENT DIFFERS]\n", EACH),
    ("  unconfirmed: statement:5 may be its fill\n", EACH),
    (f"\nUncertain: {2 * EACH}\n", 1),
    (f"\nDiffer from the statement: {EACH}\n", 1),
    (f"\nStatement rows with no order: {EACH}\n", 1),
    (f"\nUncertain, but fills confirmed: {EACH + 1}\n", 1),
]:
    if result.stdout.count(text) != count:
        sys.exit(f"expected {text!r} {count} times, but found it {result.stdout.count(text)} times")
