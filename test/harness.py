# What the scripts here share. They write large logs, run the built program, $PROGRAM, on them, and
# look for texts in its report.
import os
import subprocess
import sys
from collections import Counter

FIRM, EXCHANGE = "49=FIRM|56=EXCH", "49=EXCH|56=FIRM"
MICROWAVE, FIBER, BOTH = [0], [1], [0, 1]
NAMES = ["microwave", "fiber"]


class Logs:
    """Writes microwave.log and fiber.log. The clock starts at 09:00, and each message takes 1 ms."""

    def __init__(self, has_checksums=False):
        self.files = [open(f"{name}.log", "w") for name in NAMES]
        self.has_checksums = has_checksums
        self.line_counts = [0, 0]
        self.numbers = Counter()  # The last on each link and route.
        self.clock = 0

    def send(self, links, route, fields, number=None):
        """Writes a message with the given number, or else each link's next. Returns its number."""
        self.clock += 1
        minutes, milliseconds = divmod(self.clock, 60_000)
        time = f"20270108-{9 + minutes // 60:02}:{minutes % 60:02}:{milliseconds / 1000:06.3f}"
        kind, *rest = fields.split("|")
        for link in links:
            self.numbers[link, route] = number or self.numbers[link, route] + 1
            header = [kind, route, f"34={self.numbers[link, route]}", f"52={time}"]
            self.write(link, self.framed("|".join(header + rest) + "|"))
        return self.numbers[links[0], route]

    def lose(self, links, route):
        """Uses up the time and the number of a message that doesn't arrive."""
        self.clock += 1
        for link in links:
            self.numbers[link, route] += 1

    def framed(self, body):
        if not self.has_checksums:
            return f"8=FIX.4.4|{body}"
        head = f"8=FIX.4.4|9={len(body)}|{body}".replace("|", "\x01")
        return f"{head}10={sum(head.encode()) % 256:03}\x01"

    def write(self, link, line):
        self.line_counts[link] += 1
        self.files[link].write(f"{line}\n")

    def last_place(self, link):
        return f"{NAMES[link]}:{self.line_counts[link]}"

    def run(self, exit_code, args=("microwave.log", "fiber.log"), stdin=None):
        """Closes the logs, runs the program, checks its exit code and returns its report."""
        for file in self.files:
            file.close()
        command = [os.environ["PROGRAM"], *args]
        result = subprocess.run(command, input=stdin, capture_output=True, text=True, timeout=60)
        if result.returncode != exit_code:
            sys.exit(f"expected exit code {exit_code}, but got {result.returncode}: {result.stderr}")
        return result.stdout


def expect_counts(report, counts):
    for text, count in counts:
        if report.count(text) != count:
            sys.exit(f"expected {text!r} {count} times, but found it {report.count(text)} times")
