"""Starts the built program on a huge listing, asks it things and times its answers. A script's argument
sets another size."""
import contextlib
import os
import subprocess
import sys
import time
import typing

SIZE = int(sys.argv[1]) if len(sys.argv) > 1 else 1_000_000
HALF = SIZE // 2

MAX_SECONDS_TO_OPEN = 30  # This leaves room for a slow, busy machine.


class Shape(typing.NamedTuple):
    """A routine, and what the program has to say about it."""

    lines: list[str]
    dialogue: list[tuple[str, str]]  # What's typed, and the last answer to it.
    in_summary: str = ""


class Session:
    def __init__(self, tool, seconds_to_open):
        self.tool = tool
        self.seconds_to_open = seconds_to_open

    def ask(self, command):
        """Returns the answer, with its line feed, and the seconds that it took."""
        sent = time.monotonic()
        print(command, file=self.tool.stdin, flush=True)
        answer = self.tool.stdout.readline()
        seconds = time.monotonic() - sent
        assert answer.endswith(".\n") and len(answer.split()) <= 70, (command, answer)
        assert "not a command" not in answer, command
        return answer, seconds

    def expect(self, typed, expected):
        """Checks the last answer to commands that have semicolons between them, and returns the seconds
        that the slowest took."""
        answers, times = zip(*map(self.ask, typed.split("; ")))
        assert answers[-1] == expected + "\n", (typed, answers, expected)
        return max(times)

    def report(self, name, slowest):
        print(f"{name}: opens in {self.seconds_to_open:.2f} s, slowest command {slowest * 1000:.3f} ms")


@contextlib.contextmanager
def session_on(text):
    with open("listing", "w") as listing:
        listing.write(text)

    began = time.monotonic()
    pipe = subprocess.PIPE
    with subprocess.Popen([os.environ["PROGRAM"], "listing"], stdin=pipe, stdout=pipe, text=True) as tool:
        assert tool.stdout.readline().startswith("Top. ")
        seconds_to_open = time.monotonic() - began
        assert seconds_to_open < MAX_SECONDS_TO_OPEN, seconds_to_open
        yield Session(tool, seconds_to_open)

    assert tool.returncode == 0
