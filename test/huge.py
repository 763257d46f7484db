#!/usr/bin/env python3
"""Browses routines of about a million instructions, in the shapes that would show quadratic work or
deep recursion. An argument sets another size."""
import os
import random
import subprocess
import sys
import time

SIZE = int(sys.argv[1]) if len(sys.argv) > 1 else 1_000_000
HALF = SIZE // 2
ROUNDS = 50

# These leave room for a slow, busy machine.
MAX_SECONDS_TO_OPEN = 30
MAX_MEDIAN_SECONDS_TO_ANSWER = 0.02


def typical():
    for i in range(SIZE // 10):
        yield f"move r4, 0\na{i}: load r5, r0\nbge r5, 0, b{i}\nsub r4, r4, r5\njump c{i}"
        yield f"b{i}: add r4, r4, r5\nc{i}: add r0, r0, 1\nblt r0, r1, a{i}\nout r4\ncall flush"


def straight():
    yield from ("add r1, r1, 1" for _ in range(SIZE))


def nested_choices():
    yield from ("beq r1, 0, end" for _ in range(SIZE))
    yield "nop"  # Without this, both ways of the last test would lead to the same place.


def nested_loops():
    yield from (f"a{i}: nop" for i in range(HALF))
    yield from (f"beq r1, 0, a{i}" for i in reversed(range(HALF)))


def loops_with_one_start():
    yield "nop\na: nop"
    yield from ("beq r1, 0, a" for _ in range(SIZE))


def wide_switch():
    yield "switch r1, " + ", ".join(f"a{i}" for i in range(SIZE))
    yield from (f"a{i}: jump end" for i in range(SIZE))


def endless_loops():
    yield from (f"beq r1, 0, b{i}\na{i}: jump a{i}\nb{i}:" for i in range(HALF))


def random_jumps():
    rng = random.Random(1)
    yield from (f"a{i}: beq r1, 0, a{rng.randrange(SIZE)}" for i in range(SIZE))


def unreachable():
    yield "ret"
    yield from straight()


# Each shape, and something that its summary has to say.
SHAPES = [
    (typical, f"{SIZE // 10:,} loops, {SIZE // 10:,} choices and 0 tangles"),
    (straight, f"{SIZE + 1:,} instructions, 0 loops, 0 choices and 0 tangles"),
    (nested_choices, f" 0 loops, {SIZE:,} choices and 0 tangles"),
    (nested_loops, f"{HALF:,} loops, 0 choices and 0 tangles"),
    (loops_with_one_start, f"{SIZE:,} loops, 0 choices and 0 tangles"),
    (wide_switch, " 0 loops, 1 choice and 0 tangles"),
    (endless_loops, f"{HALF:,} loops, {HALF:,} choices and 0 tangles"),
    (random_jumps, "and 1 tangle."),
    (unreachable, f"{SIZE + 1:,} instructions can never run"),
]

QUESTIONS = ["here", "where", "parts", "ways", "reads", "changes", "summary", "help"]
MOVES = [
    "top", "in", "next", "previous", "find loop", "find choice", "find tangle", f"line {HALF}",
    "follow", "out", f"part {HALF}", f"line {SIZE}", "follow 2", "label end", "back",
]


def browse(shape, expected):
    with open("listing", "w") as listing:
        listing.write("\n".join(shape()) + "\nend: ret\n")

    began = time.monotonic()
    pipe = subprocess.PIPE
    with subprocess.Popen([os.environ["PROGRAM"], "listing"], stdin=pipe, stdout=pipe, text=True) as tool:
        assert tool.stdout.readline().startswith("Top. ")
        opening = time.monotonic() - began

        def ask(command):
            sent = time.monotonic()
            print(command, file=tool.stdin, flush=True)
            answer = tool.stdout.readline()
            assert answer.endswith(".\n") and len(answer.split()) <= 70, (command, answer)
            assert "not a command" not in answer, command
            return answer, time.monotonic() - sent

        summary, _ = ask("summary")
        assert expected in summary, summary
        commands = [command for move in MOVES for command in [move] + QUESTIONS]
        rounds = [[ask(command)[1] for command in commands] for _ in range(ROUNDS)]

    slowest = max(sorted(times)[ROUNDS // 2] for times in zip(*rounds))
    print(f"{shape.__name__}: opens in {opening:.2f} s, slowest command {slowest * 1000:.3f} ms")
    assert tool.returncode == 0
    assert opening < MAX_SECONDS_TO_OPEN and slowest < MAX_MEDIAN_SECONDS_TO_ANSWER


for shape, expected in SHAPES:
    browse(shape, expected)
