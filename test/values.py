#!/usr/bin/env python3
"""Follows values through routines of about a million instructions, in the shapes that are hard on a
search. An argument sets another size.

Every command of a shape's dialogue is timed."""
import random

from harness import HALF, SIZE, Shape, session_on

MAX_SECONDS_TO_ANSWER = 0.25  # For the best of several tries, which load hardly affects.
TRIES = 10

ALL_REGISTERS = ", ".join(f"r{i}" for i in range(15)) + " and r15"
READ_ALL = "\n".join(f"out r{i}" for i in range(16))
SET_ALL = "\n".join(f"in r{i}" for i in range(16))


def shuffled(count):
    return random.Random(1).sample(range(count), count)


def shuffled_jumps():
    """One long path, which hops about the listing."""
    order = shuffled(SIZE)
    following = dict(zip(order, order[1:] + [SIZE]))
    lines = [SET_ALL, f"jump a{order[0]}"]
    lines += [f"a{i}: jump a{following[i]}" for i in range(SIZE)]
    return Shape(lines + [f"a{SIZE}: {READ_ALL}", "ret"], [
        ("needs", "Needs nothing."),
        ("line 5; gives", "Gives r4."),
        ("line 5; uses r4", f"Use 1: line {SIZE + 22:,}, output r4."),
        ("line 5; use r4; sources r4", "Source 1: line 5, read input into r4."),
        ("line 5; find r4; source r4", f"Part 5 of {SIZE + 34:,}. Line 5: read input into r4."),
        ("find memory", "Nothing further on reads or changes memory."),
    ])


def random_jumps():
    """All sixteen registers are live everywhere."""
    rng = random.Random(1)
    lines = [SET_ALL] + [f"a{i}: beq r{i % 16}, 0, a{rng.randrange(SIZE)}" for i in range(SIZE)]
    return Shape(lines + ["ret"], [
        ("in; gives", f"Gives {ALL_REGISTERS}."),
        ("find tangle; needs", f"Needs {ALL_REGISTERS}."),
        ("line 1; uses r0 0", f"No such use. This has {(SIZE + 15) // 16:,} uses."),
        (f"line {HALF}; sources r15", "Source 1: line 16, read input into r15."),
        ("find output", "Nothing further on reads or changes output."),
    ])


def wide_switch():
    """One place has half a million ways out, and another as many sources."""
    lines = ["switch r1 " + " ".join(f"a{i}" for i in shuffled(HALF))]
    lines += [f"a{i}: add r4, r4, 1\njump end" for i in range(HALF)]
    last = f"{HALF:,}: line {2 * HALF:,}, set r4 to r4 plus 1."
    return Shape(lines + ["end: ret r4"], [
        ("in; needs", "Needs r1 and r4."),
        ("in; gives", "Gives r4."),
        (f"line 1; uses r4 {HALF:,}", f"Use {last}"),
        (f"label end; sources r4 {HALF:,}", f"Source {last}"),
    ])


def nested_loops():
    """A value has to go round every loop to get from the last instruction to the first."""
    lines = ["a0: out r4"] + [f"a{i}: nop" for i in range(1, HALF)]
    lines += [f"beq r1, 0, a{i}" for i in reversed(range(1, HALF))] + ["in r4", "beq r1, 0, a0"]
    return Shape(lines + ["ret"], [
        ("in; needs", "Needs r1 and r4."),
        (f"line {HALF}; out; needs", "Needs r1."),
        (f"line {2 * HALF}; gives", "Gives r4."),
        (f"line {HALF}; sources r4", f"Source 1: the caller. Source 2: line {2 * HALF:,}, read input into r4."),
        (f"line {HALF}; uses r1 0", f"No such use. This has {HALF:,} uses."),
    ])


def ladder():
    """Control gets back to the start only by one jump back after another."""
    lines = ["a0: out r4"] + [f"a{i}: beq r1, 0, a{i - 1}" for i in range(1, SIZE)]
    return Shape(lines + ["in r4", f"beq r1, 0, a{SIZE - 1}", "ret"], [
        (f"line {SIZE + 1}; gives", "Gives r4."),
        (f"line {SIZE + 1}; uses r4", "Use 1: line 1, output r4."),
        ("line 1; sources r4 2", f"Source 2: line {SIZE + 1:,}, read input into r4."),
    ])


def woven():
    """A depth-first search goes along the rows. The caller's r4 goes down the shuffled columns, so it
    waits for memory at every hop."""
    width = 19
    rows = shuffled(SIZE // (width + 1))
    cells = [f"a{row}_{column}" for column in reversed(range(width)) for row in rows]
    below = dict(zip(cells, cells[1:] + [f"row{len(rows)}"]))
    lines = [f"switch r1 row0 {cells[0]}"]
    for row in range(len(rows)):
        names = [f"a{row}_{column}" for column in range(width)] + [f"row{row + 1}"]
        lines.append(f"row{row}: in r4")
        lines += [f"{cell}: switch r4 {beside} {below[cell]}" for cell, beside in zip(names, names[1:])]
    return Shape(lines + [f"row{len(rows)}: ret"], [
        ("uses r4 0", f"No such use. This has {len(cells):,} uses."),
    ])


def browse(make_shape, max_seconds_to_answer):
    shape = make_shape()
    with session_on("\n".join(shape.lines)) as session:
        slowest = max(
            min(session.expect(f"top; {typed}", expected) for _ in range(TRIES))
            for typed, expected in shape.dialogue
        )

    session.report(make_shape.__name__, slowest)
    assert slowest < max_seconds_to_answer


for make_shape in [shuffled_jumps, random_jumps, wide_switch, nested_loops, ladder]:
    browse(make_shape, MAX_SECONDS_TO_ANSWER)

# This one takes about 0.2 seconds where memory is slow, so it needs room for a busy machine.
browse(woven, 4 * MAX_SECONDS_TO_ANSWER)
