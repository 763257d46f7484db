#!/usr/bin/env python3
"""Browses routines of about a million instructions, in the shapes that would show quadratic work or
deep recursion. An argument sets another size.

Each shape's lines are followed by `end: ret`."""
import random
import statistics

from harness import HALF, SIZE, Shape, session_on

THIRD = SIZE // 3
ROUNDS = 50

MAX_MEDIAN_SECONDS_TO_ANSWER = 0.02  # This leaves room for a slow, busy machine.

# One pass over a million items would get under that limit. So each command's best time, which load
# hardly affects, is also compared with the usual command's.
MAX_TIMES_USUAL = 5
SLACK_SECONDS = 0.0001

INCREMENT = "add r1, r1, 1"


def at_each_pick(dialogue):
    """Repeats a dialogue all over a routine. Each pick is a number below HALF, which says where."""
    picks = [0, HALF - 1] + random.Random(2).sample(range(HALF), ROUNDS)
    return [exchange for pick in picks for exchange in dialogue(pick)]


def commented_increments():
    return [f"{INCREMENT} ; count item {i} of the list" for i in range(SIZE)]


def typical():
    lines = [
        f"move r4, 0\na{i}: load r5, r0\nbge r5, 0, b{i}\nsub r4, r4, r5\njump c{i}\n"
        f"b{i}: add r4, r4, r5\nc{i}: add r0, r0, 1\nblt r0, r1, a{i}\nout r4\ncall flush"
        for i in range(SIZE // 10)
    ]

    def dialogue(pick):
        i = min(pick // 5, SIZE // 10 - 1)
        line, count = 10 * i + 1, SIZE // 10 * 2 + 1
        yield f"line {line}; find loop", (
            f"Part {2 * i + 2:,} of {count:,}. Loop at line {line + 1:,}, label a{i}, with 7 instructions "
            f"in 2 parts. It goes back to its start from line {line + 7:,}. "
            "Reads r0, r1, r4, r5 and memory. Changes r0, r4 and r5."
        )
        yield "find choice", (
            f"Part 2 of 3. Choice at line {line + 2:,}, with 4 instructions in 3 parts. "
            "It tests whether r5 is at least 0. Reads r4 and r5. Changes r4."
        )
        yield "in; follow", f"Part 3 of 3. Line {line + 5:,}, label b{i}: set r4 to r4 plus r5."
        yield "back; back; back; ways", f"Way 1: sequence at line {line + 8:,}."
        yield "top; changes", "Changes r0, r1, r2, r3, r4, r5, memory and output."

    return Shape(lines, at_each_pick(dialogue), f"{SIZE // 10:,} loops, {SIZE // 10:,} choices and 0 tangles")


def straight():
    lines = [INCREMENT] * SIZE

    def dialogue(pick):
        line = 2 * pick + 1
        yield f"top; part {line:,}", f"Part {line:,} of {SIZE + 1:,}. Line {line:,}: set r1 to r1 plus 1."
        yield "next", f"Part {line + 1:,} of {SIZE + 1:,}. Line {line + 1:,}: set r1 to r1 plus 1."

    return Shape(lines, at_each_pick(dialogue), f"{SIZE + 1:,} instructions, 0 loops, 0 choices and 0 tangles")


def nested_choices():
    # Without the nop, both ways of the last test would lead to the same place.
    lines = ["beq r1, 0, end"] * SIZE + ["nop"]

    def dialogue(pick):
        line = pick + 3
        yield f"line {line}; where", (
            f"{line + 1:,} levels down. This is in the choice at line {line:,}. "
            f"That is in the choice at line {line - 1:,}. That is in the choice at line {line - 2:,}."
        )
        yield "follow 2", (
            f"Part 2 of 2. Choice at line {line + 1:,}, with {SIZE + 1 - line:,} instructions in 2 parts. "
            "It tests whether r1 equals 0. Reads r1. Changes nothing."
        )
        yield "follow", f"Part 2 of 2. Line {SIZE + 2:,}, label end: return."

    return Shape(lines, at_each_pick(dialogue), f" 0 loops, {SIZE:,} choices and 0 tangles")


def nested_loops():
    lines = [f"a{i}: nop" for i in range(HALF)]
    lines += [f"beq r1, 0, a{i}" for i in reversed(range(HALF))]

    def dialogue(pick):
        i = min(pick + 1, HALF - 2)
        yield f"label a{i - 1}; follow", (
            f"Part 2 of 2. Loop at line {i + 1:,}, label a{i}, with {2 * (HALF - i):,} instructions in 2 "
            f"parts. It goes back to its start from line {2 * HALF - i:,}. Reads r1. Changes nothing."
        )
        yield "ways", f"Way 1: line {2 * HALF - i + 1:,}."

    return Shape(lines, at_each_pick(dialogue), f"{HALF:,} loops, 0 choices and 0 tangles")


def loops_with_one_start():
    lines = ["nop", "a: nop"] + ["beq r1, 0, a"] * SIZE

    def dialogue(pick):
        line = pick + 4
        yield f"line {line + 1}; follow", (
            f"Part 1 of 2. Loop at line 2, label a, with {line - 1:,} instructions in 2 parts. "
            f"It goes back to its start from line {line:,}. Reads r1. Changes nothing."
        )
        yield "find loop; ways", f"Way 1: line {line:,}."

    return Shape(lines, at_each_pick(dialogue), f"{SIZE:,} loops, 0 choices and 0 tangles")


def wide_switch():
    lines = ["switch r1, " + ", ".join(f"a{i}" for i in range(SIZE))]
    lines += [f"a{i}: jump end" for i in range(SIZE)]

    def dialogue(pick):
        line = 2 * pick + 2
        yield f"line 1; follow {line - 1}", (
            f"Part {line:,} of {SIZE + 1:,}. Line {line:,}, label a{line - 2}: go to line {SIZE + 2:,}."
        )
        yield f"back; ways {SIZE - 1}", (
            f"Way {SIZE - 1:,}: if r1 is {SIZE - 2:,}, line {SIZE:,}. "
            f"Way {SIZE:,}: otherwise, line {SIZE + 1:,}."
        )

    return Shape(lines, at_each_pick(dialogue), " 0 loops, 1 choice and 0 tangles")


def endless_loops():
    lines = [f"beq r1, 0, b{i}\na{i}: jump a{i}\nb{i}:" for i in range(HALF)]

    def dialogue(pick):
        line = 3 * pick + 2
        yield f"label a{pick}; out", (
            f"Part 2 of 3. Loop at line {line:,}, label a{pick}, with 1 instruction. "
            f"It goes back to its start from line {line:,}. It never ends. Reads nothing. Changes nothing."
        )
        yield "follow", "Control goes nowhere from here."

    return Shape(lines, at_each_pick(dialogue), f"{HALF:,} loops, {HALF:,} choices and 0 tangles")


def loops_in_a_tangle():
    lines = [f"a{i}: beq r1, 0, found" for i in range(HALF)]
    lines += [f"beq r2, 0, a{i}" for i in reversed(range(HALF))] + ["ret 0", "found: nop"]

    def dialogue(pick):
        line = max(pick, 1) + 1
        yield f"line {line - 1}; find loop", (
            f"Part {line:,} of {2 * HALF + 2:,}. Line {line:,}, label a{line - 1}: if r1 equals 0, go to line "
            f"{2 * HALF + 2:,}. A loop starts here. It goes back to its start from line {2 * HALF + 1 - line:,}."
        )

    return Shape(lines, at_each_pick(dialogue), f"{HALF:,} loops, 0 choices and 1 tangle.")


def tangles_with_one_start():
    lines = ["a: nop"] + [f"b{i}: beq r1, 0, a\nbeq r2, 0, a\nbeq r3, 0, b{i}" for i in range(THIRD)]

    def dialogue(pick):
        i = min(pick, THIRD - 1)
        yield "line 1", (
            "Part 1 of 4. Line 1, label a: do nothing. A loop starts here. "
            f"It goes back to its start from line {3 * THIRD:,}."
        )
        yield f"label b{i}; out", (
            f"Part 1 of {2 if i == THIRD - 1 else 4}. Tangle at line 1, label a, with {3 * i + 4:,} instructions"
            f"{' in 4 parts' if i else ''}. It circles from line {3 * i + 4:,} to line {3 * i + 2:,}, which is "
            f"not its start. It holds {i + 2:,} loops. Reads r1, r2 and r3. Changes nothing."
        )

    return Shape(lines, at_each_pick(dialogue), f"{THIRD + 1:,} loops, 0 choices and {THIRD:,} tangles")


def random_jumps():
    rng = random.Random(1)
    targets = [rng.randrange(SIZE) for _ in range(SIZE)]
    lines = [f"a{i}: beq r1, 0, a{target}" for i, target in enumerate(targets)]

    def dialogue(pick):
        yield f"label a{pick}; ways", (
            f"Way 1: if true, line {targets[pick] + 1:,}. Way 2: otherwise, line {pick + 2:,}."
        )

    return Shape(lines, at_each_pick(dialogue), "and 1 tangle.")


def unreachable():
    lines = ["ret"] + [INCREMENT] * SIZE

    def dialogue(pick):
        yield f"line {pick + 2}", (
            f"Part {pick + 1:,} of {SIZE + 1:,}, in unreachable code. Line {pick + 2:,}: set r1 to r1 plus 1."
        )
        yield "top; find unreachable", (
            f"Part 2 of 2. Unreachable code at line 2, with {SIZE + 1:,} instructions. Reads r1. Changes r1."
        )

    return Shape(lines, at_each_pick(dialogue), f"{SIZE + 1:,} instructions can never run")


def commented():
    lines = commented_increments()

    def dialogue(pick):
        yield f"line {2 * pick + 1}; comment", f"Comment: count item {2 * pick} of the list."
        yield "out; comment", "Comment: count item 0 of the list."
        yield "label end; comment", "There is no comment here."

    return Shape(lines, at_each_pick(dialogue), f"{SIZE + 1:,} instructions, 0 loops")


def commented_in_code():
    lines = [f"{INCREMENT} ;; --- if (p->next[{i}] != 0) {{ n += *q++; }} ---" for i in range(SIZE)]

    def dialogue(pick):
        yield f"line {pick + 1}; comment", (
            f"Comment: if left paren p dash greater than next left bracket {pick} right bracket bang equals 0 "
            "right paren left brace n plus equals star q plus plus semicolon right brace."
        )

    return Shape(lines, at_each_pick(dialogue), f"{SIZE + 1:,} instructions, 0 loops")


def one_long_comment():
    lines = ["; " + "".join(f"{i}<" for i in range(SIZE))] + [INCREMENT] * SIZE

    def dialogue(pick):
        page = pick % min(1000, SIZE // 21 - 1) + 1
        words = " ".join(f"{i} less than" for i in range(21 * (page - 1), 21 * page))
        yield f"top; comment page {page}", f"Comment: {words}, continued in comment page {page + 1:,}."

    return Shape(lines, at_each_pick(dialogue), f"{SIZE + 1:,} instructions, 0 loops")


def long_header():
    lines = [f"; header line {i}" for i in range(SIZE)] + commented_increments()

    def dialogue(pick):
        page = pick % min(100, SIZE // 21) + 1
        sentences = " ".join(f"header line {i}." for i in range(21 * (page - 1), 21 * page))
        yield f"top; comment page {page}", f"Comment: {sentences} For more, type comment page {page + 1}."
        yield f"line {SIZE + pick + 2}; comment", f"Comment: count item {pick + 1} of the list."

    return Shape(lines, at_each_pick(dialogue), f"{SIZE + 1:,} instructions, 0 loops")


SHAPES = [
    typical, straight, nested_choices, nested_loops, loops_with_one_start, wide_switch, endless_loops,
    loops_in_a_tangle, tangles_with_one_start, random_jumps, unreachable, commented, commented_in_code,
    one_long_comment, long_header,
]

QUESTIONS = ["here", "where", "parts", "ways", "reads", "changes", "comment", "name", "summary", "help"]
MOVES = [
    "top", "in", "next", "previous", "find loop", "find choice", "find tangle", f"line {HALF}",
    "follow", "out", f"part {HALF}", f"line {SIZE}", "follow 2", "label end", "back",
]


def browse(make_shape):
    shape = make_shape()
    with session_on("\n".join(shape.lines) + "\nend: ret\n") as session:
        summary, _ = session.ask("summary")
        assert shape.in_summary in summary, summary
        for typed, expected in shape.dialogue:
            session.expect(typed, expected)

        commands = [command for move in MOVES for command in [move] + QUESTIONS]
        rounds = [[session.ask(command)[1] for command in commands] for _ in range(ROUNDS)]

    slowest = max(sorted(times)[ROUNDS // 2] for times in zip(*rounds))
    session.report(make_shape.__name__, slowest)
    assert slowest < MAX_MEDIAN_SECONDS_TO_ANSWER
    best_times = [min(times) for times in zip(*rounds)]
    usual = statistics.median(best_times)
    for command, best in zip(commands, best_times):
        assert best < MAX_TIMES_USUAL * usual + SLACK_SECONDS, (command, best, usual)


for make_shape in SHAPES:
    browse(make_shape)
