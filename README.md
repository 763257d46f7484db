# A spoken outline of code

This command lets you explore a compiled routine's control flow with a screen reader. It divides the routine into nested regions, each with one way in and one way out. You type a command, and it answers with one line of short sentences.

## Running it

    stet build
    tmp/main examples/totals.asm

There is no prompt. In this session, the short lines are the typed ones.

    Top. Sequence at line 2, label totals, with 13 instructions in 4 parts. Reads r0, r1, r4, r5 and memory. Changes r0, r1, r4, r5 and output. Type help for the commands.
    parts
    Part 1: sequence at line 2. Part 2: loop at line 11. Part 3: choice at line 12. Part 4: line 14.
    find loop
    Part 2 of 4. Loop at line 11, label check, with 7 instructions in 2 parts. It goes back to its start from line 10. Reads r0, r1, r4, r5 and memory. Changes r0, r4 and r5.
    in
    Part 1 of 2. Line 11, label check: if r0 is less than r1, go to line 5.
    ways
    Way 1: if true, sequence at line 5. Way 2: otherwise, choice at line 12.
    follow
    Part 2 of 2. Sequence at line 5, label next, with 6 instructions in 3 parts. Reads r0, r4, r5 and memory. Changes r0, r4 and r5.
    back
    Part 1 of 2. Line 11, label check: if r0 is less than r1, go to line 5.

It exits with 1 for a mistake in the listing, and with 2 for a wrong command line or a file that can't be read or is over 2 GB. It exits with 101 if its answers can't be written.

## Regions

A region's parts are smaller regions and single instructions. Its kind says how control moves among those parts.

- In a sequence, they run one after another.
- In a choice, tests pick a path through them, and none runs twice.
- In a loop, control can return to the start, and every circle through the parts passes the start.
- In a tangle, control can circle without passing the start.

A loop in the source isn't always a region. One with an early return may be part of a tangle. Its first instruction then says "A loop starts here", and where it goes back from. `find loop` stops there, `summary` counts it, and the tangle says how many loops it holds. This takes a jump back, which is a step to an instruction that control must already have passed. A circle with none is just a tangle. A loop that shares an endless loop's start is part of that loop. NOTES.md has the details.

Code that no path reaches is set apart as unreachable code. A region reads and changes whatever any of its instructions does.

## Commands

To move:

- `in` or `i` enters the region, at its first part. `out` or `o` goes to the region around you.
- `next` or `n`, and `previous` or `p`, step between a region's parts.
- `part 3`, or just `3`, enters the region at that part.
- `top` or `t` goes to the whole routine.
- `line 12` and `label done` go to an instruction.
- `find loop` goes to the next loop, inside this region or after it. It also takes `choice`, `tangle`, `sequence`, and `unreachable code` or just `unreachable`.
- `find r4` goes to the next instruction that reads or changes r4, in the same order, even in unreachable code. It also takes `memory`, `input` and `output`.
- `follow` or `f` goes where control goes from here. `follow 2` takes the second way.
- `source r4` and `use r4` go to the first item that `sources r4` or `uses r4` lists, and `source r4 2` and `use r4 2` to the second. If it's the caller, you stay.
- `back` or `b` undoes a move, as often as you like.

To ask:

- `here`, `h` or an empty line repeats the description.
- `where` or `w` names the regions around you.
- `parts` lists the parts, and `ways` lists where control can go. Each says five at a time, and `parts 6` or `ways 6` goes on from the sixth.
- `reads` or `r`, and `changes` or `c`, give those lists in full.
- `needs`, `gives`, `sources r4` and `uses r4` follow values, as the next section says.
- `comment` tells what the comments here say, as the section on comments explains.
- `name` says the label here and the name that a call calls, in full. Descriptions cut them at 40 characters.
- `summary` or `s` counts the routine's instructions, loops, choices and tangles.
- `help` lists the commands, and `quit` or `q` ends the session.

## Following a value

- `needs` names the registers that control, once it enters here, can read before it sets them or leaves.
- `gives` names those whose value can be set here, leave, and then be read, even on a later visit here.
- `sources r4` lists what may have set r4 last when control arrives here. At a region, only arrivals from outside it count.
- `uses r4` lists the instructions that may read the value that r4 has when control leaves here. At the top, it lists those that may read the caller's value.

A list has the caller first, and then instructions in the listing's order. It says three at a time, and `sources r4 4` or `uses r4 4` goes on from the fourth.

    find loop
    Part 2 of 4. Loop at line 11, label check, with 7 instructions in 2 parts. It goes back to its start from line 10. Reads r0, r1, r4, r5 and memory. Changes r0, r4 and r5.
    needs
    Needs r0, r1 and r4.
    gives
    Gives r4.
    sources r4
    Source 1: line 2, set r4 to 0.

Only r0 to r15 are traced, and the caller sets them all. A value lasts until its register is set again, and every test may go either way. An instruction reads before it sets, so a call reads and then sets r0 to r3. A return reads only its operand. Unreachable code plays no part, and there the answer is "This code can never run."

## Comments

`comment` answers with the comments here, in the listing's order, as in "Comment: Main loop. fetch the next item." With nothing to tell, it says "There is no comment here."

An instruction has the comment on its own line, and those on the lines between it and the previous instruction, including any beside a lone label. Those below the last instruction belong to none. A region has the comments of the instruction where it starts. This works in unreachable code too.

Decoration is left out. A symbol is any character but a letter, a digit or blank space, and a control character counts as blank space. A comment with no letter or digit is skipped, and leading semicolons are dropped. Three or more of one symbol in a row count as a space at either end of a comment, and four or more do anywhere. Any stretch of blank space is told as one space.

Commas, full stops, colons, apostrophes and underscores stay. So does a `?` or `!` that ends a word, which ends a sentence and gets no full stop. Every other ASCII symbol is told by its name, so `if (c != 45)` is "if left paren c bang equals 45 right paren." Characters beyond ASCII are told as they're written. The names are:

- `!` bang
- `"` quote
- `#` hash
- `$` dollar
- `%` percent
- `&` ampersand
- `(` left paren, and `)` right paren
- `*` star
- `+` plus
- `-` dash
- `/` slash
- `;` semicolon
- `<` less than, and `>` greater than
- `=` equals
- `?` question mark
- `@` at sign
- `[` left bracket, and `]` right bracket
- `\` backslash
- `^` caret
- `` ` `` backtick
- `{` left brace, and `}` right brace
- `|` vertical bar
- `~` tilde

Comments of more than 63 words in all, counted as they're told, come a page at a time, and `comment page 2` tells the second. A page ends with its last whole sentence. If it has none, it ends with ", continued in comment page 2." A word that doesn't fit moves whole to the next page, unless it's too long for any page.

A full stop that ends a word ends a sentence, except in an ellipsis or after e.g, i.e, etc, cf or vs. So a page may end at any other abbreviation, such as "fig."

## The machine

It has the registers r0 to r15, memory, an input and an output. A listing has an instruction on each line, and the routine starts at the first. A line may begin with a label and a colon, and a semicolon starts a comment. Commas or spaces separate operands. Below, a value is a register or a signed 32-bit decimal number.

- `move r1, value` sets r1.
- `add r1, r2, value` sets r1 to r2 plus the value. `sub`, `mul`, `div`, `rem`, `band`, `bor`, `xor`, `shl` and `shr` have the same form.
- `load r1, value` and `store r1, value` read and write memory at that address.
- `in r1` reads input, and `out value` writes output.
- `call name` counts as reading r0 to r3, memory and input, and as changing r0 to r3, memory and output. Every call is assumed to return, even `call abort`.
- `nop` does nothing.
- `jump label` goes to the label.
- `beq r1, value, label` goes to the label if r1 equals the value. `bne`, `blt`, `ble`, `bgt` and `bge` make the other comparisons.
- `switch r1, first, second, other` goes to the first label if r1 is 0, and so on. The last label takes every other value.
- `ret` or `ret value` returns.

A listing has to end with `ret`, `jump`, `switch`, `call` or `nop`, and any other ending is refused. Going on from a last `call` or `nop` counts as returning to the caller, as by a bare `ret`, and that instruction's description ends with "The listing ends here." A label after the last instruction is ignored, unless an instruction goes to it, and then the listing is refused.

## What's proved and what's tested

The proofs are about what the program works out, and suppose that every test may go either way. The steps before and after that are only tested: reading the listing, knowing what a single instruction reads and changes, and looking a result up and putting it into words. The proofs don't rule out a crash. Nor do they show that every region or loop is found, or that a sequence, a choice or a tangle is rightly named.

The search for regions isn't proved. Instead its result is checked on every run, before the first answer, and the program stops if a check fails. The checks are that each reachable instruction is placed once, that the regions nest inside one that holds the whole routine, and that no region has a second way in or out. If there's a tangle, the search for jumps back is checked too. Given those checks, these are proved:

- Every instruction has exactly one place in the outline, is in the top region, and has exactly one innermost region.
- Regions never partly overlap, and a region's parts fill it with no gap or overlap.
- Control enters a region only at its start, and always leaves it for the same place. A region has a way out only if control can take it.
- A region is a loop only if control can get to its start, and from there back to it without leaving the region.
- A loop in a tangle starts only where control can arrive and later return. The jump that goes with it really is a jump back.
- A region reads and changes just what its instructions do.
- A place's sources and uses are just those that some path carries the value from or to. Each comes once, the caller first and the rest in the listing's order.
- A place needs just the registers that control can read there before it sets them or leaves.
- Of the registers that a place changes, it gives just those that can be read after control leaves it, before they're set again. That a value which is set inside can really get to the way out is only tested.

These are proved with no such check:

- Back restores the position before the latest move, and can then undo the move before that. Questions change neither the position nor the history. Where a move takes you is only tested.
- Whenever a move or back changes your position, the answer is the description that `here` gives of the new one. So after a move, back says just what `here` said before it.
- Adding a comment to one instruction changes no other instruction's comments. That each comment is kept, in order and with the right instruction, is only tested.
- The first step in cleaning a comment leaves no tab, LF, CR, escape or other byte below a space, and a page's words never hold an LF. That other control characters go too, and that the cleaned words are the ones told, is only tested.
- Cutting a page from long comments loses no text, and the page is never empty or over 2,521 bytes. A page that holds a sentence's end is cut at a sentence's end. Finding where sentences end, keeping words whole, the limit of 63 words and going from one page to the next are only tested.

These are only tested:

- The checks never fail, and the regions are those of a slow model that tries every way in and out. The tests cover every flow graph of up to four instructions with one or two targets each, and random ones of up to 300.
- No choice is missed. The code from a test to where its ways meet again is a region, if it has no other way in, no jump back to the test and no endless loop inside.
- No loop is missed. Every jump back belongs to a loop that `summary` counts, and that `find loop` reaches unless it's the top itself. The jumps back are compared with a slow search, on the same kinds of flow graph.
- Each region has the right kind, and the right parts are said to be on a loop's way out. The order of parts is tested too, though only a few examples show which alternative is last. These tests go up to 800 instructions.
- The answers. From every place in random listings of up to 500 instructions, each move and question is compared with a slow search. A region's lines, counts, reads and changes are checked against the listing, and so are the circle that a loop or a tangle names, which instructions say that a loop starts there, and the jump that they name. Each answer is one line of words, which is short unless it gives a long name in full.
- Following values. `needs`, `gives`, `sources` and `uses` are compared with a slow search at every place in those listings, and in every flow graph of up to three steps with one or two targets each, whatever each step does to a register. How their lists are spoken and numbered, where `source`, `use` and `find r4` go, and the refusals are only tested.
- Comments. At every place in those random listings, `comment` tells just the words that were written for the instruction that starts there, with no decoration and with each symbol's name. The pages of long comments are compared with a slow model. Comments of random characters are checked for plainness as other answers are, though an author's sentence may be long, and every letter and digit has to be heard once, in order.
- Endings. Those random listings end with `ret`, `call` or `nop`, and some with labels after that. The endings that are refused are tested by examples.
- Reading a listing or a command, what a single instruction reads and changes, how it's spoken, and printing the answers.
- Size and speed. Fifteen shapes of routine, of a million instructions each, are browsed in the built program, and whole answers are checked at about 50 places in each. Values are followed through six more. On four cores, a typical one opens in under a second, and one that's all random jumps in 3 or 4. Following a value, or `find r4`, takes up to about 0.02 seconds in ordinary code, 0.07 among random jumps, and 0.23 in a shape that was built to defeat the search. Every other command takes well under a millisecond, even a million levels deep, but for a far page of huge comments: the last page of a million-line header takes about 0.02 seconds. Memory, measured by hand, is about 250 bytes for each instruction in a typical routine. A short comment on every instruction adds about 100 bytes to each, and 0.4 seconds to opening. At the limit of 2 GB, comments take about 12 seconds and 4 GB to open if they're prose, and 26 seconds and 6 GB if they're all symbols. These times don't cover many millions of scattered switch labels, each of which adds to the time and the memory. A million switches with 30 random labels each take half a minute and 1.6 GB to open, and 0.23 seconds for a search.

## The code

In src/, routine.stet reads the listing, walks.stet finds the code that can run, order.stet and layout.stet put it in reading order, spans.stet finds the regions, tree.stet nests them, region.stet checks and classifies them, and jumps.stet finds the jumps back. rules.stet defines what's proved of a region and of a jump back, and outline.stet holds the result. trails.stet searches for where a value goes, demand.stet works out in advance where each register is wanted, and values.stet answers from those two. paths.stet defines what's proved of them. wording.stet puts a comment into plain words, and comments.stet keeps the comments and cuts them into pages. command.stet, browser.stet and speech.stet hold the conversation.
