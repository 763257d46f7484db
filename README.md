# A spoken outline of code

This command lets a blind programmer explore the control flow of a compiled routine with a screen reader. It reads a listing for an invented machine, and divides the routine into nested regions, each with one way in and one way out. You type a command, and it answers with one line of short sentences.

Its main rules are proved. Regions never partly overlap, a region is called a loop only if control can return to its start, and going back restores your previous position. The rules on regions rest on a check that's made on every run. Reading the listing, the wording of the answers and the speed are only tested. The sections "What's proved" and "What's only tested" give the details.

## Running it

Build the program, and give it a listing.

    stet build
    tmp/main examples/totals.asm

Type `help` to hear the commands, and `quit` to stop. That example's listing has these 14 lines.

    ; Adds up the sizes of the r1 numbers at address r0, and prints the total unless it's 0.
    totals: move r4, 0
            add r1, r1, r0
            jump check
    next:   load r5, r0
            bge r5, 0, plus
            sub r4, r4, r5
            jump step
    plus:   add r4, r4, r5
    step:   add r0, r0, 1
    check:  blt r0, r1, next
            beq r4, 0, done
            out r4
    done:   ret r4

The program begins by describing the whole routine, and then waits with no prompt. In this session, each command that's typed is followed by its answer.

    Top. Sequence at line 2, label totals, with 13 instructions in 4 parts. Reads r0, r1, r4, r5 and memory. Changes r0, r1, r4, r5 and output. Type help for the commands.
    parts
    Part 1: sequence at line 2. Part 2: loop at line 11. Part 3: choice at line 12. Part 4: line 14.
    find loop
    Part 2 of 4. Loop at line 11, label check, with 7 instructions in 2 parts. It goes back to its start from line 10. Reads r0, r1, r4, r5 and memory. Changes r0, r4 and r5.
    in
    Part 1 of 2. Line 11, label check: if r0 is less than r1, go to line 5.
    ways
    Way 1: if true, sequence at line 5. Way 2: otherwise, choice at line 12.
    follow
    Part 2 of 2. Sequence at line 5, label next, with 6 instructions in 3 parts. Reads r0, r4, r5 and memory. Changes r0, r4 and r5.
    back
    Part 1 of 2. Line 11, label check: if r0 is less than r1, go to line 5.

The program exits with 1 for a mistake in the listing, and with 2 for a wrong command line or a file that can't be read or is over 2 GB. It exits with 101 if its answers can't be written.

## Regions

A region's parts are smaller regions and single instructions. Its kind says how control moves among those parts.

- In a sequence, they run one after another.
- In a choice, tests pick a path through them, and none runs twice.
- In a loop, control can return to the start, and every circle through the parts passes the start.
- In a tangle, control can circle without passing the start.

A region reads and changes whatever any of its instructions does. The program supposes that every test may go either way, even `bne r1, r1, top`.

A loop that the author wrote isn't always a region. One with an early return may be part of a tangle. Its first instruction then says "A loop starts here", and where it goes back from. `find loop` stops there, `summary` counts it, and the tangle says how many loops it holds. Such a loop needs a jump back, which is a step to an instruction that control must already have passed. A circle with no jump back is just a tangle.

Code that no path reaches is set apart as unreachable code. The top region is then called a routine, and its two parts are the code that can run and the code that can't.

## Commands

These commands move you.

- `in` or `i` enters the region, at its first part. `out` or `o` goes to the region around you.
- `next` or `n`, and `previous` or `p`, step between a region's parts.
- `part 3`, or just `3`, enters the region at that part.
- `top` or `t` goes to the whole routine.
- `line 12` and `label done` go to an instruction.
- `find loop` goes to the next loop, inside this region or after it. It also takes `choice`, `tangle`, `sequence`, and `unreachable code` or just `unreachable`. It accepts `routine` too, but never finds one further on, since only the top can be a routine.
- `find r4` goes to the next instruction that reads or changes r4, in the same order, even in unreachable code. It also takes `memory`, `input` and `output`.
- `follow` or `f` goes where control goes from here. `follow 2` takes the second way.
- `source r4` and `use r4` go to the first item that `sources r4` or `uses r4` lists, and `source r4 2` and `use r4 2` to the second. If it's the caller, you stay.
- `back` or `b` undoes a move, as often as you like.

These commands leave you where you are.

- `here`, `h` or an empty line repeats the description.
- `where` or `w` names the regions around you.
- `parts` lists the parts, and `ways` lists where control can go. Each says five at a time, and `parts 6` or `ways 6` goes on from the sixth.
- `reads` or `r`, and `changes` or `c`, give those lists in full.
- `needs`, `gives`, `sources r4` and `uses r4` follow values, as the next section says.
- `comment` tells what the comments here say, as the section on comments explains.
- `name` says the label here and the name that a call calls, in full. Descriptions cut them at 40 characters.
- `summary` or `s` counts the routine's instructions, loops, choices and tangles.
- `help` or `?` lists the commands, and `quit` or `q` ends the session.

## Following a value

- `needs` names the registers that control, once it enters here, can read before it sets them or leaves.
- `gives` names those whose value can be set here, leave, and then be read, even on a later visit here.
- `sources r4` lists what may have set r4 last when control arrives here. At a region, only arrivals from outside it count.
- `uses r4` lists the instructions that may read the value that r4 has when control leaves here. At the top, it lists those that may read the caller's value.

A list has the caller first, and then instructions in the listing's order. It says three at a time, and `sources r4 4` or `uses r4 4` goes on from the fourth.

This session needs a fresh start, so run `tmp/main examples/totals.asm` again.

    Top. Sequence at line 2, label totals, with 13 instructions in 4 parts. Reads r0, r1, r4, r5 and memory. Changes r0, r1, r4, r5 and output. Type help for the commands.
    find loop
    Part 2 of 4. Loop at line 11, label check, with 7 instructions in 2 parts. It goes back to its start from line 10. Reads r0, r1, r4, r5 and memory. Changes r0, r4 and r5.
    needs
    Needs r0, r1 and r4.
    gives
    Gives r4.
    sources r4
    Source 1: line 2, set r4 to 0.

Only r0 to r15 are traced, and the caller sets them all. A value lasts until its register is set again. An instruction reads before it sets, so a call reads and then sets r0 to r3. A return reads only its operand. Unreachable code plays no part, and there the answer is "This code can never run."

## Comments

`comment` answers with the comments here, in the listing's order, as in "Comment: Main loop. fetch the next item." With nothing to tell, it says "There is no comment here."

An instruction has the comment on its own line, and those on the lines between it and the previous instruction, including any beside a lone label. Those below the last instruction belong to none. A region has the comments of the instruction where it starts. This works in unreachable code too.

Decoration is left out. A symbol is any character but a letter, a digit or blank space, and a control character counts as blank space. A comment with no letter or digit is skipped, and leading semicolons are dropped. Three or more of one symbol in a row count as a space at either end of a comment, and four or more do anywhere. Any stretch of blank space is told as one space.

Commas, full stops, colons, apostrophes and underscores stay. So does a `?` or `!` that ends a word, which ends a sentence and gets no full stop. Every other ASCII symbol is told by its name, so `if (c != 45)` is "if left paren c bang equals 45 right paren." Characters beyond ASCII are told as they're written.

Comments of more than 63 words in all, counted as they're told, come a page at a time, and `comment page 2` tells the second. A page ends with its last whole sentence. If it has none, it ends with ", continued in comment page 2." A word that doesn't fit moves whole to the next page, unless it's too long for any page.

A full stop that ends a word ends a sentence, except in an ellipsis or after e.g, i.e, etc, cf or vs. So a page may end at any other abbreviation, such as "fig."

These are the names of the symbols.

- `!` bang
- `"` quote
- `#` hash
- `$` dollar
- `%` percent
- `&` ampersand
- `(` left paren, and `)` right paren
- `*` star
- `+` plus
- `-` dash
- `/` slash
- `;` semicolon
- `<` less than, and `>` greater than
- `=` equals
- `?` question mark
- `@` at sign
- `[` left bracket, and `]` right bracket
- `\` backslash
- `^` caret
- `` ` `` backtick
- `{` left brace, and `}` right brace
- `|` vertical bar
- `~` tilde

## The machine

It has the registers r0 to r15, memory, an input and an output. A listing has an instruction on each line, and the routine starts at the first. A line may begin with a label and a colon, and a semicolon starts a comment. Commas or spaces separate operands. Below, a value is a register or a signed 32-bit decimal number.

- `move r1, value` sets r1.
- `add r1, r2, value` sets r1 to r2 plus the value. `sub`, `mul`, `div`, `rem`, `band`, `bor`, `xor`, `shl` and `shr` have the same form.
- `load r1, value` and `store r1, value` read and write memory at that address.
- `in r1` reads input, and `out value` writes output.
- `call name` counts as reading r0 to r3, memory and input, and as changing r0 to r3, memory and output. Every call is assumed to return, even `call abort`.
- `nop` does nothing.
- `jump label` goes to the label.
- `beq r1, value, label` goes to the label if r1 equals the value. `bne`, `blt`, `ble`, `bgt` and `bge` make the other comparisons.
- `switch r1, first, second, other` goes to the first label if r1 is 0, and so on. The last label takes every other value.
- `ret` or `ret value` returns.

A listing has to end with `ret`, `jump`, `switch`, `call` or `nop`, and any other ending is refused. Going on from a last `call` or `nop` counts as returning to the caller, as by a bare `ret`, and that instruction's description ends with "The listing ends here." A label after the last instruction is ignored, unless an instruction goes to it, and then the listing is refused.

## What's proved

The proofs are about what the program works out after it has read a listing, and before it puts an answer into words. They don't rule out a crash.

The search for regions isn't proved. Instead its result is checked on every run, before the first answer, and the program stops if a check fails. The checks are that each reachable instruction is placed once, that the regions nest inside one that holds the whole routine, and that no region has a second way in or out. If there's a tangle, the search for jumps back is checked too. Given those checks, these rules are proved.

- Every instruction has exactly one place in the outline, is in the top region, and has exactly one innermost region.
- Regions never partly overlap, and a region's parts fill it with no gap or overlap.
- Control enters a region only at its start, and always leaves it for the same place. A region has a way out only if control can take it.
- A region is a loop only if control can get to its start, and from there back to it without leaving the region.
- A loop in a tangle starts only where control can arrive and later return. The jump that goes with it really is a jump back.
- A region reads and changes just what its instructions do.
- A place's sources and uses are just those that some path carries the value from or to. Each comes once, the caller first and the rest in the listing's order.
- A place needs just the registers that control can read there before it sets them or leaves.
- Of the registers that a place changes, it gives just those that can be read after control leaves it, before they're set again.

These rules are proved with no such check.

- Back restores the position before the latest move, and can then undo the move before that. Questions change neither the position nor the history.
- Whenever a move or back changes your position, the answer is the description that `here` gives of the new one. So after a move, back says just what `here` said before it.
- Adding a comment to one instruction changes no other instruction's comments.
- The first step in cleaning a comment leaves no tab, line feed, carriage return, escape or other byte below a space. A page's words never hold a line feed.
- Cutting one page from long comments loses no text, and the page is never empty or over 2,521 bytes. If the page holds a place that was marked as a sentence's end, it's cut at such a place.

## What's only tested

Everything else is only tested. Most of these tests compare the program with a slow, simple model. They use random routines of up to several hundred instructions. The tests of regions and loops also try every flow graph of up to four instructions with one or two targets each, and the tests of values try those of up to three.

These are tested of regions and loops.

- The checks that are made on every run never fail, and the regions are those of a model that tries every way in and out.
- Each region has the right kind, and the right parts are said to be on a loop's way out.
- Parts come in the right order, though only a few examples show which alternative is last.
- No choice is missed. The code from a test to where its ways meet again is a region, if it has no other way in, no jump back to the test and no endless loop inside.
- No loop is missed. Every jump back belongs to a loop that `summary` counts, and that `find loop` reaches unless it's the top itself.

These are tested of commands and answers.

- Each move goes to the right place, and each question gets the right answer or refusal.
- The lines, counts, registers, circles and jumps that a description names are true of the listing.
- Lists of sources and uses are spoken whole, and each number leads to its item.
- A value that a place gives can really get from where it's set to the way out.
- Each answer is one line of plain words. It's short, unless it gives a long name in full.

These are tested of comments.

- Each comment is heard at the right instruction, and every letter and digit is heard once, in order.
- Decoration and all control characters are left out, and each symbol gets its name.
- Sentences are marked as ending in the right places.
- A page keeps its words whole and has at most 63 of them, and the next page goes on where it stopped.

The rest is tested mainly by examples. That covers reading a listing or a command, the endings that a listing may have, what a single instruction reads and changes, how it's spoken, and printing the answers.

## Size and speed

A typical routine of a million instructions opens in about a second, and most commands then answer in well under a millisecond, even a million levels deep. None of this is proved. Tests run the built program on 21 routines of that size, and the figures here were measured by hand on four cores.

Some listings of a million instructions take longer to open.

- One that's all random jumps takes about 4 seconds.
- A short comment on every instruction adds about half a second.

Some commands take longer at that size.

- Following a value, or `find r4`, takes up to about 0.02 seconds in ordinary code. It takes 0.07 seconds among random jumps, and 0.23 in a routine that was built to defeat the search.
- A page of comments takes longer the further on it is. The last page of a million-line header takes 0.02 to 0.04 seconds.

A typical routine takes about 250 bytes of memory for each instruction, and a short comment adds about 100.

A listing may be as large as 2 GB. That much prose in comments has taken 12 to 45 seconds to open, and needs 4 GB. If the comments are all symbols, it has taken 26 to 55 seconds, and needs 6 GB.

These times don't cover many millions of scattered switch labels, each of which adds to the time and the memory. A million switches with 30 random labels each take half a minute and 1.6 GB to open, and 0.23 seconds for a search.

## The code

NOTES.md lists the rules that must always hold, and the finer ones that this page leaves out. The program is in src/.

- routine.stet reads the listing, and machine.stet defines its instructions.
- walks.stet finds the code that can run, and order.stet and layout.stet put it in reading order.
- spans.stet finds the regions, tree.stet nests them, region.stet checks and classifies them, and jumps.stet finds the jumps back. outline.stet holds the result, and rules.stet defines what's proved of it.
- trails.stet searches for where a value goes, demand.stet works out in advance where each register is wanted, and values.stet answers from those two. paths.stet defines what's proved of them.
- comments.stet keeps each instruction's comments, wording.stet has the rules for their words, and pages.stet stores them and cuts them into pages.
- command.stet reads a command, browser.stet carries it out or refuses it, and speech.stet words the descriptions and lists. main.stet runs the conversation.

The tests and their slow models are the .tests files in src/, and the scripts in test/ run the built program. These two commands check everything.

    stet prove --thorough
    stet test --thorough --scripts
