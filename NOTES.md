# Notes

## Rules that must always hold
1. Every instruction belongs to exactly one innermost region, and regions never partly overlap.
2. Control enters a region only at its start, and always leaves it for the same place.
3. Nothing is called a loop unless control can really get to its start and return there.
4. No loop is missed: every jump back belongs to a loop that `summary` counts and `find loop` reaches, unless that loop is the top itself. A jump back is a step from A to B, by a jump or by falling through, where A can run and every path from the routine's start to A passes B. A and B may be the same.
5. What a region is said to read and change is just what its instructions read and change.
6. Going back always restores the previous position.
7. No answer depends on visual layout: each is one line of short, plain sentences, even a comment. Only the answer to `name` may be as long as a name is, and an author's long sentence stays one sentence.
8. A routine of a million instructions opens within seconds, however it's nested and however its jumps are arranged. At that size, a command that follows a value or finds a register, memory, input or output answers within a quarter of a second, and the others at once. That holds even if every instruction has a comment. These times needn't cover many millions of scattered switch labels, so long as README.md says so.
9. A source or a use is named exactly when some path carries the value there: none is missed, and none is made up. `needs` and `gives` are just as exact.
10. A comment is heard only at the instruction that it belongs to, and at the regions that start there.
11. Every letter and digit of a comment is heard once, in order, and no page ends a sentence that its author didn't. The end of a comment counts as the end of a sentence.

## Other rules
SPEC.md and README.md give the rest.

### Regions
- A lone instruction that doesn't loop is a part of the region around it, and not a region, unless it's the whole routine or all of the unreachable code.
- A region's first part is its start, and a sequence's parts come in the order that they run. Other alternatives come in the listing's order, except that the one which leaves the most regions is last.
- A branch whose two ways lead to the same instruction isn't a choice. It still counts among the tests of a choice that it's a part of, as does every other branch, and a switch with more than one label. The tests in regions inside the choice don't count.
- Unreachable code is one flat region. Its jumps make no loops, and aren't ways into other regions.

### Loops
- An endless loop has no way out, and the browser says so. Regions are drawn as if the routine could return just before its start, so a trap such as `hang: jump hang` counts as an early return.
- An endless loop's parts are those that its body would have if it ran once, and every jump back to its start goes round that one loop. So in `a: load r1, 0`, `beq r1, 0, a`, `out r1`, `jump a`, the wait for r1 is a choice.
- A loop whose exits go to different places, as with an early return, runs on to where they meet. If a test before it can also skip into that code, the whole is a tangle. So is a pair of nested loops with a return in the inner one.
- A loop or a tangle names one jump that closes a circle of its own parts, though there may be more.
- An instruction says "A loop starts here" if a tangle is the smallest region that holds both ends of a jump back to it. Several such jumps make one loop, and it names the last of them in the listing.
- A region that begins with that instruction doesn't say so. If it's a loop region, it's another loop, and `find loop` stops at it first.
- A tangle's count of loops covers both sorts at any depth, and isn't said if it's 0. It includes one that starts at the tangle's first instruction, even if the jump back comes from a larger tangle.

### Moving and asking
- A refused move, or a move to where you already are, adds nothing for `back` to undo. The history has no limit.
- `next`, `previous` and `find` don't wrap around. `find` goes by the outline's order and not by control.
- `line` on a blank line, a comment or a lone label goes to the next instruction.
- A description names up to four registers, and counts them if there are more.
- Only an instruction's first label is spoken, even by `name`. A region has the label of its start, and never says what it calls.
- Typed numbers may have commas. Commands and the registers in them ignore case, but listings don't, and `label` needs the exact name in full.

### Values
- The top gives nothing, and nor does a region that never ends.
- `sources` counts every arrival at an instruction. A region's source may be inside it, if it set the value on an earlier visit.
- `uses` follows a register's value whether or not it was set here.
- "This code can never run." is the answer in unreachable code whatever number is given. So is "Nothing later reads that value." for a value with no uses.

### Comments
- A comment is all that follows its line's first semicolon, and never stops a listing from opening. It gets a full stop unless it ends with one, or with a `?` or `!` that stays.
- Once a row of symbols has gone from an end of a comment, whatever was next to it is at that end. So `==== --- ; one` is told as "one."
- A `?` or `!` ends a word if there's a letter or digit earlier in the word, and only more such marks before the next space. So `what?!` and `f(x)?` keep theirs, while those in `c!=45`, `$?` and `(why?)` are named.
- A comma, full stop or colon after a named symbol joins the name only at the end of a word, as in "right paren,". So `*.*` is "star . star".
- Letters and digits are those of any script, and numerals such as ② count as digits. A line separator, or a mark that turns the text's direction, counts as a space.
- Bytes that aren't UTF-8 are told as the replacement character. That's a symbol, so text in another encoding may be dropped as decoration.
- On a page, a long word counts once for every 40 bytes, including the space before it. One that's too long for any page fills what's left of this one. A name such as "left paren" is two words, which a page may part. A comma just before ", continued" isn't doubled.

### Listings
- A listing's lines end with LF or CR LF. A lone CR doesn't end a line or a comment.
- A label after the last instruction still needs a valid name that no other label has. It's refused even if only unreachable code goes to it, but a call of the same name doesn't go to it.
- Of a listing's mistakes, only one is reported, and a label with a bad or repeated name comes first.
