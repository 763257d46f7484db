# Notes

## Open questions
- **Does a tangle hold a loop that starts at its first instruction, if the jump back comes from outside it?** That can happen when a larger tangle is around it. We assume so: such a loop is wherever its start is. The count then matches the stops that `find loop` makes inside the tangle.
- **Should `find loop` reach a loop that is the whole routine?** We assume not. `find` only moves on from where you are, and that loop is the top, which is described first.

## Rules that must always hold
1. Every instruction belongs to exactly one innermost region, and regions never partly overlap.
2. Control enters a region only at its start, and always leaves it for the same place.
3. Nothing is called a loop unless control can really get to its start and return there.
4. No loop is missed: every jump back belongs to a loop that `summary` counts and `find loop` reaches. A jump back is a step from A to B, by a jump or by falling through, where A can run and every path from the routine's start to A passes B. A and B may be the same.
5. What a region is said to read and change is just what its instructions read and change.
6. Going back always restores the previous position.
7. No answer depends on visual layout: each is one line of short, plain sentences. Only the answer to `name` may be as long as a name is.
8. Answers come at once, and a routine of a million instructions opens within seconds, however it's nested and however its jumps are arranged.

## Other rules
- Values are ignored. Every test may go either way, even `bne r1, r1, top`.
- All the code that no path reaches is one flat region, of the kind "unreachable code". The top is then called a "routine", with the live code and the unreachable code as its two parts. Jumps in that code make no loops, and aren't ways into other regions.
- An endless loop has no way out, and the browser says so. Regions are drawn as if the routine could return just before its start, so a trap such as `hang: jump hang` counts as an early return.
- Every jump back to an endless loop's start goes round that one loop. So in `a: load r1, 0`, `beq r1, 0, a`, `out r1`, `jump a`, the wait for r1 is a choice.
- A loop whose exits go to different places, as with an early return, runs on to where they meet. If a test before it can also skip into that code, the whole is a tangle. So is a pair of nested loops with a return in the inner one.
- Where the smallest region that holds both ends of a jump back is a tangle, a loop starts at the instruction that it goes to. Several such jumps to one instruction make one loop, and its description names the last of them in the listing. A loop region that starts there as well is another loop. A circle with no jump back stays just a tangle.
- Only that instruction says "A loop starts here", and not a region that begins with it. `find loop` stops there after any loop regions that begin with it.
- A tangle says how many loops of both sorts it holds, at any depth, unless it has none.
- A question, a refused move, or a move to where you already are, adds nothing for `back` to undo. The history has no limit.
- `next`, `previous` and `find` don't wrap around.
- A lone instruction that doesn't loop is a part of the region around it, and not a region, unless it's the whole routine or all of the unreachable code.
- An endless loop's parts are those that its body would have if it ran once.
- A branch whose two ways lead to the same instruction isn't a choice.
- A choice's count of tests covers only its own parts, and not the regions inside it. Every branch counts, even one that decides nothing, and so does a switch with more than one label.
- A loop or a tangle names one jump that closes a circle of its own parts, though there may be more.
- A region's first part is its start, and a sequence's parts come in the order that they run. Other alternatives come in the listing's order, except that the one which leaves the most regions is last.
- `line` on a blank line, a comment or a lone label goes to the next instruction.
- A description names up to four registers, and counts them if there are more. `reads` and `changes` name them all.
- Only an instruction's first label is spoken, even by `name`. A region has the label of its start, and never says what it calls.
- A description cuts a name at 40 characters, but `label` needs the exact name.
- A listing's lines end with LF or CR LF. A lone CR doesn't end a line or a comment.
- Typed numbers may have commas. Commands ignore case, but labels and listings don't.
- Of a listing's mistakes, only one is reported, and those in label definitions come first.
