# Notes

## Open questions
- **Does "can really return" take values into account?** We assume not, since that can't be decided in general. Every test may go either way, even `bne r1, r1, top`. Code that no path reaches is never a loop.
- **What is code that can never run?** It has no way in, so none of the spec's four kinds is true of it. We put all of it in one region that's called "unreachable code". The top of the outline is then just called a "routine", with the live code and the unreachable code as its two parts. Its jumps don't count as ways into other regions.
- **What is the way out of a loop that never ends?** It has none, and the browser says so. Regions are drawn as if the routine could return just before the loop's start. So a trap such as `hang: jump hang` counts as an early return, with the effects that are described below. The alternative is not to count it as a way out.
- **Can another loop share an endless loop's start?** We assume not: every jump back there goes round the endless loop. So in `a: load r1, 0`, `beq r1, 0, a`, `out r1`, `jump a`, the wait for r1 is called a choice. Calling it an inner loop would also turn a choice whose arms each jump back into a loop.
- **Is a loop with a second exit a region of its own?** Not if the exits go to different places, as with an early return. Its region then runs on to where they meet. If a test before the loop can also skip into that code, the whole is called a tangle, though the source was structured. So is a pair of nested loops with a return in the inner one. `summary` and `find loop` then report no loop there, though a search loop is often compiled like this. The alternative is to let a region have a return as a second way out.
- **Should there be a way to hear a name in full?** Only its first 40 characters are spoken, so two long names can sound the same, and `label` needs the whole name. It also needs the right case, dots and underscores, which a screen reader may not say.

## Rules that must always hold
1. Every instruction belongs to exactly one innermost region, and regions never partly overlap.
2. Control enters a region only at its start, and always leaves it for the same place.
3. A region is called a loop only if control can really return to its start.
4. What a region is said to read and change is just what its instructions read and change.
5. Going back always restores the previous position.
6. No answer depends on visual layout: each is one line of short, plain sentences.
7. Answers come at once, however large or deeply nested the routine is.

## Other rules
- A question, a refused move, or a move to where you already are, adds nothing for `back` to undo. The history has no limit.
- `next`, `previous` and `find` don't wrap around.
- A lone instruction that doesn't loop is a part of the region around it, and not a region, unless it's the whole routine or all of the unreachable code.
- An endless loop's parts are those that its body would have if it ran once.
- A branch whose two ways lead to the same instruction isn't a choice.
- A choice's count of tests covers only its own parts, and not the regions inside it. Every branch counts, even one that decides nothing, and so does a switch with more than one label.
- A loop or a tangle names one jump that closes a circle of its own parts, though there may be more.
- A region's first part is its start, and a sequence's parts come in the order that they run. Other alternatives come in the listing's order, except that the one which leaves the most regions is last.
- `line` on a blank line, a comment or a lone label goes to the next instruction.
- A description names up to four registers, and counts them if there are more. `reads` and `changes` name them all.
- Only an instruction's first label is spoken.
- A listing's lines end with LF or CR LF. A lone CR doesn't end a line or a comment.
- Typed numbers may have commas. Commands ignore case, but labels and listings don't.
- Of a listing's mistakes, only one is reported, and those in label definitions come first.
