# Reviews

## 2027-01-08, of e5a5282
No bug found.

### What I tried
- About 125,000 random listings, both structured and arbitrary, went through the built program and were compared with a slow model of my own. At every place it checked the ways in and out, the kind, "on the way out of the loop", reads and changes, `needs`, `gives`, `sources`, `uses`, `comment`, `follow` and `back`. It also checked that every jump back is counted and found. Nothing differed.
- Odd text: comments that look like code or like answers, banners, other scripts and encodings, the edges of a page, a BOM, lone CRs, two routines in one file, and numbers at their limits.
- Odd use: a link, a pipe as the listing, the program piped into itself, a closed input, a full output, a 300 MB command, a file just over 2 GB, and a million moves undone.
- Fifteen shapes of a million instructions, with up to about 30 million jump targets. Those without many wide switches opened in under 3 seconds.
- I didn't try a real screen reader.

### For the owner to decide
Each of these follows from a rule or a gap that README.md or NOTES.md names. The likeliest to matter come first.

1. **Should a row of symbols be told?** The comment lines `;;;;;;;;`, `;; Main loop`, `;;` and `; --------` are common in real listings. They're told as "Comment: ;;;;;;;. ; Main loop. ;. --------." A listener hears the decoration, or nothing of it, by the reader's settings. This is the second open question in NOTES.md.
2. **Should long comments come in pages?** The ticket asks for all of them after a single "Comment:", and this is the first open question in NOTES.md. If pages stay, note that one comment line of over 63 words can be cut where it misleads, since the cut gets a full stop. "… the caller must really do not free this" became "… must really do." and "not free this." A word of over 40 bytes can be cut too: after 62 words, `limit_in_bytes_of_the_receive_buffer=65536` is told as "…buffer=65." and then "536." Each first page does say that there's more.
3. **Does rule 8 hold for very wide switches?** It gives no limit on labels for "opens within seconds", but a million switches with 30 random labels each took 30 seconds and 1.6 GB. Its quarter of a second is also missed by a little, in routines that no compiler is likely to write. With 8 more labels on each switch of `woven` in test/values.py, all to rows so far, `uses r4` took 0.28 seconds (10 million targets), and with 28 more it took 0.30 to 0.39. At a single switch with 29 million random labels it took 0.28. Ordinary jump tables, with 26 million targets in all, opened in 4 seconds and answered within 0.14.
4. **Should "0 loops" be said when unreachable code has one?** For `ret`, `a: beq r1, 0, a`, `ret`, the summary says so, and adds that 2 instructions can never run. A second routine in the same file is likewise one flat list, and a comment such as `; end of f` below the first routine is heard at the second one's start.

## 2027-01-08, a second review, of 7da0d05
No bug found. I looked where the review above didn't, and its four questions still stand.

### What I tried
- The other moves and questions, compared with a slow model of my own on about 50,000 random listings, and on the control flow of about 3,000 real compiled functions of up to 7,000 instructions. It checked `in`, `out`, `next`, a part's number, `line`, `find`, `source`, `use`, `where`, `name`, `summary`, the pages of `parts`, `ways`, `sources` and `uses`, the counts of tests and loops, and the circle that a loop or a tangle names. Nothing differed.
- The same routine with its instructions listed in another order, 6,000 times. The summary differed in 3, and the smallest of them is the case in question 2 below.
- A real terminal: Ctrl-Z and `fg`, Ctrl-C, Ctrl-D, a start in the background, and pasted commands. I also left it for over six minutes with no command, with half a command, with its answers unread and with half a listing in a pipe, and I emptied the listing while it was open.
- Every Unicode character, alone as a comment and inside one, the pages of 6,000 odd comments, and about 45 odd or mistaken listings.
- Sixteen more shapes at full size, including those that are known to slow a search for dominators. Each opened within 1.2 seconds and answered within 0.03.
- The largest inputs. 2 GB of comments on a million instructions opened in 7 seconds, exactly 2 GB of blank lines in 22, and 20 million instructions in 11 seconds and 4 GB. I didn't try 2 GB of instructions, which wouldn't fit in memory here, or a real screen reader.

### For the owner to decide
1. **Should a listing open if it ends as compiled code often does?** One that ends with `call abort`, with a `nop` of padding after its `ret`, or with a lone label such as `end:` is refused, with a clear message. The last two can't affect a run. Neither README.md nor NOTES.md gives this rule.
2. **Where does an endless loop with two ways in start?** NOTES.md speaks of its start as if it had only one. In `beq r1, 0, a`, `b: out r2`, `beq r2, 0, b`, `a: in r2`, `jump b`, the small loop at b is only an instruction that says "A loop starts here". In `beq r1, 0, b`, `a: in r2`, `b: out r2`, `beq r2, 0, b`, `jump a`, it's a region. Both answers are true, and both count the loop.
3. **A page can cut a short word too,** which adds to question 2 above. It takes one very long comment line with a wide gap in it. After 62 words and 38 spaces, "never free it" is told as "ne." and then "ver free it."
