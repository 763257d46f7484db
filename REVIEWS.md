# Reviews

## 2027-01-08, of e5a5282
No bug found.

### What I tried
- About 125,000 random listings, both structured and arbitrary, went through the built program and were compared with a slow model of my own. At every place it checked the ways in and out, the kind, "on the way out of the loop", reads and changes, `needs`, `gives`, `sources`, `uses`, `comment`, `follow` and `back`. It also checked that every jump back is counted and found. Nothing differed.
- Odd text: comments that look like code or like answers, banners, other scripts and encodings, the edges of a page, a BOM, lone CRs, two routines in one file, and numbers at their limits.
- Odd use: a link, a pipe as the listing, the program piped into itself, a closed input, a full output, a 300 MB command, a file just over 2 GB, and a million moves undone.
- Fifteen shapes of a million instructions, with up to about 30 million jump targets. Those without many wide switches opened in under 3 seconds.
- I didn't try a real screen reader.

### For the owner to decide
Each of these follows from a rule or a gap that README.md or NOTES.md names. The likeliest to matter come first.

1. **Should a row of symbols be told?** The comment lines `;;;;;;;;`, `;; Main loop`, `;;` and `; --------` are common in real listings. They're told as "Comment: ;;;;;;;. ; Main loop. ;. --------." A listener hears the decoration, or nothing of it, by the reader's settings. This is the second open question in NOTES.md.
2. **Should long comments come in pages?** The ticket asks for all of them after a single "Comment:", and this is the first open question in NOTES.md. If pages stay, note that one comment line of over 63 words can be cut where it misleads, since the cut gets a full stop. "… the caller must really do not free this" became "… must really do." and "not free this." A word of over 40 bytes can be cut too: after 62 words, `limit_in_bytes_of_the_receive_buffer=65536` is told as "…buffer=65." and then "536." Each first page does say that there's more.
3. **Does rule 8 hold for very wide switches?** It gives no limit on labels for "opens within seconds", but a million switches with 30 random labels each took 30 seconds and 1.6 GB. Its quarter of a second is also missed by a little, in routines that no compiler is likely to write. With 8 more labels on each switch of `woven` in test/values.py, all to rows so far, `uses r4` took 0.28 seconds (10 million targets), and with 28 more it took 0.30 to 0.39. At a single switch with 29 million random labels it took 0.28. Ordinary jump tables, with 26 million targets in all, opened in 4 seconds and answered within 0.14.
4. **Should "0 loops" be said when unreachable code has one?** For `ret`, `a: beq r1, 0, a`, `ret`, the summary says so, and adds that 2 instructions can never run. A second routine in the same file is likewise one flat list, and a comment such as `; end of f` below the first routine is heard at the second one's start.
