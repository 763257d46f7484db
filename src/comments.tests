import ./samples { outline_of }
import ./session { comment_pages, in_totals, last_answer, no_comment }
import ./tour { Tour }

test "tells the comment on an instruction's line, and stays there" {
  outline = outline_of(
    "add r0, r0, 4 ; skip the header / load r1, r0   ;Fetch the length.  / out r1 / nop ;  / "
      + "ret r1 ; note: it's in words, not bytes"
  )

  expect last_answer(outline, each("comment", "in; comment")) == "Comment: skip the header."
  expect last_answer(outline, "2; COMMENT") == "Comment: Fetch the length."
  expect last_answer(outline, "{each(3, 4)}; comment") == no_comment
  expect last_answer(outline, "5; comment") == "Comment: note: it's in words, not bytes."
  expect last_answer(outline, "4; comment; next; comment; back") == last_answer(outline, "4")
  expect last_answer(outline, "comment; back") == "There is no earlier position."
  expect last_answer(outline, "help").contains(" comment, ")
}

test "an instruction has the comments above it too, and none has those below the last" {
  outline = outline_of(
    "; Adds up a list. /;/; r1 is its length // sum: move r4, 0 ; the total // ; Main loop / "
      + "again: ; once for each item / load r5, r0 ; fetch the next item / add r4, r4, r5 / "
      + "add r0, r0, 1 / sub r1, r1, 1 ; one fewer to go / bgt r1, 0, again / ret r4 / ; end of sum"
  )

  expect last_answer(outline, "comment") == "Comment: Adds up a list. r1 is its length. the total."
  expect last_answer(outline, "{each("find loop", "line 7")}; comment")
    == "Comment: Main loop. once for each item. fetch the next item."
  expect last_answer(outline, "line 12; comment") == "Comment: one fewer to go."
  expect last_answer(outline, "line {each(10, 13, 14)}; comment") == no_comment
}

test "tells the comments beside lone labels, in a listing with tabs and CR LF" {
  outline = outline_of(
    "; Waits for a key\r\nwait: ; first name\r\npoll: ; second name.\r\n"
      + "\tin r1\t;\t0 means no key\t\r\n\tbeq r1, 0, poll ;\r\n\tret r1 ; the key"
  )

  expect last_answer(outline, each("comment", "label poll; Comment"))
    == "Comment: Waits for a key. first name. second name. 0 means no key."
  expect last_answer(outline, "line 5; comment") == no_comment
  expect last_answer(outline, "line 6; comment") == "Comment: the key."
}

test "a region has the comments of its start, which needn't be its first line" {
  outline = outline_of(
    "move r4, 0 ; start at zero / jump check / body: out r4 ; print it / add r4, r4, 1 ; count it / "
      + "check: blt r4, r1, body ; stop at the limit / ret r4 ; how many were printed"
  )

  expect last_answer(outline, "find loop; comment") == "Comment: stop at the limit."
  expect last_answer(outline, "find loop; 2; comment") == "Comment: print it."
  expect last_answer(outline, "line 6; comment") == "Comment: how many were printed."
  expect last_answer(outline, "line 6; source r4 2; comment") == "Comment: count it."
  expect last_answer(outline, "line 6; source r4; comment") == "Comment: start at zero."
  expect in_totals("{each("top", "1", "1; 1")}; comment")
    == "Comment: Adds up the sizes of the r1 numbers at address r0, "
      + "and prints the total unless it's 0."
  expect in_totals("{each("1; 2", "find loop")}; comment") == no_comment
}

test "tells the comments in unreachable code" {
  outline = outline_of(
    "jump done ; tracing is off / ; Old tracing code / out r4 ; show the total / out r5 / "
      + "; The only way out / done: ret"
  )

  expect last_answer(outline, "comment") == "Comment: tracing is off."
  expect last_answer(outline, "label done; comment") == "Comment: The only way out."
  expect last_answer(outline, "{each("find unreachable", "line 3")}; comment")
    == "Comment: Old tracing code. show the total."
  expect last_answer(outline, "line 4; comment") == no_comment
}

test "in every place, the comments are those that were written for its start" (seed: u64) {
  set_time_limit(120s)
  tour = Tour(seed)
  for stop in tour.stops {
    expect comment_pages(tour.outline, stop.part).join(" ")
      == tour.listing.comments[tour.start(stop)].join(" ")
  }
}
