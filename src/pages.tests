import random
import ./outline { Outline }
import ./plainness { check_speakable }
import ./remarks
import ./routine
import ./samples { outline_of }
import ./session { last_answer, no_comment, told }

test "tells long comments a page at a time" {
  sentence = "Seven words go in this short sentence."
  header = outline_of("; {sentence} /".repeat(10) + "ret ; last")
  expect last_answer(header, "comment")
    == "Comment: {"{sentence} ".repeat(9)}For more, type comment page 2."
  expect last_answer(header, "comment page 2") == "Comment: {sentence} last."
  expect last_answer(header, "comment page {each(0, 3, Int.max_value())}")
    == "No such page. This has 2 pages."
  expect last_answer(outline_of("ret"), "comment page 2") == no_comment
}

const continued = ", continued in comment page 2."

test "a comment is cut only if it's too long for a page, even if it's one word or mostly blank" {
  full = "go ".repeat(62) + "on"
  expect last_answer(outline_of("ret ; {full}"), "comment") == "Comment: {full}."
  expect last_answer(outline_of("ret ; {full} now"), "comment") == "Comment: {full}{continued}"
  expect last_answer(outline_of("ret ; {full} now"), "comment page 2") == "Comment: now."

  exact = "a".repeat(63 * 40)
  expect last_answer(outline_of("ret ; {exact}"), "comment") == "Comment: {exact}."

  word = "語".repeat(63 * 13)  // Only 13 of these fit in 40 bytes.
  expect last_answer(outline_of("ret ; {word}末"), "comment") == "Comment: {word}{continued}"
  expect last_answer(outline_of("ret ; {word}末"), "comment page 2") == "Comment: 末."

  spaced = outline_of("ret ; far{" ".repeat(9000)}apart")
  expect last_answer(spaced, "comment") == "Comment: far apart."
}

test "a page with no whole sentence says that it's continued" {
  opening = "the buffer that this routine returns is shared with the cache and with every other "
    + "caller that has asked for the same key since the last flush, and it stays valid until the "
    + "next flush, which may come at any time after this routine returns, so whatever else may "
    + "happen and however large or small the buffer is by then, please really do"
  words = "word ".repeat(61) + "word"
  outline = outline_of("nop ; {opening} not free this / ; Is it shared? / ret ; {words}")
  expect last_answer(outline, "comment") == "Comment: {opening}{continued}"
  expect last_answer(outline, "comment page 2") == "Comment: not free this."
  expect last_answer(outline, "comment page 3") == "No such page. This has 2 pages."
  expect last_answer(outline, "line 3; comment")
    == "Comment: Is it shared? For more, type comment page 2."
  expect last_answer(outline, "line 3; comment page 2") == "Comment: {words}."
}

test "a word that doesn't fit moves whole to the next page" {
  words = "word ".repeat(61) + "word"
  long = "limit_in_bytes_of_the_receive_buffer_for_each_connection_that_is_still_open_at_65536"
  (written, first, second) = each(
    ("{" ".repeat(37)}never free it", " never", "free it."),
    (long, "", "{long}."),
    ("i++", " i", "plus plus."),
  )

  outline = outline_of("ret ; {words} {written}")
  expect last_answer(outline, "comment") == "Comment: {words}{first}{continued}"
  expect last_answer(outline, "comment page 2") == "Comment: {second}"
}

test "a word is cut only if no page could hold it, and keeps its punctuation" {
  longest = "a".repeat(63 * 40)
  ending = each(".", "?", "!")
  moved = outline_of("ret ; see {longest}{ending}")
  expect last_answer(moved, "comment") == "Comment: see{continued}"
  expect last_answer(moved, "comment page 2") == "Comment: {longest}{ending}"

  cut = outline_of("ret ; see {longest}b{ending}")
  expect last_answer(cut, "comment") == "Comment: see {longest[41..]}{continued}"
  expect last_answer(cut, "comment page 2") == "Comment: {longest[..41]}b{ending}"
}

test "a page that ends with a comma doesn't get another" {
  full = "go ".repeat(62) + "on"
  expect last_answer(outline_of("ret ; {full}, now"), "comment") == "Comment: {full}{continued}"
}

test "a page may end at a full stop, unless it's in an ellipsis or a known abbreviation" {
  words = "word ".repeat(60) + "word"
  stopped = each("Stop here.", "see fig.")
  expect last_answer(outline_of("ret ; {stopped} {words} word"), "comment")
    == "Comment: {stopped} For more, type comment page 2."
  going_on = "{each("e.g", "i.e", "etc", "cf", "vs")}. wait..."
  expect last_answer(outline_of("ret ; {going_on} {words} word"), "comment")
    == "Comment: {going_on} {words}{continued}"
}

test "a page may part the two words of a symbol's name" {
  words = "word ".repeat(62)
  expect told("{words}(x") == ["{words}left", "paren x."]
}

test "the pages of long comments are short, and have every sentence once, in order" (seed: u64) {
  var rng = random.new(seed)
  sentences =
    List.filled_by(rng.between(1, 60), number => "{"and ".repeat(rng.below(19))}{number}.")
  expect told(sentences.join("\n")).join(" ") == sentences.join(" ")
}

// Pages some words as README.md says, if each would fit on a page by itself.
fn expected_pages(words: [remarks.Word]) -> List<Text> {
  var pages = List<Text>(), rest = words
  while not rest.is_empty() {
    var size = 0, count = 0
    while rest.get(size) is some(word) and count + word.text.size.ceil_div(40) <= 63 {
      count += word.text.size.ceil_div(40)
      size += 1
    }

    last_end = rest[..size].find_last_where(word => word.ends_sentence)
    if last_end is some(last) { size = last + 1 }
    ending = if size == rest.size {
      ""
    } else if last_end is none {
      ", continued in comment page {pages.size + 2}."
    } else {
      " For more, type comment page {pages.size + 2}."
    }

    pages.push("Comment: {rest[..size].map(word => copy word.text).join(" ")}{ending}")
    rest = rest[size..]
  }

  pages
}

test "a page has whole words, and ends a sentence only where its author did" (seed: u64) {
  var rng = random.new(seed)
  (written, words) = remarks.passage(edit rng)
  outline = Outline(routine.parse("; {written}\nret"))
  pages = expected_pages(words)
  for index, page in pages {
    expect last_answer(outline, "comment page {index + 1}") == page
    check_speakable(page)
  }

  expect last_answer(outline, "comment page {pages.size + 1}")
    == "No such page. This has {pages.size.with_noun("page")}."
}

test "a mark is told the same way however far into the comments it is" {
  opening = "a".repeat(each(1..=5))
  expect told("{opening}{" ? a?".repeat(2000)}").join(" ")
    == "{opening}{" question mark a?".repeat(2000)}"
}
