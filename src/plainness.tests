// Checks that an answer suits a screen reader: it's one line of short, plain sentences.

pub fn check_speakable(said: Str) {
  expect said[0] != ' ' and not said.contains("  ") and said.words().count() <= 70
  if said.starts_with("Comment: ") { return check_authors_words(said) }
  expect said.chars.all(is_plain) and said.ends_with(".")
  for sentence in said.split('.') { expect sentence.words().count() <= 20 }
}

fn is_plain(c: Char) -> Bool {
  c is 'a'..='z' | 'A'..='Z' | '0'..='9' | ' ' | ',' | '.' | ':' | '\''
}

// An author may also write a long sentence, an underscore or another script, and ask or exclaim.
fn check_authors_words(said: Str) {
  expect said[said.size - 1] is '.' | '?' | '!'
  for word in said.words() {
    before_marks = word.trim_end_chars(ascii_set("?!"))
    expect not before_marks.is_empty() and before_marks.chars.all(c => {
      is_plain(c) or c == '_' or (Int(c) > 127 and not c.is_space() and not c.is_unsafe_to_print())
    })
  }
}
