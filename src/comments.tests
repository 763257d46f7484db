fn told(written: [u8]) -> Text? {
  var comments = Comments()
  comments.add(0, written)
  comments.at(0)
}

test told {
  " \tSkip  the HEADER \r"      => "Skip  the HEADER."
  "done. "                      => "done."
  "why?"                        => "why?."
  "; r1 += 4; see: a"           => "; r1 += 4; see: a."
  "\u{a0}größe\u{3000}"         => "größe."
  concat(["caf".bytes, [0xe9]]) => "caf\u{fffd}."
  ""                            => none
  " \t\r"                       => none
}
