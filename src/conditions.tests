type Piece = o | r | f | underscore | digit | space | bracket

test "a word is found just where splitting the condition finds it" (pieces: List<Piece>) {
  source = pieces.map(piece => ["o", "r", "f", "_", "2", " ", "("][Int(piece)]).join("")
  word = each("or", "o", "f_2")
  expect has_word(source, word) == source.split_in(ascii_set(" (")).has(word)
}

test has_word {
  "a or b", "or"         => true
  "a\n  or b", "or"      => true
  "floor <= order", "or" => false
  "this_or_that", "or"   => false
  "ph > 0", "ph"         => true
  "0 < ph", "ph"         => true
  "p", "ph"              => false
}
