test "a text is found in pieces, once, and with its case" {
  var matcher = Matcher(copy "FAILSAFE".bytes)
  pieces = ["failsafe FAI", "", "L", "SAFE", ": dropping", " FAIL SAFE", "FAILFAILSAFE"]
  expect pieces.map(piece => matcher.add(piece)) == [false, false, false, true, false, false, true]
}

// With two letters, a pattern often overlaps itself.
type Letter = u8 where it <= 1
type Word = List<Letter> where 1 <= it.size <= 5

test "a text is found in just the pieces where it ends" (word: Word, pieces: List<List<Letter>>) {
  pattern = word.map(letter => u8(letter))
  var matcher = Matcher(pattern), stream = List<u8>()
  for piece in pieces {
    var has_ended = false
    for letter in piece {
      stream.push(letter)
      if stream.ends_with(pattern) { has_ended = true }
    }

    expect matcher.add(piece.map(letter => u8(letter))) == has_ended
  }
}

test "a text is missed if another writer comes between its pieces" {
  var matcher = Matcher(copy "FAILSAFE".bytes)
  expect ["FAIL", "depth 5\n", "SAFE"].map(piece => matcher.add(piece)) == [false, false, false]
}
