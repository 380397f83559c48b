// Finds texts in a stream that arrives in pieces, and keeps only its last few bytes.

pub type Pattern = List<u8> where it.size > 0

// Each pattern has a Matcher of its own, for each stream.
pub type Matcher { pattern: Pattern, recent: List<u8> = [] }
  // However long the stream is, it keeps less than one pattern of it.
  claim @recent.size < @pattern.size

pub fn Matcher.new(take pattern: Pattern) -> Matcher { Matcher { pattern } }

// Returns whether the pattern appears, and ends in this piece.
pub fn Matcher.add(edit self, piece: [u8]) -> Bool {
  // Nothing is forgotten that a later piece could complete.
  claim result == (old @recent + piece).contains(@pattern)
  claim (old @recent + piece).ends_with(@recent)
  claim @recent.size == min(old @recent.size + piece.size, @pattern.size - 1)

  window = @recent + piece
  @recent = copy window.last_items(@pattern.size - 1)
  window.contains(@pattern)
}
