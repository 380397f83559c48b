import unicode

test verb {
  :accepts     => "accepts a new connection"
  :keeps_extra => "keeps an extra connection"
  :is_resumed  => "is resumed by another process"
}

fn is_labeled_as_printed(who: Str) -> Bool {
  reaction = Reaction { who, kind: :spins }
  unicode.format_table([[describe(reaction)]], []) == "{reaction.label()}\n"
}

test "a reaction's label is what a table prints for it" (who: Text) {
  expect is_labeled_as_printed(who)
}

test "that goes for every character that's unsafe to print" {
  for code in 0..=0x10FFFF {
    if Char.of(u32(code)) is some(char) and char.is_unsafe_to_print() {
      expect is_labeled_as_printed("a{char}b")
    }
  }
}
