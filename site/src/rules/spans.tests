import ./title { fold }

test "no accent comes before the first" {
  for code in 0..u32(first_accent) {
    expect unicode.mark_category(Char.of(code) else panic("that's a character")) is none
  }
}

// The index of titles counts a title's tokens, and the search for a note's mentions skips any text
// whose fold lacks the title's. Both would miss mentions if this weren't so.
test "every character splits alike however it's spelled, and its tokens fold as it does" {
  for code in 0..0x30000 {
    char = Char.of(u32(code)) else continue
    spellings: List<Text> = ["{char}", unicode.nfd("{char}"), unicode.fold_full("{char}")]
    if spellings.all(spelling => spelling == spellings[0]) { continue }
    for spelling in spellings {
      text = "a{spelling}a"
      expect tokens(text).map(token => fold(text[token.start..token.end]))
        == tokens(fold(text)).map(token => "{fold(text)[token.start..token.end]}")
    }
  }
}
