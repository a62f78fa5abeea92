import ./title { fold }

// The index of names counts a name's pieces, and the search for a note's mentions skips any text
// whose fold lacks the name's. Both would miss mentions if this weren't so.
test "every character splits alike however it's spelled, and its pieces fold as it does" {
  for code in 0..0x30000 {
    char = Char.of(u32(code)) else continue
    spellings: List<Text> = ["{char}", unicode.nfd("{char}"), unicode.fold_full("{char}")]
    if spellings.all(spelling => spelling == spellings[0]) { continue }
    for spelling in spellings {
      text = "a{spelling}a"
      expect pieces_with_whole_addresses(text).map(piece => fold(text[piece.start..piece.end]))
        == pieces_with_whole_addresses(fold(text))
          .map(piece => "{fold(text)[piece.start..piece.end]}")
    }
  }
}
