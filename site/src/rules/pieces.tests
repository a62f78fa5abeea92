test "no accent comes before the first" {
  for code in 0..u32(first_accent) {
    expect unicode.mark_category(Char.of(code) else panic("that's a character")) is none
  }
}
