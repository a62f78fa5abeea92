import ./helpers { titled }

test "case, outer spaces and the kind of apostrophe don't tell titles apart" {
  expect titled("Keeper's Log").matches(titled(" keeper’s log "))
  expect titled("CAFÉ").matches(titled("cafe\u{301}"))
}

test "a run of spaces, tabs or no-break spaces is one space" {
  title = titled("fog{each("   ", "\t", "\u{a0}", "\u{2007}", "\u{202f}", " \t\u{a0} ")}bell")
  expect title.matches(titled("Fog bell")) and title.length() == 8
  expect not title.matches(titled("Fogbell"))
}

test "accents do tell titles apart" { expect not titled("Resume").matches(titled("Résumé")) }

test "a title that couldn't be linked to is refused" {
  expect Title.typed(each("", "  ", "\u{a0}", "a[b", "a]b", "a\nb")) is none
  expect Title.typed("  Fog bell ")?.text == "Fog bell"
}

test "every title of one character can be saved, and folds to something" {
  for code in 0..=0xffff {
    char = Char.of(u32(code)) else continue
    title = Title.of("{char}") else continue
    expect fits_in_brackets(title.text) and not title.folded.is_empty()
  }
}
