import ./helpers { Scrap, notebook_of, text_of }

// The text with every suggestion accepted, in a notebook that has these other titles.
fn linked(text: Str, titles: [Str], own_title: Str = "Draft") -> Text {
  notebook = notebook_of([(own_title, text)] + titles.map(title => (title, "")))
  var result: Text = text
  for mention in reverse suggestions(notebook.notes[1], Titles(notebook)) {
    result = with_link(result, mention)
  }

  result
}

test "a title is found as whole words, in any case" {
  expect linked("FOG, foggy fog's befog", ["Fog"]) == "[FOG], foggy [fog]'s befog"
  expect linked("Café, cafés, cafe", ["café"]) == "[Café], cafés, cafe"
  expect linked("The keeper’s log.", ["Keeper's log"]) == "The [keeper’s log]."
  expect linked("To St. Kilda. Why not?", ["St. Kilda", "Why not?"]) == "To [St. Kilda]. [Why not?]"
  expect linked("古い灯台です", ["灯台"]) == "古い[灯台]です"
  expect linked("\u{f900}𠮷𩸽", ["\u{8c48}", "𩸽"]) == "[\u{f900}]𠮷[𩸽]"
}

test "nothing is suggested inside a link or a web address, or across one" {
  text = "[fog bell] https://example.com/fog sea [x] fret sea\nfret"
  expect linked(text, ["Fog", "Sea fret"]) == text
}

test "a web address may have capitals" {
  expect linked("Https://example.com/fog HTTP://fog.org fog", ["Fog"])
    == "Https://example.com/fog HTTP://fog.org [fog]"
}

test "an accent stays with its character, and doesn't join the next word" {
  expect linked("か\u{3099}か", ["か"]) == "か\u{3099}[か]"
  expect linked("か\u{3099}か", ["が"]) == "[か\u{3099}]か"
  expect linked("❤\u{fe0f}fog", ["Fog"]) == "❤\u{fe0f}[fog]"
}

test "the longer of two overlapping titles is suggested, wherever it begins" {
  expect linked("The fog bell in fog", ["Fog", "Bell", "Fog bell"]) == "The [fog bell] in [fog]"
  expect linked("sea fog signal", ["Sea fog", "Fog signal"]) == "sea [fog signal]"
  expect linked("winter fog bell", ["Fog bell", "Winter fog"]) == "[winter fog] bell"
}

test "length counts characters, and a tie goes to the earlier title" {
  expect linked("ééé x abcd", ["ééé x", "x abcd"]) == "ééé [x abcd]"
  expect linked("sea fog gun", ["Fog gun", "Sea fog"]) == "[sea fog] gun"
}

test "an accent that was typed by itself doesn't make a title longer" {
  expect linked("Résumé!", ["re\u{301}sume\u{301}", "Résumé!"]) == "[Résumé!]"
}

test "of two titles that are as long and begin together, just one is suggested" {
  expect linked("Große Straße 1", ["Grosse Strasse", "Große Straße 1"]) == "[Große Straße 1]"
}

test "in a chain of overlaps, no title is suggested over a longer one" {
  expect linked("a bb ccc dddd", ["a bb", "bb ccc", "ccc dddd"]) == "a bb [ccc dddd]"
}

test "a note's own title isn't suggested, and nor is a shorter one inside it" {
  expect linked("The fog bell in fog", ["Fog"], own_title: "Fog bell") == "The fog bell in [fog]"
}

test "a dismissed title stays quiet until it's restored" {
  var notebook = notebook_of([("Draft", "fog bell"), ("Fog bell", ""), ("Fog", "")])
  notebook.set_dismissed(1, [2])
  expect suggestions(notebook.notes[1], Titles(notebook)) == []
  notebook.set_dismissed(1, [])
  expect suggestions(notebook.notes[1], Titles(notebook)).map(mention => mention.target) == [2]
}

test "the index finds what trying every title at every position does" (scraps: List<Scrap>) {
  text = text_of(scraps.filter(scrap => scrap != :cafe))
  notebook = notebook_of([("Fog", text), ("Bell", ""), ("Fog bell", ""), ("Bell. fog", "")])
  body = notebook.notes[1].body
  var expected = List<(Int, Int)>()
  for start in 0..text.size {
    if spans.link_spans(body).any(link => link.has(start)) { continue }
    for id, note in notebook.notes {
      is_whole = [start - 1, start + note.title.text.size].all(
        at => text.get(at) is not some('a'..='z' | 'A'..='Z')
      )
      if is_whole and text[start..].lower_ascii().starts_with(note.title.text.lower_ascii()) {
        expected.push((start, id))
      }
    }
  }

  expect mentions(body, Titles(notebook)).map(mention => (Int(mention.start), mention.target))
    == expected
}

test "accepting a suggestion adds one link to its note, and keeps the others" (
  scraps: List<Scrap>,
) {
  notebook = notebook_of([("Draft", text_of(scraps)), ("Fog", ""), ("Fog bell", ""), ("Café", "")])
  body = notebook.notes[1].body
  for mention in suggestions(notebook.notes[1], Titles(notebook)) {
    expected =
      body.links.map(link => link.title.folded) + [notebook.notes[mention.target].title.folded]
    found = Body(with_link(body.text, mention)).links.map(link => link.title.folded)
    expect found.sorted() == expected.sorted()
  }
}
