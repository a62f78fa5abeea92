import ./helpers {
  Scrap, dealt_to, notebook_of, notebook_with, scrap_note_counts, scrap_titles, text_from, titled,
}
import ./plain { Found }

// The text with every suggestion accepted, in a notebook that has these other titles.
fn linked(text: Str, titles: [Str], own_title: Str = "Draft") -> Text {
  notebook = notebook_of([(own_title, text)] + titles.map(title => (title, "")))
  var result: Text = text
  for mention in reverse suggestions(notebook.notes[1], NameIndex(notebook)) {
    result = with_link(result, mention)
  }

  result
}

test "a title is found as whole words, in any case" {
  expect linked("FOG, foggy fog's befog", ["Fog"]) == "[FOG], foggy [fog]'s befog"
  expect linked("Café, cafés, cafe", ["café"]) == "[Café], cafés, cafe"
  expect linked("The keeper’s log.", ["Keeper's log"]) == "The [keeper’s log]."
  expect linked("To St. Kilda. Why not?", ["St. Kilda", "Why not?"]) == "To [St. Kilda]. [Why not?]"
  expect linked("古い灯台です", ["灯台"]) == "古い[灯台]です"
  expect linked("\u{f900}𠮷𩸽", ["\u{8c48}", "𩸽"]) == "[\u{f900}]𠮷[𩸽]"
}

test "neither n't nor a soft hyphen ends a word" {
  expect linked("Don's sure. I don't, and HAVEN’T.", ["Don", "Haven"])
    == "[Don]'s sure. I don't, and HAVEN’T."
  expect linked("The light\u{ad}house.", ["Light", "House"]) == "The light\u{ad}house."
}

test "nothing is suggested inside a link or a web address, or across one" {
  text = "[fog bell] https://example.com/fog sea [x] fret sea\nfret"
  expect linked(text, ["Fog", "Sea fret"]) == text
}

test "nothing is suggested in a box, but the rest of its line is as usual" {
  expect linked("- [x] fog x\n* [ ] fog", ["X", "-", "*", "Fog"]) == "- [x] [fog] [x]\n* [ ] [fog]"
}

test "a suggestion gets two pairs of brackets just where one would make a box" {
  expect linked("- x marks\n- x's\nx\n* X", ["X"]) == "- [[x]] marks\n- [x]'s\n[x]\n* [[X]]"
}

test "a web address may have capitals" {
  expect linked("Https://example.com/fog HTTP://fog.org fog", ["Fog"])
    == "Https://example.com/fog HTTP://fog.org [fog]"
}

test "an e-mail address has a name and a dot in its domain, and ends where they do" {
  expect linked("fog@sea. @fog.org fog@.org fog@sea...fog", ["Fog"])
    == "[fog]@sea. @[fog].org [fog]@.org [fog]@sea...[fog]"
  expect linked("fog,me@sea.org,fog me@fog.org@fog.org", ["Fog"])
    == "[fog],me@sea.org,[fog] me@fog.org@fog.org"
  expect linked("灯台はme@fog.orgの灯台", ["灯台", "Fog"]) == "[灯台]はme@fog.orgの[灯台]"
}

test "a name that's a whole address is found, and one that's a part of it isn't" {
  expect linked("me@fog.org you@fog.org www.fog.org fog.org", ["me@fog.org", "fog.org"])
    == "[me@fog.org] you@fog.org www.fog.org [fog.org]"
}

// Each of these may stand anywhere in an address's name, domain or path.
table Word | text: Str {
  fog      | "fog"
  bell     | "BELL"
  cafe     | "cafe\u{301}"
  both     | "fog-bell"
  numbered | "don_2"
  www      | "www"
  japanese | "灯台"
}

type Address =
  | web(opening: u8, List<Word>, path: List<Word>)
  | email(Word, List<Word>, sign: u8, List<Word>)

fn written(address: Address) -> Text {
  match address {
    :web(opening, host, path) => {
      scheme = ["http://", "Https://", "www.", "WWW.", "https://www."][opening % 5]
      scheme + joined(host + [:fog], ".") + "/" + joined(path, "/")
    }
    :email(first, rest, sign, host) => {
      name = joined([first] + rest, [".", "+", "-", "'", "’", "%", "=", "&"][sign % 8])
      name + "@" + joined(host + [:fog, :bell], ".")
    }
  }
}

fn joined(words: [Word], sign: Str) -> Text { words.map(word => "{word.text}").join(sign) }

test "taking every suggestion leaves an address whole, and links the names beside it" (
  address: Address,
) {
  (open, close) = each(("", ""), ("(", ")."), ("<", ">,"), ("“", "”"), ("to:", "?"))
  whole = open + written(address) + close
  expect linked("Fog {whole} bell", scrap_titles) == "[Fog] {whole} [bell]"
}

test "an accent stays with its character, and doesn't join the next word" {
  expect linked("か\u{3099}か", ["か"]) == "か\u{3099}[か]"
  expect linked("か\u{3099}か", ["が"]) == "[か\u{3099}]か"
  expect linked("❤\u{fe0f}fog", ["Fog"]) == "❤\u{fe0f}[fog]"
}

test "emoji that touch are each found whole" {
  expect linked("🇺🇸🇸🇪🇪🇸👩👩🏽fog", ["🇸🇪", "👩", "🏽", "Fog"]) == "🇺🇸[🇸🇪]🇪🇸[👩]👩🏽[fog]"
  expect linked("👩🏽\u{200d}🚀👩\u{200d}🚀🚀", ["👩🏽", "👩\u{200d}🚀", "🚀"])
    == "👩🏽\u{200d}🚀[👩\u{200d}🚀][🚀]"
  whole = each("❤\u{fe0f}\u{200d}🔥", "🙂\u{200d}↔\u{fe0f}", "1\u{fe0f}\u{20e3}", "\u{1fc00}🏽")
  expect linked(whole, ["❤\u{fe0f}", "🔥", "↔\u{fe0f}", "1", "🏽"]) == whole
}

test "the longer of two overlapping titles is suggested, wherever it begins" {
  expect linked("The fog bell in fog", ["Fog", "Bell", "Fog bell"]) == "The [fog bell] in [fog]"
  expect linked("sea fog signal", ["Sea fog", "Fog signal"]) == "sea [fog signal]"
  expect linked("winter fog bell", ["Fog bell", "Winter fog"]) == "[winter fog] bell"
}

test "length counts characters, and a tie goes to the earlier title" {
  expect linked("ééé x abcd", ["ééé x", "x abcd"]) == "ééé [x abcd]"
  expect linked("sea fog gun", ["Fog gun", "Sea fog"]) == "[sea fog] gun"
}

test "extra spaces don't make a title longer" {
  expect linked("sea     fog\tsignal", ["Sea     fog", "Fog signal"]) == "sea     [fog\tsignal]"
}

test "an accent that was typed by itself doesn't make a title longer" {
  expect linked("Résumé!", ["re\u{301}sume\u{301}", "Résumé!"]) == "[Résumé!]"
}

test "of two titles that are as long and begin together, just one is suggested" {
  expect linked("Große Straße 1", ["Grosse Strasse", "Große Straße 1"]) == "[Große Straße 1]"
}

test "in a chain of overlaps, no title is suggested over a longer one" {
  expect linked("a bb ccc dddd", ["a bb", "bb ccc", "ccc dddd"]) == "a bb [ccc dddd]"
}

test "a note's own title isn't suggested, and nor is a shorter one inside it" {
  expect linked("The fog bell in fog", ["Fog"], own_title: "Fog bell") == "The fog bell in [fog]"
}

test "a dismissed title stays quiet until it's restored" {
  var notebook = notebook_of([("Draft", "fog bell"), ("Fog bell", ""), ("Fog", "")])
  notebook.set_dismissed(1, [titled("Fog bell")])
  expect suggestions(notebook.notes[1], NameIndex(notebook)) == []
  notebook.set_dismissed(1, [])
  expect suggestions(notebook.notes[1], NameIndex(notebook)).map(mention => mention.target) == [2]
}

test "an overlap goes by the names in the sentence, and a note's own names are never suggested" {
  names = ["Inspector Crane|Crane", "Crane fly", "Bell|Fog bell", "Fog"]
  text = "A crane fly sat on the fog bell. Crane swatted it."
  expect linked(text, names) == "A [crane fly] sat on the [fog bell]. [Crane] swatted it."
  expect linked(text, names[1..], own_title: names[0])
    == "A [crane fly] sat on the [fog bell]. Crane swatted it."
}

fn as_found(mentions: [Mention], count: Int) -> List<Found> {
  for it in mentions { expect it.target == dealt_to(it.name.text, count) }

  mentions.map(it => Found { start: it.start, end: it.end, title: it.name.text })
}

test "the index finds what trying every title at every position does" (scraps: List<Scrap>) {
  set_time_limit(2m)
  expected = plain.mentions(text_from(scraps), scrap_titles)
  for count in scrap_note_counts {
    notebook = notebook_with(text_from(scraps), count: count)
    found = as_found(mentions(notebook.notes[1].body, NameIndex(notebook)), count)
    expect found.sorted_by(it => (it.start, it.end)) == expected
  }
}

test "the suggestions are those that the plain rules give, in reading order" (scraps: List<Scrap>) {
  set_time_limit(2m)
  for count in scrap_note_counts {
    notebook = notebook_with(text_from(scraps), count: count)
    own_names = scrap_titles.filter(title => dealt_to(title, count) == 1)
    expect as_found(suggestions(notebook.notes[1], NameIndex(notebook)), count)
      == plain.suggestions(text_from(scraps), own_names, scrap_titles)
  }
}

test "accepting a suggestion adds one link to its note, and keeps the others" (
  scraps: List<Scrap>,
) {
  for count in scrap_note_counts {
    notebook = notebook_with(text_from(scraps), count: count)
    body = notebook.notes[1].body
    for mention in suggestions(notebook.notes[1], NameIndex(notebook)) {
      expect notebook.find(mention.name) == mention.target
      expected = body.links.map(link => link.title.folded) + [mention.name.folded]
      found = Body(with_link(body.text, mention)).links.map(link => link.title.folded)
      expect found.sorted() == expected.sorted()
    }
  }
}
