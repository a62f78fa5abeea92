// A | marks the caret.
fn completed(marked: Str) -> Text? {
  link = try open_link(marked.replace("|", ""), try marked.find('|'))
  "{link.finished_with("Fog bell")}|{link.after}"
}

test "a link is closed as it was opened, and the text round it stays" {
  expect completed("Ring [fo| by the [Tower].") == "Ring [Fog bell]| by the [Tower]."
  expect completed("Ring [[fo| now") == "Ring [[Fog bell]]| now"
  expect completed("Ring [fo|g] now") == "Ring [Fog bell]| now"
}

test "nothing is offered outside an open bracket" {
  expect completed(each("|", "fo|", "[Fog] fo|", "[Fog\nfo|", "|[Fog")) is none
}

test "inside a finished link, titles are offered for all that's between its brackets" {
  expect open_link("[The last chapter]", 4)?.typed == "The last chapter"
}
