// A | marks the caret.
fn completed(marked: Str, title: Str = "Fog bell") -> Text? {
  link = try open_link(marked.replace("|", ""), try marked.find('|'))
  "{link.finished_with(title)}|{link.after}"
}

test "a link is closed as it was opened, and the text round it stays" {
  expect completed("Ring [fo| by the [Tower].") == "Ring [Fog bell]| by the [Tower]."
  expect completed("Ring [[fo| now") == "Ring [[Fog bell]]| now"
  expect completed("Ring [fo|g] now") == "Ring [Fog bell]| now"
}

test "nothing is offered outside an open bracket" {
  expect completed(each("|", "fo|", "[Fog] fo|", "[Fog\nfo|", "|[Fog")) is none
}

test "inside a finished link, titles are offered for all that's between its brackets" {
  expect open_link("[The last chapter]", 4)?.typed == "The last chapter"
}

test "nothing is offered inside a box" {
  expect completed(each("- [x|] Sweep", "- [| ]", "Jobs\n* [|X]")) is none
  expect completed("- [xe|] rows") == "- [Fog bell]| rows"
}

test "a title that's picked gets two pairs of brackets just where one would make a box" {
  expect completed(each("- [| rows", "- [[| rows"), title: "X") == "- [[X]]| rows"
  expect completed("- [|'s", title: "X") == "- [X]|'s"
}
