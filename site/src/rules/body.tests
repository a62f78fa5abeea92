import ./helpers { Scrap, text_from, titled }
import ./plain

fn titles_in(text: Str) -> List<Text> { Body(text).links.map(link => link.title.text) }

test "a title in brackets is a link" {
  expect titles_in("[Fog] hides the [fog bell][Fog].") == ["Fog", "fog bell", "Fog"]
  expect titles_in("") == []
}

test "only the innermost brackets make a link" {
  expect titles_in("[[Fog]] and [an aside on [Bell] ringing]") == ["Fog", "Bell"]
}

test "a second pair of brackets is part of its link" {
  body = Body("[[Fog]] [[Bell] [[[Reef]]]")
  expect body.links.map(link => link.written()) == ["[[Fog]]", "[Bell]", "[[Reef]]"]
  expect body.links.map(link => link.before) == ["", " [", " ["] and body.tail == "]"
}

test "brackets that are blank, unpaired or on different lines are prose" {
  expect titles_in(each("[]", "[ ] to do", "[Fog", "Fog]", "]Fog[", "[Fog\nbell]")) == []
}

test "brackets round any kind of space are blank" {
  expect titles_in(each("[\u{a0}]", "[\u{3000}] 灯台", "[\u{feff} \u{200b}]")) == []
}

test "a task's box isn't a link, but an x in brackets anywhere else is" {
  expect titles_in("- [x] Ask [Tam]\n\t* [X]\n- [x]") == ["Tam"]
  expect titles_in("[Tam]- [x] a\n- [x][X]\n- [[x]] b\n- [x]'s") == ["Tam", "x", "x", "X", "x", "x"]
}

test "a link that's rewritten stays a link, and gains brackets only where it would be a box" {
  body = Body("- [Tam] rows\n- [Tam]'s boat\n- [x] Ask [Tam]\n- [[Tam]]\n* [Tam]")
  expect body.relinked(titled("Tam"), titled("x"))
    == Body("- [[x]] rows\n- [x]'s boat\n- [x] Ask [x]\n- [[x]]\n* [[x]]")
  expect Body("- [x] [x]\n- [[x]]").relinked(titled("x"), titled("Tam"))
    == Body("- [x] [Tam]\n- [[Tam]]")
}

test "the links are those that splitting at brackets finds, apart from boxes" (
  scraps: List<Scrap>,
) {
  text = text_from(scraps)
  var expected = List<Text>(), unboxed = copy text
  for box in reverse plain.boxes(text) { unboxed = unboxed[..box.start] + unboxed[box.end..] }

  for part in unboxed.split('[').list()[1..] {
    (name, some(_)) = part.cut(']') else continue
    if not name.is_blank() and not name.has('\n') { expected.push(name) }
  }

  expect titles_in(text) == expected
}
