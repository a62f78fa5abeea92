import ./helpers { Scrap, text_from }
import ./plain

fn found_ticks(text: Str) -> List<Bool> { tasks(text).map(task => task.is_ticked) }

test "a task has a bullet, one space and a box, and then a space or the line's end" {
  expect found_ticks("- [ ] a\n* [x]\n \t - [X] b - [ ] c\n- [ ]") == [false, true, true, false]
}

test "anything else isn't a task" {
  expect found_ticks(
    each("", "[x] a", "-[x] a", "-  [x] a", "-\t[x] a", "+ [x] a", "1. [x] a", "-- [x] a")
  ) == []
  expect found_ticks(
    each("- [x]a", "- [x]\ta", "- []", "- [  ]", "- [ x]", "- [y]", "- [[x]]", "- [x")
  ) == []
  expect found_ticks(each("Then - [x] a", "\u{a0}- [x] a", "- - [x] a", "-\n[x] a")) == []
}

test "the tasks are those that reading each line finds" (scraps: List<Scrap>) {
  text = text_from(scraps)
  expect tasks(text).map(task => plain.Box {
    start: task.box_start(),
    end: task.box_end(),
    words: text[task.box_end()..task.end],
    is_ticked: task.is_ticked,
  }) == plain.boxes(text)
}
