import ./helpers { Scrap, text_of }
import ./plain

fn ticks(text: Str) -> List<Bool> { tasks(text).map(task => task.is_ticked) }

test "a task has a bullet, one space and a box, and then a space or the line's end" {
  expect ticks("- [ ] a\n* [x]\n \t - [X] b - [ ] c\n- [ ]") == [false, true, true, false]
}

test "anything else isn't a task" {
  expect ticks(
    each("", "[x] a", "-[x] a", "-  [x] a", "-\t[x] a", "+ [x] a", "1. [x] a", "-- [x] a")
  ) == []
  expect ticks(each("- [x]a", "- [x]\ta", "- []", "- [  ]", "- [ x]", "- [y]", "- [[x]]", "- [x"))
    == []
  expect ticks(each("Then - [x] a", "\u{a0}- [x] a", "- - [x] a", "-\n[x] a")) == []
}

test "the tasks are those that reading each line finds" (scraps: List<Scrap>) {
  text = text_of(scraps)
  expect tasks(text).map(task => plain.Box {
    start: task.box_start(),
    end: task.box_end(),
    words: text[task.box_end()..task.end],
    is_ticked: task.is_ticked,
  }) == plain.boxes(text)
}
