// The lines of a to-do list. Positions count bytes.

// Its box runs from the bullet to the closing bracket, as in "- [x]", and its words from there up
// to `end`. `open` is where the opening bracket is.
pub data Task { open: Size, end: Size, is_ticked: Bool }

pub fn Task.box_start(self) -> Size { @open - 2 }

pub fn Task.box_end(self) -> Size { @open + 3 }

// Says that a task's brackets open here.
pub spec fn is_box(text: [u8], open: Int) -> Bool {
  2 <= open < text.size - 2
    and begins_line(text, open - 2)
    and text[open - 2] is '-' | '*'
    and text[open - 1] == ' '
    and text[open] == '['
    and text[open + 1] is ' ' | 'x' | 'X'
    and text[open + 2] == ']'
    and (open + 3 == text.size or text[open + 3] is ' ' | '\n')
}

// Says that there are only spaces and tabs before this on its line.
pub spec fn begins_line(text: [u8], at: Int) -> Bool {
  require 0 <= at <= text.size

  every earlier in 0..at {
    text[earlier] is ' ' | '\t' or any stop in earlier..at { text[stop] == '\n' }
  }
}

pub fn tasks(text: Str) -> List<Task> {
  // Every box is found, once, and nothing else is.
  claim every open: Int {
    is_box(text, open) == any task in result { task.open == open }
  }

  claim every later in 1..result.size { result[later - 1].open < result[later].open }

  // A box is ticked just when its text says so.
  claim every task in result { task.is_ticked == (text[task.open + 1] is 'x' | 'X') }

  var found = List<Task>()
  for open, byte in text.bytes {
    invariant every at: Int {
      (at < open and is_box(text, at)) == any task in found { task.open == at }
    }

    if byte != '[' or not has_box_at(text, open) { continue }
    end = open + (text.bytes[open..].find('\n') else text.size - open)
    found.push(Task { open, end, is_ticked: text[open + 1] != ' ' })
  }

  found
}

pub fn with_tick(text: Str, open: Size, is_ticked: Bool) -> Text {
  proved require is_box(text, open)
  claim is_ticked_as(text, result, open, is_ticked)

  // No box is made or lost.
  claim every at: Int { is_box(result, at) == is_box(text, at) }

  text[..open + 1] + (if is_ticked { "x" } else { " " }) + text[open + 2..]
}

// Says that `now` is `was` with an x or a space in the box that opens here, and no other change.
pub spec fn is_ticked_as(was: [u8], now: [u8], open: Int, is_ticked: Bool) -> Bool {
  now.size == was.size and every at, byte in was {
    now[at] == if at != open + 1 { byte } else if is_ticked { 'x' } else { ' ' }
  }
}

pub fn has_box_at(text: [u8], open: Size) -> Bool {
  claim result == is_box(text, open)

  open + 2 < text.size
    and text[open] == '['
    and text[open + 1] is ' ' | 'x' | 'X'
    and text[open + 2] == ']'
    and could_be_box(text[..open], true, text.get(open + 3) else '\n')
}

// Says that brackets which come after `head`, and before the byte `next`, are where a task has its
// box. `is_at_start` says that no text comes before `head`. A text's end counts as a line break.
pub spec fn is_box_place(head: [u8], is_at_start: Bool, next: u8) -> Bool {
  next is ' ' | '\n'
    and head.size >= 2
    and head[head.size - 2] is '-' | '*'
    and head[head.size - 1] == ' '
    and begins_line(head, head.size - 2)
    and (is_at_start or any at in 0..head.size { head[at] == '\n' })
}

pub fn could_be_box(head: [u8], is_at_start: Bool, next: u8) -> Bool {
  claim result == is_box_place(head, is_at_start, next)

  if next is not ' ' | '\n' or head.size < 2 { return false }
  bullet = head.size - 2
  if head[bullet] is not '-' | '*' or head[bullet + 1] != ' ' { return false }
  last = head[..bullet].find_last_where(byte => byte is not ' ' | '\t') else return is_at_start
  head[last] == '\n'
}

// Says that a ticked box could have this between its brackets.
pub spec fn is_tick(text: [u8]) -> Bool { text.size == 1 and text[0] is 'x' | 'X' }
