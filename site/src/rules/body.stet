// A note's text, read as links and the prose between them. A task's box counts as prose here.
import ./tasks { could_be_box, is_box, is_box_place, is_tick }
import ./title { Title, can_be_title, ends_title, is_title }

part body_proofs

const paragraph_break = "\n\n"

// A link, with the prose that leads up to it from the link before. People who come from other
// notebooks write [[Title]], so a second pair of brackets counts as part of the link.
pub data Link {
  before: Text,
  title: Title,
  is_doubled: Bool,
  // It stands where a task would have its box, as in "- [Tam] rows".
  is_in_box_place: Bool,
}

// The link as it's typed, with its brackets.
pub fn Link.written(self) -> Text {
  claim result == bracketed(@title.text, @is_doubled)

  if @is_doubled { "[[{@title.text}]]" } else { "[{@title.text}]" }
}

// It gains a second pair of brackets if it would otherwise become a ticked box.
pub fn Link.retitled(self, title: Title) -> Link {
  claim result.title == title and is_respelled(self, result)

  Link { ..self, title, is_doubled: @is_doubled or (@is_in_box_place and title.text is "x" | "X") }
}

// Says that nothing but the title has changed, unless that needs a second pair of brackets.
pub spec fn is_respelled(was: Link, now: Link) -> Bool {
  now.before == was.before
    and now.is_in_box_place == was.is_in_box_place
    and now.is_doubled == has_two_pairs(was, now.title)
}

pub spec fn has_two_pairs(link: Link, title: Title) -> Bool {
  link.is_doubled or (link.is_in_box_place and is_tick(title.text))
}

pub spec fn bracketed(title: [u8], is_doubled: Bool) -> [u8] {
  if is_doubled { "[[" + title + "]]" } else { "[" + title + "]" }
}

// `tail` is the prose after the last link.
pub type Body { pub readonly text: Text, pub readonly links: List<Link>, pub readonly tail: Text }
  // Nothing in the text is lost.
  claim @text == spelled(@links) + @tail
  claim is_reading(@links, @tail, true)

// Says that no link is overlooked, and none is made up. `is_at_start` says that no text comes
// before.
pub spec fn is_reading(links: [Link], tail: [u8], is_at_start: Bool) -> Bool {
  is_prose(tail, is_at_start and links.is_empty(), '\n') and are_links(links, tail, is_at_start)
}

pub spec fn are_links(links: [Link], rest: [u8], is_at_start: Bool) -> Bool {
  every index, link in links {
    next = if index + 1 < links.size {
      first_or(links[index + 1].before, '[')
    } else {
      first_or(rest, '\n')
    }

    fits(link, is_at_start and index == 0, next)
  }
}

// Says that the link is read as it is when the byte `next` follows it.
pub spec fn fits(link: Link, is_at_start: Bool, next: u8) -> Bool {
  is_prose(link.before, is_at_start, '[')
    and link.is_in_box_place == is_box_place(link.before, is_at_start, next)
    and (link.is_doubled or not (link.is_in_box_place and is_tick(link.title.text)))
    and (link.is_doubled or not (link.before.bytes.last() == '[' and next == ']'))
}

pub spec fn first_or(text: [u8], next: u8) -> u8 {
  if text.is_empty() { next } else { text[0] }
}

// A link is a title with a bracket on each side, unless that's a ticked box. The byte `next`
// follows this stretch of the text.
pub spec fn is_link(text: [u8], open: Int, close: Int, is_at_start: Bool, next: u8) -> Bool {
  0 <= open < close < text.size
    and text[open] == '['
    and text[close] == ']'
    and can_be_title(text[open + 1..close])
    and not (is_tick(text[open + 1..close])
      and is_box_place(text[..open], is_at_start, first_or(text[close + 1..], next)))
}

pub spec fn is_prose(text: [u8], is_at_start: Bool, next: u8) -> Bool {
  has_no_link_before(text, text.size, is_at_start, next)
}

pub spec fn has_no_link_before(text: [u8], end: Int, is_at_start: Bool, next: u8) -> Bool {
  every close in 0..end {
    every open in 0..close { not is_link(text, open, close, is_at_start, next) }
  }
}

pub spec fn spelled(links: [Link]) -> [u8] {
  links.flat_map(link => link.before.bytes + bracketed(link.title.text, link.is_doubled))
}

pub fn Body.new(text: Str) -> Body {
  claim result.text == text

  var links = List<Link>(), rest = text
  while first_link(rest, links.is_empty()) is some((open, close)) {
    // Whatever leaves `rest` goes into a link.
    invariant text == spelled(links) + rest
    invariant are_links(links, rest, true)

    title = Title.of(rest[open + 1..close]) else panic("a link holds a title")
    is_doubled = rest.get(open - 1) == '[' and rest.get(close + 1) == ']'
    extra = if is_doubled { 1 } else { 0 }
    before = rest[..open - extra]
    rest = rest[close + 1 + extra..]
    is_in_box_place = could_be_box(before, links.is_empty(), rest.get(0) else '\n')
    links.push(Link { before, title, is_doubled, is_in_box_place })
  }

  Body { text, links, tail: rest }
}

// Returns the positions of the first link's inner brackets.
fn first_link(text: Str, is_at_start: Bool) -> (Size, Size)? {
  claim if result is some((open, close)) {
    is_link(text, open, close, is_at_start, '\n')
      and has_no_link_before(text, close, is_at_start, '\n')
  } else {
    is_prose(text, is_at_start, '\n')
  }

  for close, byte in text.bytes {
    if byte != ']' { continue }
    open = text.bytes[..close].find_last_where(ends_title) else continue
    if text[open] != '[' or not is_title(text[open + 1..close]) { continue }
    is_box = text[open + 1..close] is "x" | "X"
      and could_be_box(text.bytes[..open], is_at_start, text.get(close + 1) else '\n')
    if not is_box { return (open, close) }
  }

  none
}

// Says that `now` is `was` with each link to `from` written as `to`, and nothing else changed.
pub spec fn is_relinked(was: Body, now: Body, from: Title, to: Title) -> Bool {
  now.tail == was.tail and now.links.size == was.links.size and every index, link in was.links {
    is_respelled(link, now.links[index])
      and now.links[index].title == if link.title.matches(from) { to } else { link.title }
  }
}

// The text that results from that.
pub spec fn relinked_text(body: Body, from: Title, to: Title) -> [u8] {
  body.links.flat_map(link => respelled(link, from, to)) + body.tail
}

spec fn respelled(link: Link, from: Title, to: Title) -> [u8] {
  title = if link.title.matches(from) { to } else { link.title }
  link.before.bytes + bracketed(title.text, has_two_pairs(link, title))
}

pub spec fn joined(first: [u8], second: [u8]) -> [u8] {
  if first.is_empty() or second.is_empty() { first + second } else { first + "\n\n" + second }
}

pub fn Body.relinked(self, from: Title, to: Title) -> Body {
  claim is_relinked(self, result, from, to)
  claim result.text == relinked_text(self, from, to) by { relinks_one_way(self, result, from, to) }

  links = @links.map(link => if link.title.matches(from) { link.retitled(to) } else { link })
  assemble(links, @tail)
}

// Gives each link a title of its own. Relinking one title after another could move a link twice.
pub fn Body.retitled(self, titles: [Title]) -> Body {
  require titles.size == @links.size
  claim result.tail == @tail and result.links.size == @links.size
  claim every index, link in @links {
    result.links[index].title == titles[index] and is_respelled(link, result.links[index])
  }

  assemble(List.filled_by(@links.size, index => @links[index].retitled(titles[index])), @tail)
}

// Puts two texts together, with a blank line between them unless one is empty.
pub fn Body.followed_by(self, next: Body) -> Body {
  claim result.text == joined(@text, next.text)

  // No link is made or broken where they meet.
  claim result.links.size == @links.size + next.links.size
  claim every index, link in @links { result.links[index].title == link.title }
  claim every index, link in next.links { result.links[@links.size + index].title == link.title }

  // It makes no difference whether they're relinked before or after.
  claim every from: Title {
    every to: Title {
      relinked_text(result, from, to)
        == joined(relinked_text(self, from, to), relinked_text(next, from, to))
    }
  } by {
    empty_alike(self, from, to)
    empty_alike(next, from, to)
  }

  if @text.is_empty() { return next }
  if next.text.is_empty() { return self }
  first = next.links.first() else return assemble(@links, @tail + paragraph_break + next.tail)

  proof stays_prose(@tail, first.before, @links.is_empty(), '[')
  seam = Link { ..first, before: @tail + paragraph_break + first.before }
  both = assemble(@links + [seam] + next.links[1..], next.tail)
  prove every from: Title {
    every to: Title {
      relinked_text(both, from, to)
        == relinked_text(self, from, to) + "\n\n" + relinked_text(next, from, to)
    }
  } by {
    relinks_across_seam(self, next, both, from, to)
  }

  both
}

fn assemble(take links: List<Link>, tail: Str) -> Body {
  proved require is_reading(links, tail, true)
  claim result.links == links and result.tail == tail

  var text = ""
  for link in links { text.add(link.before + link.written()) }

  Body { text: text + tail, links, tail }
}

// A text can be read in only one way. So whatever is proved of a body's links is still true once
// its text has been saved and read again.
pub proof fn reads_one_way(a: Body, b: Body) {
  require a.text == b.text
  claim a.links == b.links and a.tail == b.tail

  same_parts(a.links, a.tail, b.links, b.tail, true)
}

// A body's claims look at one stretch of prose at a time. This says that what they take for a box,
// or for a link, is the same when the whole text is looked at, as `tasks` does.
pub proof fn is_link_unless_box(
  earlier: [Link],
  stretch: [u8],
  later: [u8],
  open: Int,
  close: Int,
) {
  require 0 <= open < close < stretch.size and stretch[open] == '[' and stretch[close] == ']'
  require can_be_title(stretch[open + 1..close])
  claim is_link(stretch, open, close, earlier.is_empty(), first_or(later, '\n'))
    == not is_box(spelled(earlier) + stretch + later, spelled(earlier).size + open)

  ends_in_bracket(earlier)
}

// No link is a box.
pub proof fn is_no_box(body: Body, index: Size) {
  require index < body.links.size

  spec open = spelled(body.links[..index]).size + body.links[index].before.size
  claim body.text[open] == '[' and not is_box(body.text, open) and not is_box(body.text, open + 1)

  spec link = body.links[index]
  spec rest = spelled(body.links[index + 1..]) + body.tail
  prove body.links == body.links[..index] + [link] + body.links[index + 1..]
  prove body.text
    == spelled(body.links[..index])
      + link.before.bytes
      + bracketed(link.title.text, link.is_doubled)
      + rest
  prove fits(link, index == 0, first_or(rest, '\n'))
  ends_in_bracket(body.links[..index])
}

// There's only one way to relink a text, and it leaves each line where it was.
pub proof fn relinks_one_way(was: Body, now: Body, from: Title, to: Title) {
  require is_relinked(was, now, from, to)
  claim now.text == relinked_text(was, from, to)
  claim now.text.parts('\n').size == was.text.parts('\n').size

  flat_map_same(
    now.links,
    link => link.before.bytes + bracketed(link.title.text, link.is_doubled),
    was.links,
    link => respelled(link, from, to),
  )
  same_line_breaks(was.links, now.links)
  counts_lines(was.text)
  counts_lines(now.text)  // With as many line breaks, the two have as many lines.
}
