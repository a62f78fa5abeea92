// A note's text, read as links and the prose between them.
import ./title { Title, ends_title, fits_in_brackets }

// A link, with the prose that leads up to it from the link before.
pub data Link { before: Text, title: Title }

// `tail` is the prose after the last link.
pub type Body { pub readonly text: Text, pub readonly links: List<Link>, pub readonly tail: Text }
  // Nothing in the text is lost, and no link is made up.
  claim @text == spelled(@links) + @tail
  // No link is overlooked.
  claim every link in @links { is_prose(link.before) }
  claim is_prose(@tail)

// A link is a title with a bracket on each side.
pub spec fn is_link(text: [u8], open: Int, close: Int) -> Bool {
  0 <= open < close < text.size
    and text[open] == '['
    and text[close] == ']'
    and fits_in_brackets(text[open + 1..close])
}

pub spec fn is_prose(text: [u8]) -> Bool { has_no_link_before(text, text.size) }

pub spec fn has_no_link_before(text: [u8], end: Int) -> Bool {
  every close in 0..end {
    every open in 0..close { not is_link(text, open, close) }
  }
}

pub spec fn spelled(links: [Link]) -> [u8] {
  links.flat_map(link => "{link.before}[{link.title.text}]".bytes)
}

pub fn Body.new(text: Str) -> Body {
  claim result.text == text

  var links = List<Link>(), rest = text
  while first_link(rest) is some((open, close)) {
    invariant text == spelled(links) + rest
    invariant every link in links { is_prose(link.before) }

    title = Title.of(rest[open + 1..close]) else panic("a link holds a title")
    links.push(Link { before: rest[..open], title })
    rest = rest[close + 1..]
  }

  Body { text, links, tail: rest }
}

// Returns the positions of the first link's brackets.
fn first_link(text: [u8]) -> (Size, Size)? {
  claim if result is some((open, close)) {
    is_link(text, open, close) and has_no_link_before(text, close)
  } else {
    is_prose(text)
  }

  for close, byte in text {
    invariant has_no_link_before(text, close)

    if byte != ']' { continue }
    open = text[..close].find_last_where(ends_title) else continue
    if text[open] == '[' and fits_in_brackets(text[open + 1..close]) { return (open, close) }
  }

  none
}

// A text can be read in only one way. So whatever is proved of a body's links is still true once
// its text has been saved and read again.
pub proof fn reads_one_way(a: Body, b: Body) {
  require a.text == b.text
  claim a.links == b.links and a.tail == b.tail

  same_parts(a.links, a.tail, b.links, b.tail)
}

proof fn same_parts(a: [Link], a_tail: [u8], b: [Link], b_tail: [u8]) {
  require spelled(a) + a_tail == spelled(b) + b_tail
  require is_prose(a_tail) and every link in a { is_prose(link.before) }
  require is_prose(b_tail) and every link in b { is_prose(link.before) }
  claim a == b and a_tail == b_tail

  if a.size > 0 { begins_with_first_link(a, a_tail) }
  if b.size > 0 { begins_with_first_link(b, b_tail) }
  if a.size > 0 and b.size > 0 {
    prove a[0].before.size + a[0].title.text.size == b[0].before.size + b[0].title.text.size
    prove a[0].before.size == b[0].before.size
    prove a[0] == b[0]
    same_parts(a[1..], a_tail, b[1..], b_tail)
  }
}

proof fn begins_with_first_link(links: [Link], tail: [u8]) {
  require links.size > 0 and is_prose(links[0].before)

  spec text = spelled(links) + tail
  spec open = links[0].before.size
  spec close = open + 1 + links[0].title.text.size
  claim is_link(text, open, close) and has_no_link_before(text, close)
  claim text[..open] == links[0].before and text[open + 1..close] == links[0].title.text
  claim text[close + 1..] == spelled(links[1..]) + tail

  prove text == "{links[0].before}[{links[0].title.text}]".bytes + spelled(links[1..]) + tail
}
