// The lemmas that body.stet's claims rest on.
part of body

proof fn same_parts(a: [Link], a_tail: [u8], b: [Link], b_tail: [u8]) {
  require spelled(a) + a_tail == spelled(b) + b_tail
  require is_prose(a_tail) and every link in a { is_prose(link.before) }
  require is_prose(b_tail) and every link in b { is_prose(link.before) }
  claim a == b and a_tail == b_tail

  if a.size > 0 { begins_with_first_link(a, a_tail) }
  if b.size > 0 { begins_with_first_link(b, b_tail) }
  if a.size > 0 and b.size > 0 { same_parts(a[1..], a_tail, b[1..], b_tail) }
}

proof fn begins_with_first_link(links: [Link], tail: [u8]) {
  require links.size > 0 and is_prose(links[0].before)

  spec text = spelled(links) + tail
  spec open = links[0].before.size
  spec close = open + 1 + links[0].title.text.size
  claim is_link(text, open, close) and has_no_link_before(text, close)
  claim text[..open] == links[0].before and text[open + 1..close] == links[0].title.text
  claim text[close + 1..] == spelled(links[1..]) + tail

  prove text == "{links[0].before}[{links[0].title.text}]".bytes + spelled(links[1..]) + tail
}

// A link can't span lines, so a line break between two runs of prose never completes one.
proof fn stays_prose(first: [u8], second: [u8]) {
  require is_prose(first) and is_prose(second)
  claim is_prose(first + paragraph_break + second)
}
