// The lemmas that body.stet's claims rest on.
part of body

proof fn same_parts(a: [Link], a_tail: [u8], b: [Link], b_tail: [u8], is_at_start: Bool) {
  require spelled(a) + a_tail == spelled(b) + b_tail
  require is_reading(a, a_tail, is_at_start) and is_reading(b, b_tail, is_at_start)
  claim a == b and a_tail == b_tail

  if a.size > 0 { begins_with_first_link(a, a_tail, is_at_start) }
  if b.size > 0 { begins_with_first_link(b, b_tail, is_at_start) }
  if a.size > 0 and b.size > 0 { same_parts(a[1..], a_tail, b[1..], b_tail, false) }
}

proof fn begins_with_first_link(links: [Link], tail: [u8], is_at_start: Bool) {
  require links.size > 0 and is_reading(links, tail, is_at_start)

  spec text = spelled(links) + tail
  spec rest = spelled(links[1..]) + tail
  spec extra = if links[0].is_doubled { 1 } else { 0 }
  spec open = links[0].before.size + extra
  spec close = open + 1 + links[0].title.text.size
  claim is_link(text, open, close, is_at_start, '\n')
  claim has_no_link_before(text, close, is_at_start, '\n')
  claim text[..open - extra] == links[0].before and text[open + 1..close] == links[0].title.text
  claim text[close + 1 + extra..] == rest
  claim links[0].is_doubled == (text.get(open - 1) == '[' and text.get(close + 1) == ']')
  claim fits(links[0], is_at_start, first_or(rest, '\n')) and is_reading(links[1..], tail, false)

  spec written = bracketed(links[0].title.text, links[0].is_doubled)
  prove text == links[0].before.bytes + written + rest
  prove fits(links[0], is_at_start, first_or(rest, '\n'))
  has_no_link_in_prose(text, links[0].before, is_at_start)
}

proof fn has_no_link_in_prose(text: [u8], prose: [u8], is_at_start: Bool) {
  require prose.size < text.size and text[..prose.size] == prose and text[prose.size] == '['
  require is_prose(prose, is_at_start, '[')
  claim has_no_link_before(text, prose.size, is_at_start, '\n')
}

// A link can't span lines, so a line break between two runs of prose never completes one. Nor does
// it turn a box into one.
proof fn stays_prose(first: [u8], second: [u8], is_at_start: Bool, next: u8) {
  require is_prose(first, is_at_start, '\n') and is_prose(second, true, next)
  claim is_prose(first + paragraph_break + second, is_at_start, next)
}

proof fn same_line_breaks(a: [Link], b: [Link]) {
  require a.size == b.size and every index, link in a { b[index].before == link.before }
  claim spelled(a).count_of('\n') == spelled(b).count_of('\n')

  if a.size > 0 {
    same_line_breaks(a[1..], b[1..])
    first_link_adds_no_break(a)
    first_link_adds_no_break(b)
  }
}

proof fn counts_lines(text: [u8]) { claim text.parts('\n').size == text.count_of('\n') + 1 }

proof fn first_link_adds_no_break(links: [Link]) {
  require links.size > 0
  claim spelled(links).count_of('\n')
    == links[0].before.bytes.count_of('\n') + spelled(links[1..]).count_of('\n')

  prove spelled(links)
    == links[0].before.bytes
      + bracketed(links[0].title.text, links[0].is_doubled)
      + spelled(links[1..])
}

proof fn empty_alike(body: Body, from: Title, to: Title) {
  claim (relinked_text(body, from, to).size == 0) == (body.text.size == 0)
}

proof fn relinks_across_seam(first: Body, second: Body, both: Body, from: Title, to: Title) {
  require second.links.size > 0 and both.links.size > first.links.size and both.tail == second.tail

  spec seam = both.links[first.links.size]

  require both.links == first.links + [seam] + second.links[1..]
  require seam == Link { ..second.links[0], before: seam.before }
  require seam.before == first.tail + paragraph_break + second.links[0].before

  claim relinked_text(both, from, to)
    == relinked_text(first, from, to) + "\n\n" + relinked_text(second, from, to)

  spec rest = second.links[1..].flat_map(link => respelled(link, from, to)) + second.tail
  prove relinked_text(second, from, to) == respelled(second.links[0], from, to) + rest
}

proof fn ends_in_bracket(links: [Link]) {
  claim if links.is_empty() { spelled(links).is_empty() } else { spelled(links).last() == ']' }
}
