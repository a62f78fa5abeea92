// Which name is suggested, where several cover the same words.
import ./title { Title }

// A name that appears without brackets, from `start` up to `end` in a note's text. `target` is the
// note that has the name, and `length` is the number of characters in it.
pub data Mention { start: Size, end: Size, target: Int, name: Title, length: Int }

pub spec fn overlap(a: Mention, b: Mention) -> Bool { a.start < b.end and b.start < a.end }

pub fn longest(mentions: [Mention]) -> List<Mention> {
  claim every kept in result { mentions.has(kept) }

  // A name is never suggested where a longer one overlaps it.
  claim every kept in result {
    every other in mentions {
      if overlap(kept, other) { kept.length >= other.length }
    }
  }

  // A name is only passed over for one that's longer, or as long and earlier, or as long and
  // covering more.
  claim every mention in mentions {
    result.has(mention) or any other in mentions { outranks(other, mention) }
  }

  // No suggestion covers a part of another.
  claim every a in result {
    every b in result {
      if overlap(a, b) { a.start == b.start and a.end == b.end }
    }
  }

  mentions.filter(mention => not mentions.any(other => beats(other, mention)))
}

pub spec fn outranks(a: Mention, b: Mention) -> Bool {
  overlap(a, b)
    and (a.length > b.length
      or (a.length == b.length and (a.start < b.start or (a.start == b.start and a.end > b.end))))
}

fn beats(a: Mention, b: Mention) -> Bool {
  if a.end <= b.start or b.end <= a.start { return false }
  if a.length != b.length { return a.length > b.length }
  if a.start != b.start { a.start < b.start } else { a.end > b.end }
}
