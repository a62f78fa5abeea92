// Which title is suggested, where several cover the same words.

// A title that appears without brackets, from `start` up to `end` in a note's text. `target` is the
// note that has the title, and `length` is the number of characters in it.
pub data Mention { start: Size, end: Size, target: Int, length: Int }

pub spec fn overlap(a: Mention, b: Mention) -> Bool { a.start < b.end and b.start < a.end }

pub fn longest(mentions: [Mention]) -> List<Mention> {
  claim every kept in result { mentions.has(kept) }

  // A title is never suggested where a longer one overlaps it.
  claim every kept in result {
    every other in mentions {
      if overlap(kept, other) { kept.length >= other.length }
    }
  }

  // A title is only passed over for one that's longer, or as long and earlier.
  claim every mention in mentions {
    result.has(mention) or any other in mentions {
      overlap(mention, other)
        and (other.length > mention.length
          or (other.length == mention.length and other.start < mention.start))
    }
  }

  // No suggestion begins inside another.
  claim every a in result {
    every b in result {
      if overlap(a, b) { a.start == b.start }
    }
  }

  mentions.filter(mention => not mentions.any(other => beats(other, mention)))
}

fn beats(a: Mention, b: Mention) -> Bool {
  if a.end <= b.start or b.end <= a.start { return false }
  if a.length == b.length { a.start < b.start } else { a.length > b.length }
}
