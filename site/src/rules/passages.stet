// Cuts a note's text into the passages that are drawn for a reader.
import ./body { Body }
import ./overlaps { Mention }
import ./spans { Span, link_spans }
import ./tasks { Task, tasks }
import ./title { Title }

// A link has its position among the note's links, and a task has the rest of its line.
pub type Passage =
  | words(Text)
  | link(Size, Title)
  | suggestion(Text, Mention)
  | task(Task, List<Passage>)

// A link or a suggestion, and where it is in the text.
data Placed { span: Span, passage: Passage }

pub fn passages(body: Body, suggestions: [Mention]) -> List<Passage> {
  var placed = List<Placed>()
  for index, span in link_spans(body) {
    placed.push(Placed { span, passage: :link(index, body.links[index].title) })
  }

  for mention in suggestions {
    span = Span { start: mention.start, end: mention.end }
    placed.push(Placed { span, passage: :suggestion(body.text[span.start..span.end], mention) })
  }

  placed.sort_by(it => it.span.start)
  var found = List<Passage>(), at = 0
  for task in tasks(body.text) {
    found.append(passages_between(body.text, placed, at, task.box_start()))
    found.push(:task(task, passages_between(body.text, placed, task.box_end(), task.end)))
    at = task.end
  }

  found + passages_between(body.text, placed, at, body.text.size)
}

// What the passages say, without their boxes.
pub fn words_of(passages: [Passage]) -> Text {
  var words = ""
  for passage in passages {
    match passage {
      :words(text) | :suggestion(text, _) => words.add(text)
      :link(_, title) => words.add(title.text)
      :task(_, line) => words.add(words_of(line))
    }
  }

  words
}

fn passages_between(text: Str, placed: [Placed], start: Size, end: Size) -> List<Passage> {
  var found = List<Passage>(), at = start
  for next in placed[placed.partition_point(it => it.span.start < start)..] {
    if next.span.start >= end { break }
    found.push(:words(text[at..next.span.start]))
    found.push(next.passage)
    at = next.span.end
  }

  found.push(:words(text[at..end]))
  found.filter(passage => passage != :words(""))
}
