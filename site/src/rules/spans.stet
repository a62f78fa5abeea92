// Where the links and the boxes are in a text. Positions count bytes.
import ./body { Body }
import ./tasks { Task, tasks }

pub data Span { start: Size, end: Size }

pub fn Span.has(self, at: Int) -> Bool { @start <= at < @end }

// Where each link is, with its brackets.
pub fn link_spans(body: Body) -> List<Span> {
  var spans = List<Span>(), at = 0
  for link in body.links {
    start = at + link.before.size
    at = start + link.title.text.size + if link.is_doubled { 4 } else { 2 }
    spans.push(Span { start, end: at })
  }

  spans
}

// Where a task's bullet and brackets are.
pub fn box_span(task: Task) -> Span { Span { start: task.box_start(), end: task.box_end() } }

// The links and the boxes, in reading order.
pub fn marked_spans(body: Body) -> List<Span> {
  (link_spans(body) + tasks(body.text).map(box_span)).sorted_by(span => span.start)
}

// The stretches of text before, between and after those.
pub fn unmarked_spans(body: Body) -> List<Span> {
  var spans = List<Span>(), start = 0
  for marked in marked_spans(body) {
    spans.push(Span { start, end: marked.start })
    start = marked.end
  }

  spans + [Span { start, end: body.text.size }]
}
