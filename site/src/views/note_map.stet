// The map of the notebook, with the trail drawn across it.
import unicode
import extra/zoomable { Zoom, Zoomable }
import ../rules/address
import ../rules/chart { Chart }
import ../rules/layout { Point }
import ../state/library
import ../state/navigation

const label_columns = 22
const readable_scale = 0.7
const bend = 0.13

pub view NoteMap() {
  live chart = Chart(library.notebook)
  var zoom = first_zoom(@chart)

  <title>"Map · Notes That Link Back"</title>
  <div class="screen">
    <header>
      <hgroup>
        <h1>"Map"</h1>
        <p>
          "{@chart.places.size.with_noun("note", "notes")} and "
          "{@chart.edges.size.with_noun("connection", "connections")}. Your trail is in red."
        </p>
      </hgroup>
    </header>
    <div class="frame">
      <Zoomable
        label="Map of the notes"
        fills={true}
        wheel_zooms={true}
        most={40.0}
        zoom={edit @zoom}
      >
        <Drawing chart={@chart}/>
      </Zoomable>
    </div>
  </div>
}

// A map that's too large to read whole opens close up, on the note that she's at.
fn first_zoom(chart: Chart) -> Zoom {
  layout = chart.layout
  here = chart.route(library.notebook, navigation.trail).last() else return Zoom.new()
  scale = readable_scale * layout.width / F64(Window.size().0)
  point = layout.points[here]
  if scale <= 1.0 { return Zoom.new() }
  Zoom.new(scale: scale, x: point.x / layout.width, y: point.y / layout.height)
}

view Drawing(chart: Chart) {
  var pointed: Size? = none
  live near = if @pointed is some(node) and node < chart.places.size {
    chart.neighbors[node] + [node]
  } else {
    []
  }

  live route = chart.route(library.notebook, navigation.trail)

  points = chart.layout.points

  <svg
    viewBox="0 0 {chart.layout.width} {chart.layout.height}"
    class.pointing={@pointed is not none}
  >
    for index, edge in chart.edges key index {
      <Curve
        class="edge"
        class.near={@pointed == edge.from or @pointed == edge.to}
        start={points[edge.from]}
        finish={points[edge.to]}
      />
    }
    for step in 1..@route.size {
      <Curve class="route" start={points[@route[step - 1]]} finish={points[@route[step]]}/>
    }
    for node, place in chart.places key node {
      <a
        href={address.href(place)}
        aria-label={place.title}
        class="node"
        class.near={@near.has(Size(node))}
        class.visited={@route.has(node)}
        class.here={@route.last() == node}
        on.pointerenter={@pointed = node}
        on.pointerleave={@pointed = none}
      >
        <Dot title={place.title} point={points[node]} degree={chart.neighbors[node].size}/>
      </a>
    }
  </svg>
}

// A straight line along the grid would run through other dots, and seem to join them too.
view Curve(start: Point, finish: Point, ...path) {
  // It bends to the same side in either direction, so that the trail lies along the links.
  is_forward = start.x < finish.x or (start.x == finish.x and start.y < finish.y)
  swing = if is_forward { bend } else { -bend }
  x = (start.x + finish.x) / 2.0 + (finish.y - start.y) * swing
  y = (start.y + finish.y) / 2.0 - (finish.x - start.x) * swing
  <path d="M {start.x} {start.y} Q {x} {y} {finish.x} {finish.y}" .../>
}

view Dot(title: Str, point: Point, degree: Size) {
  radius = min(3.5 + F64(degree), 14.0)

  <circle cx={point.x} cy={point.y} r={radius}/>
  <text x={point.x} y={point.y + radius + 15.0}>{unicode.truncate(title, label_columns)}</text>
}
