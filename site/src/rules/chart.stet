// The whole notebook as a picture, with a dot for each note and a line between each linked pair.
import ./holders { Holders }
import ./layout { Edge, Layout, arrange }
import ./notebook { Notebook }
import ./trail { Place, Trail, place_of }

// An edge's ends are positions in `places`, as the layout's points are.
pub data Chart {
  places: List<Place>,
  edges: List<Edge>,
  neighbors: List<List<Size>>,
  layout: Layout,
}

pub fn Chart.new(notebook: Notebook) -> Chart {
  notes = notebook.notes.values().sorted_by(note => note.id)
  holders = Holders(notebook)
  var node_by_id = Map<Int, Size>()
  for node, note in notes { node_by_id[note.id] = node }

  var edges = List<Edge>(), neighbors = List.filled(notes.size, List<Size>())
  for from, note in notes {
    for link in note.body.links {
      to = node_by_id[holders.find(link.title) else continue]
      if to == from or neighbors[from].has(to) { continue }
      edges.push(Edge { from, to })
      neighbors[from].push(to)
      neighbors[to].push(from)
    }
  }

  Chart { places: notes.map(place_of), layout: arrange(notes.size, edges), edges, neighbors }
}

// The nodes that the trail has passed through, up to its present step.
pub fn Chart.route(self, notebook: Notebook, trail: Trail) -> List<Int> {
  trail.steps.first_items(trail.position + 1).filter_map(step => {
    id = try step.find(notebook)
    @places.find_where(place => place.id == id)
  })
}
