// What follows the # in the page's address. Keeping it there lets any host serve the page, and
// keeps titles out of that host's logs.
import ./title { is_title }
import ./trail { Place }

// A note's address may say which step of the trail it is, so that Back retraces the trail.
pub type Address = start | note(Place, step: Size?) | all_notes | loose_ends | map

pub fn href(place: Place, step: Size? = none) -> Href {
  "#note/{number_or_dash(place.id)}/{number_or_dash(step.map(at => Int(at)))}/{place.title}"
}

pub fn parse(fragment: Str) -> Address {
  match fragment.split_n('/', 4) {
    ["note", id, step, title] if is_title(title) =>
      :note(Place { id: id.to_int(), title }, to_size(step))
    ["all"] => :all_notes
    ["loose-ends"] => :loose_ends
    ["map"] => :map
    else => :start
  }
}

fn number_or_dash(number: Int?) -> Text { number.map(it => "{it}") else "-" }

fn to_size(text: Str) -> Size? { Size.of(try text.to_int()) }

expect parse("note/7/2/Either/or") == :note(Place { id: 7, title: "Either/or" }, 2)
expect parse("note/-/-1/Reef") == :note(Place { id: none, title: "Reef" }, none)
expect parse(each("", "note/7", "note/7/2/", "note/7/2/[Reef]")) == :start
