// What a dialog makes of the name that's being typed in it.
import ./notebook { Note, Notebook }
import ./title { Title }

// A field has no line breaks, so only brackets can keep its words from being a name.
pub type TypedName = blank | has_brackets | taken(Title, holder: Note) | free(Title)

// A note that's being renamed may take one of its own names.
pub fn TypedName.new(typed: Str, notebook: Notebook, renaming: Int? = none) -> TypedName {
  name = Title.typed(typed) else return if typed.is_blank() { :blank } else { :has_brackets }
  holder = notebook.find(name) else return :free(name)
  if holder == renaming { :free(name) } else { :taken(name, notebook.notes[holder]) }
}
