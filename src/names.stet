// When two names that people have typed are the same, for cages and beaches alike.
import unicode

// Leaves out capitals, invisible characters, and the kind and number of the spaces between words.
pub fn as_read(name: Str) -> Text {
  claim if name.is_empty() { result.is_empty() }

  if name.is_empty() { return "" }
  visible = unicode.split_where(name, is_invisible).join("")
  unicode.name_key(unicode.words(visible).join(" "))
}

fn is_invisible(c: Char) -> Bool {
  unicode.is_default_ignorable(c)
    or (unicode.category(c) is :control | :format and not c.is_space())
}
