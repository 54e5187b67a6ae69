// When two houses, rooms or extras count as having the same name.
import unicode

// A page shows any run of spaces as one, and some characters not at all. So names that differ only
// in those, or in case, get the same key.
pub fn key_of(name: Str) -> Text {
  var visible = ""
  for c in name.chars {
    if not unicode.is_default_ignorable(c) { visible.push_char(c) }
  }

  unicode.name_key(unicode.words(visible).join(" "))
}
