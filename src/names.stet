// How people's names are compared, so that nobody is enrolled twice by a slip.
import unicode

// Turkish pairs I with ı and İ with i, so case can be ignored only if all four are one letter. In
// `lower_case`, an İ has become an i with a dot above it, which may follow its other accents.
fn with_plain_i(lower_case: Str) -> Text {
  var plain = "", is_on_i = false
  for c in unicode.nfd(lower_case).replace("ı", "i").chars {
    if unicode.category(c) is not :nonspacing_mark { is_on_i = c == 'i' }
    if not (is_on_i and c == '\u{307}') { plain.push_char(c) }
  }

  plain
}

// It shows as a space, though Unicode counts it as a symbol.
const braille_blank = "\u{2800}"

// A name without what a reader would overlook: case, spacing, width and invisible characters.
pub fn name_as_read(name: Str) -> Text {
  var visible = ""
  for c in name.replace(braille_blank, " ").chars {
    if not unicode.is_default_ignorable(c) { visible.push_char(c) }
  }

  with_plain_i(unicode.name_key(unicode.words(unicode.nfkc(visible)).join(" ")))
}
