fn every_char() -> List<Char> {
  List.filled_by(0x11_0000, n => u32(n)).filter_map(n => Char.of(n))
}

test "every letter reads the same as its capital and its small form" {
  for c in every_char() {
    if not unicode.is_letter(c) { continue }
    for other in [unicode.upper("{c}"), unicode.lower("{c}")] {
      if other != "{c}" { expect name_as_read(other) == name_as_read("{c}") }
    }
  }
}

test "each blank reads as a space wherever it is in a name, and no other character does" {
  plain = name_as_read("Al C")
  for c in every_char() {
    is_blank = c.is_space() or c == '\u{2800}'
    expect (name_as_read("Al{c}C") == plain) == is_blank
    if is_blank { expect name_as_read("{c}Al{c} \u{200b}{c}C{c}{c}") == plain }
  }
}

type Letter = i | j | z | dotted_z
type Accent = plain | acute | diaeresis | dot_below | ogonek

// Each way to type a name that has this letter in it, with its accent apart or joined.
fn spellings(letter: Letter, accent: Accent) -> List<Text> {
  forms: List<Text> = match letter {
    :i => ["i", "I", "ı", "İ", "I\u{307}", "i\u{307}", "ı\u{307}", "Ｉ"]
    :j => ["j", "J"]
    :z => ["z", "Z"]
    :dotted_z => ["ż", "Ż", "z\u{307}"]
  }

  mark = ["", "\u{301}", "\u{308}", "\u{323}", "\u{328}"][Int(accent)]
  forms.flat_map(form => ["Li{form}{mark}a", unicode.nfc("Li{form}{mark}a")])
}

test "two names read the same exactly when their letters and accents are the same" {
  one = (each(Letter.all), each(Accent.all))
  other = (each(Letter.all), each(Accent.all))
  for first in spellings(one.0, one.1) {
    for second in spellings(other.0, other.1) {
      expect (name_as_read(first) == name_as_read(second)) == (one == other)
    }
  }
}
