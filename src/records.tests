import unicode

fn every_char() -> List<Char> {
  List.filled_by(0x2_0000, code => code).filter_map(code => Char.of(u32(code)))
}

test "any punctuation mark or symbol in a name is a space" {
  // Unicode files these two apostrophes under letters.
  for c in every_char().filter(c => unicode.is_punctuation_or_symbol(c)) + ['ʼ', 'ʻ'] {
    written = "{c}Pat O{c}Neil {c}{c} Jr{c}"
    expect (c, Name(written).key) == (c, Name("Pat O Neil Jr").key)
    expect Name(written).written == written
    expect (c, Name("{c}").key) == (c, "")
  }
}

test "a name is the same in either case, in any script, however its accents are typed" {
  for c in every_char().filter(c => unicode.is_letter(c)) {
    name = "a{c}b"
    simple: List<Text> = ["a{unicode.upper_char(c)}b", "a{unicode.lower_char(c)}b"]
    for other in [unicode.upper(name), unicode.lower(name), unicode.nfd(name)] + simple {
      expect (name, other, Name(other).key) == (name, other, Name(name).key)
    }
  }
}

test "İ, I, ı and i are one letter, with or without an accent" {
  letter = each("İ", "I", "ı", "I\u{307}", "i\u{307}")
  expect Name("{letter}zm{letter}r").key == Name("izmir").key
  expect Name("Al{letter}\u{302}").key == Name("Alî").key
}

test "where a name is divided still counts, and so do its accents" {
  (one, other) = each(
    ("P-10-2", "P-1-02"),
    ("P-100", "P100"),
    ("Café", "Cafe"),
    ("Işık", "Isik"),
    ("Alî", "Ali"),
    ("Żak", "Zak"),
    ("Cafe\u{301}", "Cafe"),
    ("कील", "कुल"),
  )
  expect Name(one).key != Name(other).key
}
