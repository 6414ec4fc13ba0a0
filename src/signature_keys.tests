test "a signature is compared as it's shown" {
  expect of("Bo", "Sea Lark") == of("Bo, aboard Sea Lark", "")
  expect of("Bo", "Sea Lark") == of("Bo aboard Sea Lark", " ")
  expect of("Bo", "Sea Lark") != of("Bo Sea Lark", "")
}

test "case, accents, spaces and punctuation make no difference, in any alphabet" {
  (first, second) = each(
    ("Søren Groß", "SOREN GROSS"),
    ("Zoé", "Zoe\u{301}"),
    ("O’Neil & Co.", "«o'neil» + co"),
    ("Bo", "B\u{200b}o\u{a0}\u{3164}\u{2800}\u{fe0f}\n"),
    ("Bo", "Ｂｏ"),
    ("Пётр", "П Е Т Р"),
    ("Ἀθηνᾶς", "ΑΘΗΝΑΣ"),
    ("مُحَمَّد", "محمد"),
    ("山田・太郎", "山田\u{3000}太郎"),
  )

  expect of(first, "") == of(second, "")
}

test "no combining accent makes a difference" {
  for code in 0x300..=0x36f {
    // U+0345 is a Greek iota, written small.
    if code == 0x345 { continue }
    expect of("B{Char.of(code) else panic("that's a character")}o", "") == of("Bo", "")
  }
}

test "different names stay different, in any alphabet" {
  (first, second) = each(
    ("Иван", "Пётр"),
    ("राम", "रीमा"),
    ("カト", "ガト"),
    ("山田", "田中"),
    ("김민수", "김민서"),
    ("Bo 2", "Bo ٣"),
    ("⛵", "🐬"),
  )

  expect of(first, "") != of(second, "")
}

// README.md gives this limit.
expect of("Bo", "") != of("B\u{43e}", "") and of("Bo", "") != of("B0", "")
