import ./tread { picture }

test "a short name is centered, and twice as wide" {
  expect picture(spell("Li").tread, 22, 42) == [
    "....................",
    ".##..........######.",
    ".##............##...",
    ".##............##...",
    ".##............##...",
    ".##............##...",
    ".##............##...",
    ".##########..######.",
    "....................",
  ]
}

expect spell("  Zoë ") == spell("ZOE")
expect spell("I❤️U") == spell("I♥U")
expect spell("").tread == Tread.blank()
expect spell("Alexandrea").left_out == ""
expect spell("Perseverance").left_out == "CE"
expect spell("A火B") == Lettering { tread: spell("AB").tread, left_out: "火" }

test "a narrow letter doesn't slip in after one that had no room" {
  expect spell("MMMMMMMMMIM!").left_out == "M!"
}

test "any name leaves a gap between its copies" (name: Text) {
  tread = spell(name).tread
  for column in [0, 1, 62, 63] {
    for row in 0..rows { expect not tread.has_cleat(column, row) }
  }
}

test "every glyph is a rectangle, and no two are alike" {
  var seen = Set<Text>()
  for character in "ABCDEFGHIJKLMNOPQRSTUVWXYZ0123456789!?.'-+&♥ ".chars {
    glyph = font.glyph(character) else panic("a glyph is missing")
    lines = glyph.split(' ').list()
    expect lines.size == 7 and lines.all(line => line.size == lines[0].size)
    expect not seen.has(glyph)
    seen.add(glyph)
  }
}
