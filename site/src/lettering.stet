// Spells a name in cleats.
import unicode
import ./font
import ./tread { Tread, columns, rows }

// These columns stay blank, so that one copy of a name doesn't run into the next.
const least_gap = 4
const room = columns - least_gap
const top_row = (rows - font.height) / 2

// `left_out` has the characters that the font lacks, or that there was no room for.
pub data Lettering { tread: Tread, left_out: Text }

// One column of a letter, from top to bottom.
type Stripe = List<Bool>

pub fn spell(name: Str) -> Lettering {
  var stripes = List<Stripe>(), left_out = "", is_full = false
  for character in plain_capitals(name) {
    glyph = font.glyph(character) else {
      left_out.push_char(character)
      continue
    }

    var letter = stripes_of(glyph)
    if not stripes.is_empty() { letter.insert(0, List.filled(font.height, false)) }
    is_full = is_full or stripes.size + letter.size > room
    if is_full { left_out.push_char(character) } else { stripes.append(letter) }
  }

  Lettering { tread: centered(stripes), left_out }
}

// Accents are dropped, and so is the mark that a phone puts after its heart.
fn plain_capitals(name: Str) -> List<Char> {
  var capitals = List<Char>()
  for character in unicode.nfd(name.trim()).upper_ascii().chars {
    match character {
      '\u{300}'..='\u{36f}' | '\u{fe0f}' => continue
      '❤' => capitals.push('♥')
      '’' => capitals.push('\'')
      else => capitals.push(character)
    }
  }

  capitals
}

fn stripes_of(glyph: Str) -> List<Stripe> {
  lines = glyph.split(' ').list()
  List.filled_by(lines[0].size, x => lines.map(line => line[x] == '#'))
}

// A short name is set twice as wide, which reads better from far above.
fn centered(stripes: [Stripe]) -> Tread {
  scale = if stripes.size * 2 <= room { 2 } else { 1 }
  left = (columns - stripes.size * scale) / 2
  var tread = Tread.blank()
  for x in 0..stripes.size * scale {
    for y, is_cleat in stripes[x / scale] { tread.set(left + x, top_row + y, is_cleat) }
  }

  tread
}
