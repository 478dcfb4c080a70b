// A font of capitals that are seven squares high.

pub const height = 7

// A character's rows from top to bottom, with a space between them.
pub table glyph(character: Char) -> Str? {
  'A'  => ".###. #...# #...# ##### #...# #...# #...#"
  'B'  => "####. #...# #...# ####. #...# #...# ####."
  'C'  => ".###. #...# #.... #.... #.... #...# .###."
  'D'  => "####. #...# #...# #...# #...# #...# ####."
  'E'  => "##### #.... #.... ####. #.... #.... #####"
  'F'  => "##### #.... #.... ####. #.... #.... #...."
  'G'  => ".###. #...# #.... #.### #...# #...# .####"
  'H'  => "#...# #...# #...# ##### #...# #...# #...#"
  'I'  => "### .#. .#. .#. .#. .#. ###"
  'J'  => "..### ...#. ...#. ...#. ...#. #..#. .##.."
  'K'  => "#...# #..#. #.#.. ##... #.#.. #..#. #...#"
  'L'  => "#.... #.... #.... #.... #.... #.... #####"
  'M'  => "#...# ##.## #.#.# #.#.# #...# #...# #...#"
  'N'  => "#...# ##..# ##..# #.#.# #..## #..## #...#"
  'O'  => ".###. #...# #...# #...# #...# #...# .###."
  'P'  => "####. #...# #...# ####. #.... #.... #...."
  'Q'  => ".###. #...# #...# #...# #.#.# #..#. .##.#"
  'R'  => "####. #...# #...# ####. #.#.. #..#. #...#"
  'S'  => ".#### #.... #.... .###. ....# ....# ####."
  'T'  => "##### ..#.. ..#.. ..#.. ..#.. ..#.. ..#.."
  'U'  => "#...# #...# #...# #...# #...# #...# .###."
  'V'  => "#...# #...# #...# #...# .#.#. .#.#. ..#.."
  'W'  => "#...# #...# #...# #.#.# #.#.# ##.## #...#"
  'X'  => "#...# #...# .#.#. ..#.. .#.#. #...# #...#"
  'Y'  => "#...# #...# .#.#. ..#.. ..#.. ..#.. ..#.."
  'Z'  => "##### ....# ...#. ..#.. .#... #.... #####"
  '0'  => ".###. #...# #..## #.#.# ##..# #...# .###."
  '1'  => ".#. ##. .#. .#. .#. .#. ###"
  '2'  => ".###. #...# ....# ...#. ..#.. .#... #####"
  '3'  => "####. ....# ....# .###. ....# ....# ####."
  '4'  => "...#. ..##. .#.#. #..#. ##### ...#. ...#."
  '5'  => "##### #.... ####. ....# ....# #...# .###."
  '6'  => ".###. #.... #.... ####. #...# #...# .###."
  '7'  => "##### ....# ...#. ..#.. .#... .#... .#..."
  '8'  => ".###. #...# #...# .###. #...# #...# .###."
  '9'  => ".###. #...# #...# .#### ....# ....# .###."
  '!'  => "# # # # # . #"
  '?'  => ".###. #...# ....# ...#. ..#.. ..... ..#.."
  '.'  => ". . . . . . #"
  '\'' => "# # . . . . ."
  '-'  => "... ... ... ### ... ... ..."
  '+'  => "..... ..#.. ..#.. ##### ..#.. ..#.. ....."
  '&'  => ".##.. #..#. #.#.. .#... #.#.# #..#. .##.#"
  '♥'  => ".##.##. ####### ####### ####### .#####. ..###.. ...#..."
  ' '  => ".. .. .. .. .. .. .."
  else => none
}
