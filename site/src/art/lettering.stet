// A sampler's alphabet, in cross stitch.
import ../rules/vector { Vector, xy }
import ./dye { Dye }
import ./embroidery { Embroidery, Stitch }

// Each word is one row of a letter, from the top down.
table chart(letter: u8) -> Str {
  'A'  => ".###. #...# #...# ##### #...# #...# #...#"
  'B'  => "####. #...# #...# ####. #...# #...# ####."
  'C'  => ".###. #...# #.... #.... #.... #...# .###."
  'D'  => "####. #...# #...# #...# #...# #...# ####."
  'E'  => "##### #.... #.... ####. #.... #.... #####"
  'F'  => "##### #.... #.... ####. #.... #.... #...."
  'G'  => ".###. #...# #.... #.### #...# #...# .###."
  'H'  => "#...# #...# #...# ##### #...# #...# #...#"
  'I'  => "### .#. .#. .#. .#. .#. ###"
  'J'  => "..### ...#. ...#. ...#. ...#. #..#. .##.."
  'K'  => "#...# #..#. #.#.. ##... #.#.. #..#. #...#"
  'L'  => "#.... #.... #.... #.... #.... #.... #####"
  'M'  => "#...# ##.## #.#.# #.#.# #...# #...# #...#"
  'N'  => "#...# ##..# ##..# #.#.# #..## #..## #...#"
  'O'  => ".###. #...# #...# #...# #...# #...# .###."
  'P'  => "####. #...# #...# ####. #.... #.... #...."
  'Q'  => ".###. #...# #...# #...# #.#.# #..#. .##.#"
  'R'  => "####. #...# #...# ####. #.#.. #..#. #...#"
  'S'  => ".#### #.... #.... .###. ....# ....# ####."
  'T'  => "##### ..#.. ..#.. ..#.. ..#.. ..#.. ..#.."
  'U'  => "#...# #...# #...# #...# #...# #...# .###."
  'V'  => "#...# #...# #...# #...# .#.#. .#.#. ..#.."
  'W'  => "#...# #...# #...# #.#.# #.#.# ##.## #...#"
  'X'  => "#...# #...# .#.#. ..#.. .#.#. #...# #...#"
  'Y'  => "#...# #...# .#.#. ..#.. ..#.. ..#.. ..#.."
  'Z'  => "##### ....# ...#. ..#.. .#... #.... #####"
  '0'  => ".##. #..# #..# #..# #..# #..# .##."
  '1'  => ".#. ##. .#. .#. .#. .#. ###"
  '2'  => ".##. #..# ...# ..#. .#.. #... ####"
  '3'  => "###. ...# ...# .##. ...# ...# ###."
  '4'  => "#..# #..# #..# #### ...# ...# ...#"
  '5'  => "#### #... ###. ...# ...# #..# .##."
  '6'  => ".##. #... #... ###. #..# #..# .##."
  '7'  => "#### ...# ...# ..#. .#.. .#.. .#.."
  '8'  => ".##. #..# #..# .##. #..# #..# .##."
  '9'  => ".##. #..# #..# .### ...# ...# .##."
  '.'  => ". . . . . . #"
  ','  => ".. .. .. .. .. .. .# #."
  '/'  => "..# ..# .#. .#. .#. #.. #.."
  ' '  => ".."
  else => panic("the alphabet has no such letter")
}

// The column and row of every cross in a line of text, and the line's width in columns.
fn crosses(text: Str) -> (List<(Int, Int)>, Int) {
  var found = List<(Int, Int)>(), left = 0
  for letter in text.upper_ascii().bytes {
    rows = chart(letter).words().list()
    for row, squares in rows {
      for column, square in squares.bytes {
        if square == '#' { found.push((left + column, row)) }
      }
    }

    left += rows[0].size + 1
  }

  (found, left - 1)
}

// Stitches one line, centered under `top`. Each cross is `size` wide, and a letter is seven high.
pub fn write(edit work: Embroidery, dye: Dye, text: Str, top: Vector, size: F64) {
  (cells, columns) = crosses(text)
  arm = size * 0.34
  for slant in [arm, -arm] {
    work.sew(dye, 1.8, cells.map(((column, row)) => {
      center = top + xy(F64(column) - F64(columns - 1) / 2.0, F64(row) + 0.5) * size
      Stitch { from: center - xy(arm, slant), to: center + xy(arm, slant) }
    }))
  }
}

expect crosses(". .") == ([(0, 6), (5, 6)], 6)
expect crosses("Ll").0.size == 22
