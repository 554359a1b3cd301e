// The letters that an image's caption needs, drawn in pixels.

// Each letter takes a cell's width, whose last pixel is the gap before the next.
const letter_width = 8
pub const height = 13

type Sheet { letters: Text, rows: List<Text> }

const sheets: List<Sheet> = [
  Sheet {
    letters: "0123456789-",
    rows: [
      "..###.. ...#... .#####. .#####. .....#. ####### ..####. ####### .#####. .#####. .......",
      ".#...#. ..##... #.....# #.....# ....##. #...... .#..... ......# #.....# #.....# .......",
      "#.....# .#.#... ......# ......# ...#.#. #...... #...... .....#. #.....# #.....# .......",
      "#.....# ...#... ......# ......# ..#..#. #...... #...... .....#. #.....# #.....# .......",
      "#.....# ...#... .....#. ..####. .#...#. ######. ######. ....#.. .#####. #.....# .......",
      "#.....# ...#... ...##.. ......# #....#. ......# #.....# ....#.. #.....# .###### .#####.",
      "#.....# ...#... ..#.... ......# ####### ......# #.....# ...#... #.....# ......# .......",
      "#.....# ...#... .#..... ......# .....#. ......# #.....# ...#... #.....# ......# .......",
      ".#...#. ...#... #...... #.....# .....#. #.....# #.....# ..#.... #.....# .....#. .......",
      "..###.. .#####. ####### .#####. .....#. .#####. .#####. ..#.... .#####. .####.. .......",
      "....... ....... ....... ....... ....... ....... ....... ....... ....... ....... .......",
      "....... ....... ....... ....... ....... ....... ....... ....... ....... ....... .......",
      "....... ....... ....... ....... ....... ....... ....... ....... ....... ....... .......",
    ],
  },
  Sheet {
    letters: "ORSbcdefghi",
    rows: [
      ".#####. ######. .#####. #...... ....... ......# ....... ...###. ....... #...... ...#...",
      "#.....# #.....# #.....# #...... ....... ......# ....... ..#...# ....... #...... .......",
      "#.....# #.....# #...... #...... ....... ......# ....... ..#.... ....... #...... .......",
      "#.....# #.....# #...... #.####. .#####. .####.# .#####. ######. .####.# #.####. .###...",
      "#.....# ######. .###... ##....# #.....# #....## #.....# ..#.... #....## ##....# ...#...",
      "#.....# #..#... ....##. #.....# #...... #.....# #.....# ..#.... #.....# #.....# ...#...",
      "#.....# #...#.. ......# #.....# #...... #.....# ####### ..#.... #.....# #.....# ...#...",
      "#.....# #....#. ......# #.....# #...... #.....# #...... ..#.... #.....# #.....# ...#...",
      "#.....# #.....# #.....# ##....# #.....# #....## #.....# ..#.... #....## #.....# ...#...",
      ".#####. #.....# .#####. #.####. .#####. .####.# .#####. ..#.... .####.# #.....# .#####.",
      "....... ....... ....... ....... ....... ....... ....... ....... ......# ....... .......",
      "....... ....... ....... ....... ....... ....... ....... ....... #.....# ....... .......",
      "....... ....... ....... ....... ....... ....... ....... ....... .#####. ....... .......",
    ],
  },
  Sheet {
    letters: "mnorsty,. ",
    rows: [
      "....... ....... ....... ....... ....... ....... ....... ....... ....... .......",
      "....... ....... ....... ....... ....... ..#.... ....... ....... ....... .......",
      "....... ....... ....... ....... ....... ..#.... ....... ....... ....... .......",
      "###.##. #.####. .#####. .#.###. .#####. ######. #.....# ....... ....... .......",
      "#..#..# ##....# #.....# .##...# #.....# ..#.... #.....# ....... ....... .......",
      "#..#..# #.....# #.....# .#..... #...... ..#.... .#...#. ....... ....... .......",
      "#..#..# #.....# #.....# .#..... .#####. ..#.... .#...#. ....... ....... .......",
      "#..#..# #.....# #.....# .#..... ......# ..#.... ..#.#.. ....... ....... .......",
      "#..#..# #.....# #.....# .#..... #.....# ..#...# ..#.#.. ..##... ..##... .......",
      "#..#..# #.....# .#####. .#..... .#####. ...###. ...#... ..##... ..##... .......",
      "....... ....... ....... ....... ....... ....... ...#... ...#... ....... .......",
      "....... ....... ....... ....... ....... ....... ..#.... ..#.... ....... .......",
      "....... ....... ....... ....... ....... ....... ##..... ....... ....... .......",
    ],
  },
]

// Returns rows of pixels, which are true where there's ink.
pub fn draw(text: Str) -> List<List<Bool>> {
  List.filled_by(height, y => text.bytes.flat_map(letter => letter_row(letter, y)))
}

fn letter_row(letter: u8, y: Int) -> List<Bool> {
  for sheet in sheets {
    left = letter_width * (sheet.letters.find(letter) else continue)
    return sheet.rows[y].bytes[left..left + letter_width - 1].map(mark => mark == '#') + [false]
  }

  panic("a caption has only the letters that are drawn here")
}

test "no two letters look alike" {
  letters = sheets.flat_map(sheet => sheet.letters.char_list())
  expect Set.of(letters.map(letter => draw("{letter}"))).size == letters.size
}
