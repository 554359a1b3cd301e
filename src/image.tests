import ./night { Canvas }
import ./samples { smallest, usual }
import ./storm { dawn }

// The two lines in an image's band. It fails the test unless they're centered.
pub fn read_caption(pixels: Pixels) -> (Text, Text) {
  rows = pixels.last_items(48).map(row => row.map(pixel => pixel.green > 128))
  (read_line(rows[8..21]), read_line(rows[28..41]))
}

fn read_line(rows: [List<Bool>]) -> Text {
  font =
    Map.of("0123456789 ,.-ORSbcdefghimnorsty".char_list(), each => (lettering.draw("{each}"), each))
  width = rows[0].size

  // A centered line starts on a cell's edge or halfway between two, as its length is odd or even.
  for start in [0, 4] {
    letters = List.filled_by((width - 2 * start) / 8, at => {
      font.get(rows.map(row => copy row[start + 8 * at..start + 8 * at + 8])) else '?'
    })

    line = letters.map(letter => "{letter}").join("")
    if line.contains("?") { continue }
    expect line.trim_start().size == line.trim_end().size
    return line.trim()
  }

  panic("the line can't be read")
}

test "an image has 8 by 16 pixels for a cell, and a band with the title and its moment's clocks" {
  (tick, times) =
    each((0, "0h 00m of night, 0.000s of red"), (dawn, "9h 11m of night, 1.006s of red"))
  pixels = draw(Scene(7, usual), tick)
  expect pixels.size == 384 and pixels.all(row => row.size == 640)
  expect read_caption(pixels) == ("One Second of Red, no. 7, 80 by 21", times)
}

test "the title is the one for a window as wide as the picture, even if that fills it" {
  (seed, title) = each(
    (1_234_567, "One Second of Red, no. 1234567, 40 by 12"),
    (12_345_678, "no. 12345678, 40 by 12"),
    (Int.min_value(), "no. -9223372036854775808, 40 by 12"),
  )

  expect read_caption(band(Scene(seed, smallest), dawn)).0 == title
}

test "any night's caption can be lettered, and has its seed and size" (
  seed: Int,
  canvas: Canvas,
  tick: Tick,
) {
  set_time_limit(120s)
  scene = Scene(seed, canvas)
  (title, times) = read_caption(band(scene, tick))
  expect title.ends_with("no. {seed}, {canvas.columns} by {canvas.rows}")
  expect times == "{scene.clocks.night_text(tick)}, {scene.clocks.red_text(scene.night, tick)}"
}
