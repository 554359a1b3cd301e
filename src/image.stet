// One moment of a night as an image: the whole picture in watercolor, over a captioned band.
import ./lettering
import ./margin
import ./picture { Color }
import ./png { Pixels }
import ./scene { Scene }
import ./storm { Tick }
import ./watercolor

const band_height = 48
const title_top = 8
const times_top = 28

const band_color = Color { red: 0x07, green: 0x06, blue: 0x0e }  // as dark as the hills above it
const ink = Color { red: 0xe8, green: 0xd8, blue: 0xdc }

// The bytes of a PNG file.
pub fn encode(scene: Scene, tick: Tick) -> List<u8> { png.encode(draw(scene, tick)) }

fn draw(scene: Scene, tick: Tick) -> Pixels {
  watercolor.paint(scene.picture(tick)) + band(scene, tick)
}

fn band(scene: Scene, tick: Tick) -> Pixels {
  columns = scene.night.canvas.columns
  var pixels = List.filled(band_height, List.filled(columns * watercolor.cell_width, band_color))
  write_centered(edit pixels, margin.title(scene, columns), title_top)
  write_centered(edit pixels, margin.times(scene, tick), times_top)
  pixels
}

fn write_centered(edit pixels: Pixels, text: Str, top: Int) {
  for y, marks in lettering.draw(text) {
    edit row = pixels[top + y]
    left = (row.size - marks.size) / 2
    for x, is_inked in marks {
      if is_inked { row[left + x] = ink }
    }
  }
}
