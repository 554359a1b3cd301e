// These tests look at what's printed directly below each sprite, in every color setting.
import ./picture { Color, Palette, Picture }
import ./playhead
import ./samples { SmallCanvas, printed, scene_of }
import ./scene { Scene }
import ./viewer { brightness }

// One column of the cloud's band, as a picture that's one cell wide.
fn below(scene: Scene, column: Int, tick: Tick) -> Picture {
  scene.picture(tick)[scene.night.canvas.sky_rows()..].map(row => copy row[column..column + 1])
}

fn colors(cells: Picture, palette: Palette) -> List<Color> {
  printed(cells, palette).flat_map(line => {
    seen = viewer.read_line(line)[0]
    [seen.front, seen.back]
  })
}

// How much ink each cell has without color, where a blank line is a space.
fn inks(cells: Picture) -> List<Int> {
  printed(cells, :plain).map(line => brightness(viewer.read_line(line.pad_end(1))[0].front))
}

fn greatest_gain(before: [Int], after: [Int]) -> Int {
  List.filled_by(before.size, at => after[at] - before[at]).max() else panic("the band has rows")
}

fn expect_glowing_cloud_below_sprites(scene: Scene) {
  for sprite in scene.night.sprites {
    column = sprite.form.heart.x / 2
    striking = below(scene, column, sprite.stroke.tick)
    opening = below(scene, column, sprite.opens())
    fullest = below(scene, column, playhead.next_bloom(scene.night, sprite.opens()))
    closing = below(scene, column, sprite.opens() + breath_ticks)
    for cells in [striking, opening, fullest, closing] {
      expect inks(cells).any(ink => ink > 0)
      expect colors(cells, :basic).any(viewer.is_blue_or_violet)
      expect colors(cells, :full).any(color => color.blue > color.red and color.blue >= 60)
    }

    expect greatest_gain(inks(striking), inks(opening)) > 0
    for palette in [Palette.full, :basic] {
      before = colors(striking, palette).map(brightness)
      expect greatest_gain(before, colors(opening, palette).map(brightness)) >= 5000
    }
  }
}

test "a stroke that falls in a gap between the billows still has cloud to glow in" {
  (seed, columns, rows) = each((172, 80, 21), (1678, 81, 13))
  expect_glowing_cloud_below_sprites(scene_of(seed, SmallCanvas { columns, rows }))
}

test "while any sprite is open there's cloud below it, which glows as it opens" (
  seed: Int,
  size: SmallCanvas,
) {
  set_time_limit(120s)
  expect_glowing_cloud_below_sprites(scene_of(seed, size))
}
