// Nights for tests to look at, and the lines that a pipe prints for them.
import ./basic
import ./night { Canvas }
import ./picture { Palette, Picture }
import ./scene { Scene }

// The picture's size where there's no terminal, and the least that it can be.
pub const usual = Canvas { columns: 80, rows: 21 }
pub const smallest = Canvas { columns: 40, rows: 12 }

// Larger pictures take too long, and only have more of the same colors.
pub data SmallCanvas { columns: Int, rows: Int } where 40 <= columns <= 100, 12 <= rows <= 30

pub fn scene_of(seed: Int, size: SmallCanvas) -> Scene {
  Scene(seed, Canvas { columns: size.columns, rows: size.rows })
}

pub fn printed(exact: Picture, palette: Palette) -> List<Text> {
  still = if palette is :basic { basic.round(exact) } else { exact }
  still.map(row => picture.line(row, palette))
}
