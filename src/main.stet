// Reads the command line, fits the picture to the terminal, and shows the night.
import cli
import io
import terminal
import ./display { rows_below_picture }
import ./night { Canvas, Columns, Rows, max_columns, max_rows }
import ./picture { Palette }
import ./scene { Scene }
import ./stills

const name = "one-second-of-red"

// Paints a night of red sprites above a distant storm.
data Options {
  seed: Int?,         // which night to paint (default: a new one)
  columns: Columns?,  // the picture's width (default: fit the terminal)
  rows: Rows?,        // the picture's height (default: fit the terminal)
  color: Palette?,    // 24-bit, 256 colors or none (default: what the terminal has)
}

Options is cli.Cli { color as "--color" }

// Returns none if the terminal is too small for a picture.
fn choose_canvas(options: Options) -> Canvas? {
  (width, height) = if Terminal.size(:output) is :ok(columns, rows) and columns > 0 and rows > 0 {
    (columns, rows)
  } else {
    (80, 24)
  }

  Canvas {
    columns: try (options.columns else Columns.of(min(width, max_columns))),
    rows: try (options.rows else Rows.of(min(height - rows_below_picture, max_rows))),
  }
}

fn detect_palette() -> Palette {
  match terminal.palette(:output) {
    :true_color => :full
    :ansi256 => :basic
    :ansi16 | :no_color | :plain => :plain
  }
}

fn main() -> u8 {
  options = cli.read<Options>(name) catch e { return cli.report(e) }
  canvas = choose_canvas(options)
    else return cli.report(cli.invalid(name, "the terminal needs at least 40 columns and 15 rows"))
  scene = Scene(options.seed else Random.below(100_000), canvas)
  palette = options.color else detect_palette()
  stills.show(scene, palette) catch e { return io.report(1, "{name}: {e}") }
  0
}
