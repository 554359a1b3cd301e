// Reads the command line, fits the picture to the terminal, and shows the night.
import cli
import io
import sockets
import system
import terminal
import ./display { rows_below_picture }
import ./live
import ./night { Canvas, Columns, Rows, max_columns, max_rows }
import ./picture { Palette }
import ./scene { Scene }
import ./stills

const name = "one-second-of-red"

// A long line can't fill the reader's buffer: no read waits for more than 1,000 bytes and a
// newline.
claim before io.Reader.fill(_, wanted) { wanted <= 1001 }
claim never uses Stdin except [io.stdin, io.Reader.fill]

// Paints a night of red sprites above a distant storm.
data Options {
  seed: Int?,         // which night to paint (default: a new one)
  columns: Columns?,  // the picture's width (default: fit the terminal)
  rows: Rows?,        // the picture's height (default: fit the terminal)
  color: Palette?,    // 24-bit, 256 colors or none (default: what the terminal has)
}

Options is cli.Cli { color as "--color" }

// Returns none if the terminal is too small for a picture.
fn choose_canvas(options: Options) -> Canvas? {
  window = live.window()

  Canvas {
    columns: try (options.columns else Columns.of(min(window.columns, max_columns))),
    rows: try (options.rows else Rows.of(min(window.rows - rows_below_picture, max_rows))),
  }
}

fn detect_palette() -> Palette {
  match terminal.palette(:output) {
    :true_color => :full
    :ansi256 => :basic
    :ansi16 | :no_color | :plain => :plain
  }
}

fn show(scene: Scene, palette: Palette) {
  // A pipe, a file or a dumb terminal can't print one picture over another.
  if terminal.palette(:output) is :plain { return stills.show(scene, palette) }

  // A slow terminal needs a while to take the last picture.
  (_, received) = sockets.until_signal([:int, :term], 5s, () => live.show(scene, palette))
  if received is some(signal) { Signals.exit_with_signal(signal) }
}

fn main() -> u8 {
  options = cli.read<Options>(name) catch e { return cli.report(e) }
  canvas = choose_canvas(options)
    else return cli.report(cli.invalid(name, "the terminal needs at least 40 columns and 15 rows"))
  scene = Scene(options.seed else Random.below(100_000), canvas)
  palette = options.color else detect_palette()
  show(scene, palette) catch e { return io.report(1, "{system.unquoted_line(name)}: {e}") }
  0
}
