// Reads the command line, fits the picture to the terminal, shows the night, and saves it.
import cli
import io
import terminal
import ./album { Album, check_free }
import ./display { rows_below_picture }
import ./ending { Ending }
import ./errors { program_name, report }
import ./image
import ./input
import ./interrupt { until_interrupted }
import ./live
import ./night { Canvas, Columns, Rows, max_columns, max_rows }
import ./picture { Palette }
import ./playhead { Speed }
import ./scene { Scene }
import ./stills
import ./storm { Tick }

// A long line can't fill the reader's buffer: no read waits for more than 1,000 bytes and a
// newline.
claim before io.Reader.fill(_, wanted) { wanted <= 1001 }
claim never uses Stdin except [io.stdin, io.Reader.fill]

// No file is replaced, changed or left half written. The only write is one that adds a whole file
// under a free name, and no file's contents are read.
claim never uses files except [io.save_new, io.exists, io.stat, io.stdin, io.Reader.fill]

// Nothing is written without `keep` or `--save`.
claim never uses io.save_new except [Album.keep, save]
claim before Album.keep(_, _, _) { last input.Input.read_line returned :command(:keep) }

claim before save(_, _, _) {
  any cli.read<Options>(_, _, _, _, _) returned options { options.save is not none }
}

// Paints a night of red sprites above a distant storm.
data Options {
  seed: Int?,         // which night to paint (default: a new one)
  columns: Columns?,  // the picture's width (default: fit the terminal)
  rows: Rows?,        // the picture's height (default: fit the terminal)
  color: Palette?,    // 24-bit, 256 colors or none (default: what the terminal has)
  speed: Speed = 1,   // on a terminal, play the night N times as fast
  save: cli.File?,    // write the last picture to this new file, as a PNG
}

Options is cli.Cli {
  color as "--color", speed as "--speed N", save as "--save FILE"
}

// Returns none if the terminal is too small for a picture.
fn choose_canvas(options: Options) -> Canvas? {
  window = live.window()

  Canvas {
    columns: try (options.columns else Columns.of(min(window.columns, max_columns))),
    rows: try (options.rows else Rows.of(min(window.rows - rows_below_picture, max_rows))),
  }
}

fn detect_palette() -> Palette {
  match terminal.palette(:output) {
    :true_color => :full
    :ansi256 => :basic
    :ansi16 | :no_color | :plain => :plain
  }
}

fn show(scene: Scene, palette: Palette, speed: Speed, edit album: Album) -> Ending {
  // A pipe, a file or a dumb terminal can't print one picture over another.
  if terminal.palette(:output) is :plain { return stills.show(scene, palette, edit album) }

  // Ctrl-C counts even while the last picture is being printed.
  until_interrupted(() => live.show(scene, palette, speed, edit album)) else :interrupted
}

fn save(scene: Scene, tick: Tick, path: Path) {
  _ = Stdout.flush()  // The last picture needn't wait for a large image.
  bytes = image.encode(scene, tick)
  _ = until_interrupted(() => io.save_new(path, bytes))
}

fn main() -> u8 {
  options = cli.read<Options>(program_name) catch e { return cli.report(e) }
  canvas = choose_canvas(options) else return cli.report(
    cli.invalid(program_name, "the terminal needs at least 40 columns and 15 rows")
  )
  if options.save is some(file) {
    check_free(file) catch e { return report(2, e) }
  }

  scene = Scene(options.seed else Random.below(100_000), canvas)
  palette = options.color else detect_palette()
  var album = Album()
  ending = show(scene, palette, options.speed, edit album) catch e {
    album.report_failures()
    return report(1, e)
  }

  album.report_failures()  // On a terminal, they would have landed in the picture.
  if options.save is some(file) and ending.moment_to_save() is some(tick) {
    save(scene, tick, file.path()) catch e { return report(1, e) }
  }

  album.exit_code
}
