// A terminal that the program runs on. Like a real one, it echoes what's typed, wraps long lines,
// and scrolls when the cursor passes its last row.
import extra/tui
import server/scenarios { HostProcess }

pub type Emulator { pane: tui.Pane, seen: Size = 0 }

pub fn Emulator.new(columns: Int, rows: Int) -> Emulator {
  Emulator { pane: tui.Pane.new(columns, rows, 0) }
}

pub fn Emulator.show(edit self, text: [u8]) { _ = @pane.push(text.replace("\n", "\r\n")) }

// Shows what the process has printed since the last time.
pub fn Emulator.follow(edit self, process: HostProcess) {
  output = process.terminal_output()
  @show(output[@seen..])
  @seen = output.size
}

pub fn Emulator.type_text(edit self, process: HostProcess, text: Str) {
  @follow(process)
  @show(text)
  process.type_text(text.replace("\n", "\r"))
}

pub fn Emulator.lines_scrolled(self) -> Int { @pane.lines_scrolled }

// One for each row, without trailing spaces.
pub fn Emulator.lines(self) -> List<Text> {
  var lines = @pane.frame(0).text().lines().map(line => Text(line.trim_end()))
  lines.grow_to(@pane.rows, "")
  lines
}
