// Runs the real main on a simulated machine, for every test that uses the program as a person
// would.
import tasks
import server/scenarios { HostProcess, run_command, start_command }
import ./emulator { Emulator }
import ./main

pub fn with_tool(scene: fn()) { scenarios.run(main.main, autostart: false, scene) }

// The night that most tests use, with its title and its finished painting.
pub const small_night_7 = "--seed 7 --columns 40 --rows 12"
pub const small_title_7 = "One Second of Red, no. 7, 40 by 12\n"
pub const small_painting_7: [u8] = embed "golden/night-7-plain.txt"

pub const piped_hint = "That isn't a command: try Enter, next, keep, dawn or quit.\n"

pub fn piped_lines(arguments: Str, input: Str = "") -> List<Text> {
  run_command(arguments, input: input).stdout.lines().map(line => Text(line))
}

pub fn wait_frames(frames: Int) { _ = tasks.sleep(50ms * frames) }

// Tests act halfway between two frames, so that it's certain which one answers them.
pub fn wait_half_a_frame() { _ = tasks.sleep(25ms) }

// Starts a night without color, on a terminal of 24 rows.
pub fn watch(arguments: Str, columns: Int = 80) -> HostProcess {
  process = start_command("{arguments} --color plain", has_terminal: true)
  process.resize(columns, 24)
  wait_half_a_frame()
  process
}

// Starts a night on two terminals at once, so that their frames can be compared.
pub fn watch_twice(arguments: Str) -> (HostProcess, HostProcess) {
  runs = List.filled_by(2, _ => start_command("{arguments} --color plain", has_terminal: true))
  wait_half_a_frame()
  (runs[0], runs[1])
}

// Waits for the frame that answers it.
pub fn type_line(process: HostProcess, line: Str) {
  process.type_text("{line}\r")
  wait_frames(1)
}

// The lines on a terminal of 80 by 24.
pub fn screen(process: HostProcess) -> List<Text> {
  var terminal = Emulator(80, 24)
  terminal.follow(process)
  terminal.lines()
}

// A night of 12 rows on a terminal, for tests that read its margin.
pub type Session { pub readonly process: HostProcess, columns: Int }

pub fn Session.new(columns: Int, arguments: Str = "--seed 7") -> Session {
  Session { process: watch("{arguments} --rows 12", columns), columns }
}

// Waits for the frame that answers it.
pub fn Session.resize(edit self, columns: Int) {
  @columns = columns
  @process.resize(columns, 24)
  wait_frames(1)
}

// The margin as it was last printed. It has to fit the window, with both clocks whole.
fn Session.margin(self) -> Text {
  output = @process.terminal_output()
  printed = output.split_text("\u{1b}[13H").last() else panic("a split has a part")
  line = printed.lines()[0].trim_suffix("\u{1b}[K")
  expect line.size <= @columns and line[6..].starts_with("m of night")
  expect line[line.size - 13] == '.' and line.ends_with("s of red ")
  line
}

// Until its tenth hour, the night's clock takes 16 columns. The red one takes 14.
pub fn Session.clocks(self) -> Text {
  line = @margin()
  line.first_bytes(16) + line.last_bytes(14)
}

pub fn Session.note(self) -> Text {
  line = @margin()
  line[16..line.size - 14].trim()
}

// Lines that leave the night playing or paused, and the frames to wait around one.
pub table Typed | line: Str {
  enter         | ""
  next          | "next"
  nonsense      | "dusk"
}

pub type Wait = Int where 0 <= it <= 120

// The widths of a picture that fits the usual terminal.
pub type FittingColumns = Int where 40 <= it <= 80

// What ends a night, as it's echoed.
pub table LastLine | typed: Str | exit_code: Int {
  quit             | "quit\n"   | 0
  dawn             | "dawn\n"   | 0
  interrupt        | "^C"       | 130
}
