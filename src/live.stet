// Plays the night on a terminal, and reads typed lines between its frames.
import io
import tasks
import ./album { Album }
import ./animation { Animation }
import ./display { Display, Window }
import ./ending { Ending }
import ./input { Input, Line }
import ./margin
import ./notes { Hint }
import ./picture { Palette }
import ./playhead { Playhead, Speed }
import ./scene { Scene }
import ./storm { ticks_per_second }

const frame_time = 1s / ticks_per_second

// More than a key that's held down can type, and yet endless input can't hold up the night.
const lines_per_frame = 10

// The terminal's size, or the usual one if it has none.
pub fn window() -> Window {
  if Terminal.size(:output) is :ok(columns, rows) and columns > 0 and rows > 0 {
    Window { columns, rows }
  } else {
    Window { columns: 80, rows: 24 }
  }
}

// A night that's on the terminal.
type Player {
  scene: read Scene,
  head: Playhead,
  animation: Animation,
  display: Display,
  typing: Input?,  // none once the input has ended
  hint: Hint? = none,
}

pub fn show(scene: Scene, palette: Palette, speed: Speed, edit album: Album) -> Ending {
  var player = Player {
    scene,
    head: Playhead(speed),
    animation: Animation(scene, palette, speed),
    display: Display(scene.night.canvas.columns, scene.night.canvas.rows, window()),
    typing: Input(),
  }

  // Ctrl-C cancels any write that's under way.
  ending = player.play(edit album) catch io.Error { reason: :canceled, .. } { Ending.interrupted }
  words = if ending is :finished {
    margin.caption(scene, window().columns)
  } else {
    [player.clocks([])]
  }

  last = player.display.sign_off(player.animation.steady, words)
  ending.close(scene, () => as_cleanup(() => io.write_stdout(last)))
  ending
}

fn Player.play(edit self, edit album: Album) -> Ending {
  io.write_stdout(@display.make_room())
  loop {
    // This counts from now, so a slow terminal slows the night, which never rushes to catch up.
    frame_end = Clock.monotonic() + frame_time
    @print_frame()
    if @animation.is_finished { return :finished }

    for _ in 0..lines_per_frame {
      line = @read_until(frame_end) else break
      if not @obey(line, edit album) { return :quit(@head.tick) }
    }

    if tasks.sleep(max(frame_end - Clock.monotonic(), 0s)) is not :woke { return :interrupted }
    @head.advance()
  }
}

fn Player.print_frame(edit self) {
  @animation.follow(@scene, @head.tick)
  clocks = @clocks(notes.choices(@head, @hint))
  io.write_stdout(@display.frame(@animation.steady, clocks, window()))
  if @hint.take() is some(hint) { @hint = hint.after_frame() }
}

fn Player.clocks(self, choices: [Text]) -> Text {
  margin.clocks(@scene, @head.tick, choices, min(@scene.night.canvas.columns, window().columns))
}

// Returns none if no line has ended by the deadline, however much of one has come.
fn Player.read_until(edit self, deadline: MonotonicTime) -> Line? {
  edit typing = @typing else return none

  // Even after a slow frame there's a moment to look, or typing would never be noticed.
  patience = max(deadline - Clock.monotonic(), 1ms)
  tasks.limit_waits(patience, () => typing.read_line()) catch io.Error {
    reason: :busy | :canceled,
    ..,
  } {
    return none
  }
}

// Returns false if it's time to leave.
fn Player.obey(edit self, line: Line, edit album: Album) -> Bool {
  // Each line is cleared as soon as it comes, or the next one's echo would scroll the picture.
  if line is not :end_of_input { io.write_stdout(@display.mend_echo()) }

  match line {
    :command(:keep) => {
      kept = album.keep(@scene, @head.tick)
      @hint = Hint(if kept is some(name) { :kept(name) } else { :not_kept })
    }
    :command(command) => {
      @hint = none
      return @head.obey(command, @scene.night)
    }
    :not_a_command => @hint = Hint(:puzzled)
    :end_of_input => {
      @typing = none
      @head.play_on()  // Nobody is left to end a pause.
    }
  }

  true
}
