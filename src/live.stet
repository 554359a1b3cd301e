// Plays the night on a terminal, and reads typed lines between its frames.
import io
import tasks
import ./album { Album }
import ./animation { Animation }
import ./display { Display, Window }
import ./ending { Ending }
import ./input { Input, Line }
import ./margin
import ./picture { Palette }
import ./playhead { Playhead, Speed }
import ./scene { Scene }
import ./storm { dawn, ticks_per_second }

const frame_time = 1s / ticks_per_second

// More than a key that's held down can type, and yet endless input can't hold up the night.
const lines_per_frame = 10

const hint_frames = 5 * ticks_per_second  // Frames go on during a pause, and ticks don't.
const opening_note_frames = 15 * ticks_per_second

// What the margin says for a while, in answer to the last line.
type Hint = puzzled | kept(Text) | not_kept

// The terminal's size, or the usual one if it has none.
pub fn window() -> Window {
  if Terminal.size(:output) is :ok(columns, rows) and columns > 0 and rows > 0 {
    Window { columns, rows }
  } else {
    Window { columns: 80, rows: 24 }
  }
}

pub fn show(scene: Scene, palette: Palette, speed: Speed, edit album: Album) -> Ending {
  var head = Playhead(speed), animation = Animation(scene, palette, speed)
  var display = Display(scene.night.canvas.columns, scene.night.canvas.rows, window())
  ending: Ending = play(scene, edit head, edit animation, edit display, edit album) catch e {
    if e.reason is not :canceled { fail e }
    :interrupted
  }

  words = if ending is :finished {
    margin.caption(scene, window().columns)
  } else {
    [margin.clocks(scene, head.tick, [], margin_width(scene))]
  }

  ending.close(scene, () => as_cleanup(() => {
    io.write_stdout(display.sign_off(animation.steady, words))
  }))

  ending
}

// If Ctrl-C cancels a write, this fails with `:canceled`.
fn play(
  scene: Scene,
  edit head: Playhead,
  edit animation: Animation,
  edit display: Display,
  edit album: Album,
) -> Ending {
  var typing = Input(), has_input = true, hint: Hint? = none, hint_frames_left = 0
  io.write_stdout(display.make_room())
  loop {
    // This counts from now, so a slow terminal slows the night, which never rushes to catch up.
    frame_end = Clock.monotonic() + frame_time
    animation.follow(scene, head.tick)
    if hint_frames_left > 0 { hint_frames_left -= 1 } else { hint = none }
    clocks = margin.clocks(scene, head.tick, notes(head, hint), margin_width(scene))
    io.write_stdout(display.frame(animation.steady, clocks, window()))
    if animation.is_finished { return :finished }

    // Each line is cleared as soon as it comes, or the next one's echo would scroll the picture.
    for _ in 0..lines_per_frame {
      match if has_input { read_until(edit typing, frame_end) } else { none } {
        some(:command(:keep)) => {
          io.write_stdout(display.mend_echo())
          hint = if album.keep(scene, head.tick) is some(name) { :kept(name) } else { :not_kept }
          hint_frames_left = hint_frames
        }
        some(:command(command)) => {
          io.write_stdout(display.mend_echo())
          hint_frames_left = 0
          if not head.obey(command, scene.night) { return :quit(head.tick) }
        }
        some(:not_a_command) => {
          io.write_stdout(display.mend_echo())
          hint = :puzzled
          hint_frames_left = hint_frames
        }
        some(:end_of_input) => {
          has_input = false
          head.play_on()  // Nobody is left to end a pause.
        }
        none => break
      }
    }

    if tasks.sleep(max(frame_end - Clock.monotonic(), 0s)) is not :woke { return :interrupted }
    head.advance()
  }
}

fn margin_width(scene: Scene) -> Int { min(scene.night.canvas.columns, window().columns) }

// What the margin might say, longest first. The shortest of each fits the narrowest picture.
fn notes(head: Playhead, hint: Hint?) -> List<Text> {
  match hint {
    some(:puzzled) => return [playhead.commands_hint, "n, d, q?", "n,d,q?"]
    some(:kept(name)) => return ["kept {name}", "kept"]
    some(:not_kept) => return ["not kept", "failed"]
    none => {}
  }

  if head.is_paused() {
    return ["paused: Enter, next, keep, dawn or quit", "paused: Enter goes on", "paused"]
  }

  if head.frames_played >= opening_note_frames or head.tick == dawn { return [] }
  ["Enter pauses; or type next, keep, dawn or quit", "Enter pauses; q quits", "q quits"]
}

// Returns none if no line has ended by the deadline, however much of one has come.
fn read_until(edit typing: Input, deadline: MonotonicTime) -> Line? {
  // Even after a slow frame there's a moment to look, or typing would never be noticed.
  patience = max(deadline - Clock.monotonic(), 1ms)
  tasks.limit_waits(patience, () => typing.read_line()) catch io.Error {
    reason: :busy | :canceled,
    ..,
  } {
    return none
  }
}
