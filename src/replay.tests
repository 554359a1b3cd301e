// Plays a night for the viewer in a loop of its own, which needs no simulated machine or clock.
import ./animation { Animation }
import ./display { Display, Window, rows_below_picture }
import ./picture { Palette }
import ./playhead { Command, Playhead, Speed }
import ./scene { Scene }
import ./storm { Tick }
import ./viewer { Seen, Viewer }

// What's on the terminal in one frame, and the tick on its clocks.
pub data Frame { tick: Tick, cells: List<List<Seen>> }

// Enter or `next` is typed this long after the last pause, and the night goes on a while later.
pub data Pause { after: Frames, is_next: Bool, lasts: Frames }
type Frames = Int where 1 <= it <= 100
pub type Pauses = List<Pause> where it.size <= 6

// Plays a whole night, as `live` does. It fails the test if anything flickers or a stain vanishes.
pub fn play(scene: Scene, palette: Palette, speed: Speed, pauses: [Pause] = []) -> List<Frame> {
  canvas = scene.night.canvas
  window = Window { columns: canvas.columns, rows: canvas.rows + rows_below_picture }
  var head = Playhead(speed), animation = Animation(scene, palette, speed)
  var display = Display(canvas.columns, canvas.rows, window)
  var watching = Viewer(canvas.rows), frames = List<Frame>()
  var typed = Map<Int, Command?>(), waited = 0
  for pause in pauses {
    typed[waited + pause.after] = if pause.is_next { :next } else { :enter }
    waited += pause.after + pause.lasts
    typed[waited] = none
  }

  loop {
    animation.follow(scene, head.tick)
    watching.see(display.frame(animation.steady, "", window))
    frames.push(Frame {
      tick: head.tick,
      cells: watching.lines.map(line => viewer.read_line(line)),
    })

    if animation.is_finished { return frames }
    match typed.get(frames.size) {
      some(some(command)) => {
        watching.allow_for_pause()
        _ = head.obey(command, scene.night)
      }
      some(none) => head.play_on()
      none => {}
    }

    head.advance()
  }
}
