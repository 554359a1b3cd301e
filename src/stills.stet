// Shows the night where a picture can't be printed over the last one, as in a pipe or a file. Time
// stands still between lines of input, and the end of the input brings the dawn.
import io
import ./album { Album }
import ./basic
import ./input { Input, Line }
import ./interrupt { until_interrupted }
import ./margin
import ./picture { Palette }
import ./playhead
import ./scene { Scene }
import ./storm { Tick, dawn }

// Returns the moment that it ended on, or none if it was interrupted.
pub fn show(scene: Scene, palette: Palette, edit album: Album) -> Tick? {
  if Terminal.is_terminal(:input) {
    io.print_error("Waiting for a command: {playhead.commands_hint}.")
  }

  last = play(scene, palette, edit album) catch e {
    if e.reason is :canceled { tell_title(scene, is_interrupted: true) }
    fail e
  }

  if last != dawn { tell_title(scene, is_interrupted: last is none) }
  last
}

// Without a caption, only this says how to paint the night again.
fn tell_title(scene: Scene, is_interrupted: Bool) {
  _ = Stdout.flush()

  // A terminal's echo of Ctrl-C doesn't end its line.
  if is_interrupted and Terminal.is_terminal(:error) { io.print_error("") }
  io.print_error(margin.title(scene))
}

// Returns none at Ctrl-C.
fn read_line(edit typing: Input) -> Line? {
  _ = Stdout.flush()  // A closed pipe ends the program here, and isn't taken for Ctrl-C.
  until_interrupted(() => {
    typing.read_line() catch io.Error { reason: :canceled, .. } { :end_of_input }
  })
}

fn play(scene: Scene, palette: Palette, edit album: Album) -> Tick? {
  var typing = Input()
  var tick: Tick = 0
  while tick < dawn {
    match try read_line(edit typing) {
      :command(:enter | :next) => tick = playhead.next_bloom(scene.night, tick)
      :command(:dawn) | :end_of_input => tick = dawn
      :command(:keep) => {
        try until_interrupted(() => {
          if album.keep(scene, tick) is some(name) { io.print_error("kept {name}") }
        })

        album.report_failures()
        continue
      }
      :command(:quit) => break
      :not_a_command => {
        io.print_error("That isn't a command: {playhead.commands_hint}.")
        continue
      }
    }

    exact = scene.picture(tick)
    still = if palette is :basic { basic.round(exact) } else { exact }
    for row in still { Console.print(picture.line(row, palette)) }
    words = if tick == dawn {
      margin.caption(scene)
    } else {
      [margin.clocks(scene, tick, [], scene.night.canvas.columns), ""]
    }

    for each in words { Console.print(each) }
  }

  tick
}
