// Shows the night where a picture can't be printed over the last one, as in a pipe or a file. Time
// stands still between lines of input, and the end of the input brings the dawn.
import io
import ./album { Album }
import ./basic
import ./input { Input }
import ./interrupt { until_interrupted }
import ./margin
import ./picture { Palette }
import ./playhead
import ./scene { Scene }
import ./storm { Tick, dawn }

// Returns the moment that it ended on, or none if it was interrupted.
pub fn show(scene: Scene, palette: Palette, edit album: Album) -> Tick? {
  if Terminal.is_terminal(:input) {
    io.print_error("Waiting for a command: {playhead.commands_hint}.")
  }

  var typing = Input()
  var tick: Tick = 0
  while tick < dawn {
    match typing.read_line() {
      :command(:enter | :next) => tick = playhead.next_bloom(scene.night, tick)
      :command(:dawn) | :end_of_input => tick = dawn
      :command(:keep) => {
        _ = Stdout.flush()  // The last picture needn't wait for a large image.
        try until_interrupted(() => {
          if album.keep(scene, tick) is some(name) { io.print_error("kept {name}") }
        })

        album.report_failures()
        continue
      }
      :command(:quit) => break
      :not_a_command => {
        io.print_error("That isn't a command: {playhead.commands_hint}.")
        continue
      }
    }

    exact = scene.picture(tick)
    still = if palette is :basic { basic.round(exact) } else { exact }
    for row in still { Console.print(picture.line(row, palette)) }
    words = if tick == dawn {
      margin.caption(scene)
    } else {
      [margin.clocks(scene, tick, [], scene.night.canvas.columns), ""]
    }

    for each in words { Console.print(each) }
  }

  tick
}
