// Writes images to files, and never over one that's there.
import cli
import io
import ./errors
import ./image
import ./scene { Scene }
import ./storm { Tick }

// Fails if something has this name, or if its folder is missing.
pub fn check_free(file: cli.File) {
  if io.exists(file.path()) { fail io.error(file.path(), :exists) }
  folder = if file.text().ends_with("/") { file.setting() } else { file.setting().parent_folder() }
  stat = io.stat("{folder}") else fail io.error(file.path(), :missing)
  if stat.kind is not :folder { fail io.error(file.path(), :not_folder) }
}

// The night goes on after a failed `keep`, so this remembers it. The exit code is then 1.
pub type Album { unreported: List<io.Error> = [], pub readonly exit_code: u8 = 0 }

pub fn Album.new() -> Album { Album {} }

// Returns the new file's name, or none if it couldn't be written. It only fails at Ctrl-C.
pub fn Album.keep(edit self, scene: Scene, tick: Tick) -> Text? {
  canvas = scene.night.canvas
  label = "{scene.night.seed}-{canvas.columns}x{canvas.rows}-{scene.clocks.night_label(tick)}"
  save_under_free_name(label, image.encode(scene, tick)) catch e {
    if e.reason is :canceled { fail e }
    @add_failure(e)
    return none
  }
}

pub fn Album.add_failure(edit self, take failure: io.Error) {
  @unreported.push(failure)
  @exit_code = 1
}

pub fn Album.report_failures(edit self) {
  for failure in @unreported { _ = errors.report(1, failure) }
  @unreported.clear()
}

fn save_under_free_name(label: Str, bytes: [u8]) -> Text {
  var number = 0
  loop {
    number += 1
    numbered = if number == 1 { Text(label) } else { "{label}-{number}" }
    path: Path = "./red-{numbered}.png"

    // Looking first only spares a wasted write. Someone else may still take the name.
    if io.exists(path) { continue }
    io.save_new(path, bytes) catch io.Error { reason: :exists, .. } { continue }
    return "red-{numbered}.png"
  }
}
