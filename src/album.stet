// Writes images to files, and never over one that's there.
import cli
import io

// Fails if something has this name, or if its folder is missing.
pub fn check_free(file: cli.File) {
  if io.exists(file.path()) { fail io.error(file.path(), :exists) }
  folder = if file.text().ends_with("/") { file.setting() } else { file.setting().parent_folder() }
  stat = io.stat("{folder}") else fail io.error(file.path(), :missing)
  if stat.kind is not :folder { fail io.error(file.path(), :not_folder) }
}
