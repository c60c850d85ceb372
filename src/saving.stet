// Saves a file for a runner that may just have been told to stop.
import io
import tasks

// A signal can come between two saves. The library would refuse the second too, but a development
// build reports that on standard error, as a mistake.
pub fn save_unless_canceled(folder: io.Folder, name: Str, contents: [u8]) {
  if tasks.is_canceled() { fail folder.error(name, :canceled) }
  folder.save(name, contents)
}
