// Gives what's new the same readers and writers as what it replaces.
import file_details
import io

pub fn copy_to_file(from: io.File, to: io.File) {
  if not file_details.copy_permissions(from, to) { fail from.error(:denied) }
}
