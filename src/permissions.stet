// Gives what's new the same readers and writers as what it replaces.
import file_details
import io

pub fn copy_to_file(from: io.File, to: io.File) {
  if not file_details.copy_permissions(from, to) { fail from.error(:denied) }
}

pub fn copy_to_folder(from: io.Folder, to: io.Folder) {
  if not file_details.copy_permissions(from, to) { fail from.error("", :denied) }

  // That left out the set-group-ID and sticky bits.
  file_details.set_metadata(to, mode: file_details.metadata_of(from).mode)
}
