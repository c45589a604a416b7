// Looks at the simulated server's disk, and changes it behind the server's back.
import io
import server/scenarios { main_host, write_file }
import ./vectors

pub fn rename(from: Path, to: Path) { main_host().run_function(() => io.rename(from, to, false)) }
pub fn make_folder(path: Path) { main_host().run_function(() => io.make_folders(path, false)) }
pub fn delete(path: Path) { main_host().run_function(() => io.remove_tree(path, false)) }
pub fn names_in(path: Path) -> List<Text> { main_host().run_function(() => io.list_names(path)) }

// How many changes to the disk have been tried so far.
pub fn disk_changes() -> Int { main_host().edit_disk(disk => disk.changes_tried) }

// Writes the file for `--initial initial`.
pub fn write_initial(values: [F32]) {
  write_file("initial", vectors.encode(values, :f32) else panic("they're finite"))
}
