// Saves versions in a folder, and finds the newest again. Each has a file of its own, so an earlier
// version stays available.
//
// A file has "SSP1", a CRC-32 of all that follows it, the version's number in 64 bits, and the
// parameters as 32-bit floats. All numbers are little-endian.
import cores
import crc
import io
import server/config
import ./hub { Hub }
import ./training { Version }
import ./vectors { VectorSize }

const magic = "SSP1"
const checksum_end = 8
const header_size = 16

// The folder that the server opened and locked, and the path at which a restart will look for it.
pub data Store { folder: io.Folder, path: Path }

// The path no longer leads to the folder.
pub data Moved {}

Moved is Shown {
  fn text(self) -> LogLine {
    "--checkpoints no longer leads to the folder that the server started with"
  }
}

// A parameter is an infinity or a NaN, so the version isn't worth resuming from.
pub data Overflowed {}

Overflowed is Shown {
  fn text(self) -> LogLine { "the parameters overflowed" }
}

fn file_name(number: Int) -> Text { "version-{number}.checkpoint" }

// Returns none for any name that `file_name` doesn't make.
fn number_in(name: Str) -> Int? {
  number = try name.trim_prefix("version-").trim_suffix(".checkpoint").parse_digits(10)
  if name == file_name(number) { number } else { none }
}

// A restart recognizes every name that a checkpoint is saved under.
pub proof fn name_reads_back(number: Size) { claim number_in(file_name(number)) == some(number) }

// The file is whole, and has this version's number and exactly its parameters. The layout is
// spelled out again here, so that a change to the constants can't pass unnoticed.
pub spec fn holds(file: [u8], version: Version) -> Bool {
  file.size >= 16
    and file[..4] == "SSP1".bytes
    and file.le32(4) == some(crc.crc32_of(0, file[8..]))
    and file.le64(8) is some(number)
    and number == version.number
    and vectors.holds(file[16..], :f32, version.parameters.value)
}

// Returns none if training has diverged, so that a restart never resumes from an infinity.
fn encode(version: Version) -> List<u8>? {
  claim if result is some(file) { holds(file, version) }
  claim (result is none) == any value in version.parameters.value { not value.is_finite() }

  parameters = try vectors.encode(version.parameters.value, :f32)
  number = u64(version.number).le_bytes()
  checksum = crc.crc32(crc.crc32(0, number), parameters)
  concat([magic, checksum.le_bytes(), number, parameters])
}

// Returns none if the file is damaged.
fn decode(file: [u8]) -> Version? {
  claim if result is some(version) { holds(file, version) }

  if file.size < header_size or not file.starts_with(magic) { return none }
  if file.le32(magic.size) != crc.crc32(0, file[checksum_end..]) { return none }
  if (file.size - header_size) % 4 != 0 { return none }
  Version {
    number: try Size.of(try file.le64(checksum_end)),  // This leaves the clock room to advance.
    parameters: Frozen.of(try vectors.decode(file[header_size..], :f32)),
  }
}

// What was saved is never taken for damaged, and gives back the same version.
pub proof fn reads_back(version: Version) {
  require 0 <= version.number <= 1 << 56, version.parameters.size <= vectors.max_size

  claim if encode(version) returns some(file) {
    decode(file) is some(loaded) and identical(loaded, version)
  }
}

// Returns the version's number once it's safely on the disk, where a restart will find it. While it
// waits for the disk, other tasks run, and all that it holds is the file.
pub fn save_newest(store: Store) -> Int {
  claim if succeeds {
    last Hub.version returned version
      and result == version.number
      and any io.Folder.save(_, name, file, _, is_durable) returned _ {
        name == file_name(version.number) and holds(file, version) and is_durable
      }
  }

  claim if succeeds {
    after io.Folder.save(_, _, _, _, _) returned _ { check_in_place returned _ }
  }

  claim never uses files except [io.Folder.save, files.read]

  // A version only goes on record as saved once it has been.
  claim before Hub.note_saved(noted) {
    last Hub.version returned version and noted == version.number and io.Folder.save returned _
  }

  claim never uses Hub except [Hub.version, Hub.note_saved]

  (number, file) = encode_newest()
  cores.without_blocking(() => {
    check_in_place(store)
    store.folder.save(file_name(number), file)
    check_in_place(store)  // It may have been moved during the save.
  })

  Hub.note_saved(number)
  number
}

// Whether the server saved this version or started from it, and its file hasn't been moved away. A
// file alone isn't enough, since a save that failed may leave one that a power cut would lose.
pub fn is_saved(store: Store, number: Int) -> Bool {
  claim if succeeds and result {
    last Hub.last_saved returned saved
      and saved == number
      and check_in_place returned _
      and last io.Folder.exists(_, name) returned true
      and name == file_name(number)
  }

  check_in_place(store)
  Hub.last_saved() == number and store.folder.exists(file_name(number))
}

// The version is let go of here, so that it isn't kept once training has moved on.
fn encode_newest() -> (Int, List<u8>) {
  version = Hub.version()
  (version.number, encode(version) else fail Overflowed {})
}

fn check_in_place(store: Store) {
  // What's at the path now is the folder that's open.
  claim if succeeds {
    last io.stat(path) returned some(at_path)
      and path == store.path
      and last io.Folder.stat(_, "") returned some(open)
      and at_path.device == open.device
      and at_path.inode == open.inode
  }

  found = io.stat(store.path) else fail Moved {}
  opened = store.folder.stat() else fail Moved {}
  if not found.is_same_file(opened) { fail Moved {} }
}

// It's for the operator to fall back on an earlier checkpoint, so a damaged one is a failure.
pub fn load_newest(folder: io.Folder, size: VectorSize) -> Version? {
  claim if succeeds and result is some(version) {
    version.parameters.size == size and any io.Folder.read(_, name, _) returned file {
      name == file_name(version.number) and holds(file, version)
    }
  }

  // No checkpoint in the folder is newer, and training only starts afresh if there are none.
  claim if succeeds {
    any io.Folder.list_names(_, _) returned names {
      every name in names {
        if number_in(name) is some(number) { result is some(version) and number <= version.number }
      }
    }
  }

  number = try folder.list_names().filter_map(name => number_in(name)).max()
  name = file_name(number)
  file = folder.read(name, max_bytes: header_size + 4 * vectors.max_size)
  version = decode(file) else fail config.exit_error(1, "{name} is damaged")
  if version.number != number {
    fail config.exit_error(1, "{name} holds version {version.number}")
  }

  if version.parameters.size != size {
    fail config.invalid("--parameters", "{name} has {version.parameters.size}")
  }

  version
}
