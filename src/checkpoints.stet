// Saves versions in a folder, and finds the newest again. Each has a file of its own, so saves can
// overlap and an earlier version stays available.
//
// A file has "SSP1", a CRC-32 of all that follows it, the version's number in 64 bits, and the
// parameters as 32-bit floats. All numbers are little-endian.
import crc
import io
import server/config
import ./refusal { Refusal }
import ./training { Version }
import ./vectors { VectorSize }

const magic = "SSP1"
const checksum_end = 8
const header_size = 16

fn file_name(number: Int) -> Text { "version-{number}.checkpoint" }

// Returns none for any name that `file_name` doesn't make.
fn number_in(name: Str) -> Int? {
  number = try name.trim_prefix("version-").trim_suffix(".checkpoint").parse_digits(10)
  if name == file_name(number) { number } else { none }
}

// Returns none if training has diverged, so that a restart never resumes from an infinity.
fn encode(version: Version) -> List<u8>? {
  parameters = try vectors.encode(version.parameters.value, :f32)
  number = u64(version.number).le_bytes()
  checksum = crc.crc32(crc.crc32(0, number), parameters)
  concat([magic, checksum.le_bytes(), number, parameters])
}

// Returns none if the file is damaged.
fn decode(file: [u8]) -> Version? {
  if file.size < header_size or not file.starts_with(magic) { return none }
  if file.le32(magic.size) != crc.crc32(0, file[checksum_end..]) { return none }
  if (file.size - header_size) % 4 != 0 { return none }
  Version {
    number: try Size.of(try file.le64(checksum_end)),  // This leaves the clock room to advance.
    parameters: Frozen.of(try vectors.decode(file[header_size..], :f32)),
  }
}

// The checkpoint is safely on the disk once this returns.
pub fn save(folder: io.Folder, version: Version) {
  file = encode(version) else fail Refusal.overflow
  folder.save(file_name(version.number), file)
}

// It's for the operator to fall back on an earlier checkpoint, so a damaged one is a failure.
pub fn load_newest(folder: io.Folder, size: VectorSize) -> Version? {
  number = try folder.list_names().filter_map(name => number_in(name)).max()
  name = file_name(number)
  version = decode(folder.read(name)) else fail config.exit_error(1, "{name} is damaged")
  if version.number != number {
    fail config.exit_error(1, "{name} holds version {version.number}")
  }

  if version.parameters.size != size {
    fail config.invalid("--parameters", "{name} has {version.parameters.size}")
  }

  version
}
