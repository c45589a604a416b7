// What training starts from: the newest checkpoint, or else the initial parameters.
import io
import logging
import server/config
import ./checkpoints
import ./configuration { Options }
import ./training { Name, Training, Version }
import ./vectors { VectorSize }

// Every worker is live from the start, so that the first to connect waits for the others.
pub fn begin_training(options: Options, folder: io.Folder, names: [Text]) -> Training {
  version = first_version(options, folder)
  var training = Training.new(version, options.staleness, options.learning_rate)
  for text in names.sorted() {
    // The message leaves the text out, since it may be a token in the wrong place.
    name = Name.of(text) else fail config.invalid(
      "WORKER_TOKENS",
      "has a name that isn't up to 64 letters, digits, -, _ and .",
    )

    _ = training.join(name)
  }

  training
}

fn first_version(options: Options, folder: io.Folder) -> Version {
  if checkpoints.load_newest(folder, options.parameters) is some(version) {
    logging.info("resuming from a checkpoint", [("version", "{version.number}")])
    return version
  }

  parameters = match options.initial {
    some(file) => read_parameters(file.path(), options.parameters)
    none => List.filled(options.parameters, F32(0))
  }

  Version { number: 0, parameters: Frozen.of(parameters) }
}

fn read_parameters(path: Path, size: VectorSize) -> List<F32> {
  bytes = io.read(path, max_bytes: 4 * size) catch e {
    if e.reason is :too_large {
      fail config.invalid("--initial", "has more than {4 * size} bytes")
    }

    fail config.invalid("--initial", "{e}")
  }

  if bytes.size != 4 * size {
    fail config.invalid("--initial", "has {bytes.size} bytes, and needs {4 * size}")
  }

  vectors.decode(bytes, :f32) else fail config.invalid("--initial", "has an infinity or a NaN")
}
