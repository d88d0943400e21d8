// The folder that holds a schematic. This is the only module that touches files.
import file_changes
import io
import ./design { Design }
import ./file_format { Unreadable }
import ./lists
import ./snapshot { Snapshot }
import ./svg

pub data Failure { message: LogLine }

// Creates the folder if it's new, and keeps other editors out until the result is dropped.
pub fn reserve(folder: Path) -> io.Lock {
  {
    io.make_folders(folder)
    io.lock("{folder}/", 0s)
  } catch e {
    if e.reason is :busy {
      fail Failure { message: "that schematic is already open elsewhere" }
    }

    fail Failure { message: "can't open the folder: {e}" }
  }
}

// The bytes that schematic.json has had at some time.
type Version = Frozen<List<u8>>

fn version_of(drawn: Design) -> Version { Frozen.of(file_format.encode(drawn).into_bytes()) }

// What the editor knows of schematic.json.
pub type SavedFile {
  // The design that was last opened or saved.
  pub readonly design: Frozen<Design>,
  // A save that fails may still have replaced the file.
  has_failed: Bool = false,
  // What it may hold if nothing else has changed it. After a failed write, there are two of these.
  own_versions: List<Version> = [],
  // The names under which other programs' versions of it have been kept.
  pub readonly kept_names: List<Text> = [],
}

fn schematic_in(folder: Path) -> Path { "{folder}/schematic.json" }

// For a folder where nothing has been saved yet, which opens as a blank design.
pub fn SavedFile.new() -> SavedFile { SavedFile { design: Frozen.of(Design.new()) } }

// Returns none if nothing has been saved there yet.
pub fn load(folder: Path) -> SavedFile? {
  bytes = io.read(schematic_in(folder)) catch e {
    if e.reason is :missing { return none }
    fail Failure { message: "can't read the schematic: {e}" }
  }

  drawn = file_format.decode(bytes) catch Unreadable { reason } {
    fail Failure { message: "schematic.json is damaged: {reason}" }
  }

  SavedFile { design: Frozen.of(drawn), own_versions: [Frozen.of(bytes)] }
}

// Whether this design needs no saving, unless something else has touched the file.
pub fn SavedFile.has_saved(self, drawn: Frozen<Design>) -> Bool {
  not @has_failed and @design == drawn
}

// Makes the file hold this design, whatever has become of it. It writes nothing if it needn't.
pub fn SavedFile.save(edit self, folder: Path, drawn: Frozen<Design>) {
  // It calls nothing that removes a file, or that replaces one whatever it holds.
  claim never uses files except [
    files.read,
    io.make_folders,
    io.sync,
    io.rename_new,
    io.save_new,
    file_changes.Snapshot.replace_if_unchanged,
  ]

  was_saved = @has_saved(drawn)
  @has_failed = true
  match @inspect(folder) {
    :own(version) => if not was_saved { @overwrite(folder, drawn.value, version) }
    :missing => if not was_saved or not @own_versions.is_empty() { @create(folder, drawn.value) }
    :other => {
      @keep_other_version(folder)
      @create(folder, drawn.value)
    }
  }

  (@design, @has_failed) = (drawn, false)
}

type Found = own(Version) | missing | other

fn SavedFile.inspect(self, folder: Path) -> Found {
  path = schematic_in(folder)
  stat = io.stat(path) else return :missing
  if stat.kind is not :file {
    fail io.error(path, if stat.kind is :folder { :is_folder } else { :not_file })
  }

  bytes = io.read(path) catch io.Error { reason: :denied, .. } { return :other }
  :own(@own_versions.first_where(version => version.value == bytes) else return :other)
}

// A rename needs no room on the disk and no right to read the file, and leaves nothing to be kept a
// second time if the save then fails.
fn SavedFile.keep_other_version(edit self, folder: Path) {
  var number = 0
  loop {
    number += 1
    name = "schematic.other{number}.json"
    io.rename_new(
      schematic_in(folder),
      "{folder}/{name}",
      durable: false,
    ) catch io.Error { reason: :exists, .. } {
      continue
    }

    // The file has moved even if the sync fails.
    @kept_names.push(name)
    return io.sync(folder)
  }
}

// Fails, and leaves the file alone, if it no longer holds `previous`.
fn SavedFile.overwrite(edit self, folder: Path, drawn: Design, previous: Version) {
  version = version_of(drawn)
  @own_versions = [previous, version]
  inspected = file_changes.Snapshot { bytes: previous.value }
  inspected.replace_if_unchanged(schematic_in(folder), version.value)
  @own_versions = [version]
}

// Fails if a file has appeared meanwhile.
fn SavedFile.create(edit self, folder: Path, drawn: Design) {
  version = version_of(drawn)
  @own_versions = [version]
  io.make_folders(folder)
  io.save_new(schematic_in(folder), version.value) catch io.Error { reason: :exists, .. } {
    // The name may only be a link to the file that has gone.
    file_changes.Snapshot { bytes: none }.replace_if_unchanged(schematic_in(folder), version.value)
  }
}

pub fn export(folder: Path, shown: Snapshot) {
  io.save("{folder}/drawing.svg", svg.drawing(shown))
  io.save("{folder}/connections.txt", lists.connection_list(shown))
  io.save("{folder}/parts.csv", lists.parts_list(shown.design.value))
}
