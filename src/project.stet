// The folder that holds a schematic. This is the only module that touches files.
import io
import ./design { Design }
import ./file_format { Unreadable }
import ./lists
import ./snapshot { Snapshot }
import ./svg

pub data Failure { message: LogLine }

// Creates the folder if it's new, and keeps other editors out until the result is dropped.
pub fn reserve(folder: Path) -> io.Lock {
  {
    io.make_folders(folder)
    io.lock("{folder}/", 0s)
  } catch e {
    if e.reason is :busy {
      fail Failure { message: "that schematic is already open elsewhere" }
    }

    fail Failure { message: "can't open the folder: {e}" }
  }
}

// Returns none if nothing has been saved there yet.
pub fn load(folder: Path) -> Design? {
  bytes = io.read("{folder}/schematic.json") catch e {
    if e.reason is :missing { return none }
    fail Failure { message: "can't read the schematic: {e}" }
  }

  file_format.decode(bytes) catch Unreadable { reason } {
    fail Failure { message: "schematic.json is damaged: {reason}" }
  }
}

pub fn save(folder: Path, drawn: Design) {
  io.save("{folder}/schematic.json", file_format.encode(drawn))
}

pub fn export(folder: Path, shown: Snapshot) {
  io.save("{folder}/drawing.svg", svg.drawing(shown))
  io.save("{folder}/connections.txt", lists.connection_list(shown))
  io.save("{folder}/parts.csv", lists.parts_list(shown.design.value))
}
