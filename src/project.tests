import file_details
import system { FakeDisk }

with Fs, Disk, FileInfo, FileControl = FakeDisk.new()

// Saves a design with two sheets in the folder fuzz.
fn saved_file() -> SavedFile {
  var drawn = Design.new(), saved = SavedFile.new()
  drawn.add_sheet("Power")
  saved.save("fuzz", Frozen.of(drawn))
  saved
}

fn SavedFile.save_again(edit self) { @save("fuzz", @design) }

test "the drawing is written again if its whole folder has gone" {
  var saved = saved_file()
  io.remove_tree("fuzz")
  saved.save_again()
  expect load("fuzz")?.design == saved.design
}

test "a version that I have no right to read is kept too" {
  var saved = saved_file()
  io.save("fuzz/schematic.json", "private")
  file_details.set_metadata(io.Folder.open_to_edit("fuzz"), "schematic.json", mode: 0)
  saved.save_again()
  expect Fs.files["fuzz/schematic.other1.json"] == "private".bytes
  expect load("fuzz")?.design == saved.design
}

test "a folder that has taken the file's name is left alone" {
  var saved = saved_file()
  io.remove("fuzz/schematic.json")
  io.make_folders("fuzz/schematic.json")
  expect saved.save_again() fails io.Error { reason: :is_folder, .. }
  expect io.list_names("fuzz") == ["schematic.json"] and not saved.has_saved(saved.design)
}

test "a link is written through, even if the file that it leads to has gone" {
  var saved = saved_file()
  io.remove("fuzz/schematic.json")
  file_details.make_symlink("latest.json", "fuzz/schematic.json")
  saved.save_again()
  expect io.list_names("fuzz") == ["latest.json", "schematic.json"]
  expect load("fuzz")?.design == saved.design
}
