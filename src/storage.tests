import system { FakeDisk }
import tasks

with Fs, Disk, FileInfo, FileControl = FakeDisk.new()

test "in whatever order two edits run, both are kept" {
  Fs.files["data/spelling.json"] = copy `{}`.bytes
  _ = simulate(only: [], () => tasks.map_index(2, index => {
    change_tables("data", :set_entry(spelling.general, ["ñ", "š"][index], "x"))
  }))

  expect decode_tables(io.read("data/spelling.json")).by_title.get(spelling.general)?.size == 2
}
