import sim
import system { FakeDisk }

with Fs, Disk, FileInfo, FileControl = FakeDisk.new()

test "a file from Windows is read with plain line ends" {
  expect TripFile.of("\u{feff}One.\r\nTwo.").holds("One.\nTwo.")
}

test "whatever the disk does, the file is whole, and a save that succeeded is kept" {
  io.save("trip.txt", "old")
  var file = open("trip.txt")
  simulate(() => {
    file.save("trip.txt", Frozen.of(copy "new")) catch _ {}  // The rule below covers a failure too.
  })

  Disk.restart(Sim.below(9))
  found = io.read_text("trip.txt")
  expect found == "new" or found == "old" and file.holds("old")
}
