import system { FakeDisk }

with Fs, Disk, FileInfo = FakeDisk.new()

test "whichever write fails, late words are put back just once" {
  io.save("world.txt", "flood in 2071\n")
  pen = io.open_to_write("world.txt")
  (opened, world) = WorldFile.open("world.txt")
  var file = opened

  failing = each(0..=20)
  first_change = Fs.changes_tried
  Fs.failing_changes = [failing]
  file.save(world) catch _ {}

  // The fault is for the program, and not for the writer.
  pending = copy Fs.failing_changes
  Fs.failing_changes = []
  pen.add("war in 2090\n")
  Fs.failing_changes = pending
  file.carry_over() catch _ { file.carry_over() }

  // So no write was left out.
  expect Fs.changes_tried - first_change <= 20
  expect io.read_text("world.txt") == "flood in 2071\nwar in 2090\n" and stranded_words() == ""
}
